# Notes

## Open questions
- **What is a burned-out pixel?** Here it's one with any channel at 255 in the saved picture. That's the strictest reading: a pixel whose red alone is clipped counts.
- **Must the exposure use up the allowed share?** Here the share is a ceiling. A picture with few highlights stays dark, as a night does, and isn't brightened until they burn.
- **How fine is time?** Here it's whole milliseconds. An exposure has the millisecond in which it opens and not the one in which it closes, so back-to-back exposures share none. A shutter of 1/60 s has to be given as 0.017.
- **Should a spark skid?** Here one whose bounces have died away sticks where it is, however fast it was going, and soon goes out, so its trail ends in a bright bead. It could slide on instead.
- **May the glow cross a silhouette?** Here developing adds a soft glow around bright places, as film does, and it can spill over a silhouette's edge. Without it the edge would stay dark, as it does in the raw counts.

## Rules that must always hold
1. A spark adds light only while the shutter is open.
2. A spark adds no light along a line that a solid blocks.
3. Two back-to-back exposures add up to exactly the raw counts of one long one.
4. The photograph never has more burned-out pixels than I allowed.
5. A spark never passes through a solid, and never gets hotter.
6. The same scene always gives the same photograph, and the same sparks wherever I put the camera.

## Other rules that a user would notice
- Time starts at 0 with no sparks in the air. To photograph a fire that's already burning, open the shutter later.
- The exposure is never so bright that the average pixel passes a thirtieth of white, or the typical highlight passes twice white.
- The glow only moves light, and is reflected at the picture's edges. The raw counts have none, and there a ray's light reaches only the pixels next to where it lands.
- The aperture changes the blur and not the amount of light, apart from rounding: a small disk may be off by under 2%.
- A fraction of a count is counted by chance, in the same way on every run, so a faint, distant and very blurred spark keeps its light and color, and looks grainy.
- Sparks don't light the solids. Only lamps and the sky do, and they're always on. Solids cast no shadows in the haze, and don't deflect the wind.
- A spark that starts inside a solid is never seen, and nor is one that starts on its surface and is aimed exactly along it. A spark isn't seen in a millisecond in which it's ever less than a centimeter in front of the lens.
- A spark may split in the air or on a hard impact, and its pieces may split once more.
- Adding a source at the end of the list leaves the other sources' sparks as they were.
- `add` takes any raw files of one size, so it can also make a double exposure of two scenes.
- A raw file keeps its scene's `burn`, and a sum keeps the least of its parts'. `develop` uses that unless it's given `--burn`. A file of the first version has none, and gets 0.5%.
- An output that's also an input is refused, and a saved file is never left half written.
- A field that a scene shouldn't have, or a number outside its range, is refused. The ranges keep the arithmetic exact or finite: 16,384 pixels a side, 10 km, a day for each time, 30 seconds for a spark's life, and 100,000 sparks a second from a source.
