# Notes

## Open questions
None.

## Rules that must always hold
1. A spark adds light only while the shutter is open.
2. A spark adds no light along a line that a solid blocks.
3. Two back-to-back exposures add up to exactly the raw counts of one long one, wherever the cut falls in a stroke, a turn or a beat.
4. The photograph never has more burned-out pixels than I allowed, whatever `--stops` is.
5. A spark never passes through a solid, and never gets hotter, also when it slides into a corner.
6. The same scene always gives the same photograph, and the same sparks wherever I put the camera.
7. A sliding spark slows only as friction, gravity, the air or something in its way slows it.
8. Every running source gives its sparks. In a beat, they're exactly those that it would give without `pulse`.
9. Every spark that's in plain view while the shutter is open adds its light, however dull or distant it is. A `heat` of exactly 0 has none to add.
10. A pixel is burned out if any channel is 255. The allowed share is a ceiling, so a picture with few highlights isn't brightened until they burn.
11. Time is whole milliseconds. An exposure has the one in which it opens, and not the one in which it closes.
12. The glow may cross a silhouette in the photograph, and never in the raw counts.
13. The aperture changes the amount of light by under 2%, apart from the grain of single counts.
14. A spark is born where its source is in that millisecond, as closely as with a still source, and never in a rest.
15. Each spark takes its source's place, aim and velocity at a moment of its own, anywhere in its millisecond with equal chance.
16. Path and spin keep the scene's clock, whatever the `start`, the pulse or the shutter.
17. A spark that a source on a surface aims into it strikes it, and isn't lost.
18. Turning `--stops` up never makes any pixel darker.
19. `develop` gives exactly the photograph that `shoot` does, for the same counts and the same options.
20. A partly hidden lens passes the share of the light that's clear, in focus or out, within the limit that README.md gives.
21. Whenever `burn` holds the dial back, I'm told.

## Other rules that a user would notice
- Time starts at 0 with no sparks in the air. To photograph a fire that's already burning, open the shutter later.
- The exposure that the command chooses is never so bright that the average pixel passes a thirtieth of white, or the typical highlight passes twice white. `--stops` may brighten it past both.
- `--stops N` divides the chosen white by 2 to the power N, exactly, and rounds up. It darkens no further than a white of 2^60, the most that the sensor counts. As without it, white is one more than that if pixels at 2^60 may not burn.
- The line about `burn` comes only if N is above 0. Its number is never below 0.00, even where pixels at 2^60 hold white back at every setting.
- The glow only moves light, and is reflected at the picture's edges. The raw counts have none, and there a ray's light reaches only the pixels next to where it lands.
- A fraction of a count is counted by chance, in the same way on every run, so a faint, distant and very blurred spark keeps its light and color, and looks grainy.
- Sparks don't light the solids. Only lamps and the sky do, and they're always on. Solids cast no shadows in the haze, and don't deflect the wind.
- A spark that starts inside a solid is never seen. One that's within about 0.01 mm of the surface is on it, and is moved that far to clear it.
- A camera is on a surface just as a spark is. With an aperture of 0, or under 0.00002 mm, it's moved 0.01 mm straight out. A wider lens is moved no more than a thousandth of its radius, so it sees if it lies flat on the surface, and gets half of the light if it's half buried.
- A spark starts 0.1 mm along its aim, unless that would bury it, and then it starts where it was born. This goes spark by spark, so a source whose `radius` reaches into a solid loses only the sparks that are born inside.
- A limit: a spark doesn't strike a sliver that's under 0.1 mm thick if its source lies on it, since it can start past a needle's tip or the last 0.1 mm of an edge. It isn't lost.
- A source that moves has the same sparks, with the same sizes, lives and heats, as it would if it stood still.
- An `axis` may have any length but 0. A spin's speed comes from the part of its arm that's at right angles to the axis. Exactly 1000 m/s is allowed, and a path and a spin together may go faster.
- A spark isn't seen in a millisecond in which it's ever less than a centimeter in front of the lens.
- A spark slides once it would bounce at less than about 6 cm/s, a hop of 0.2 mm, or at more than that where the wind presses it to the surface. Friction is 0.3 of the load on each surface, so a groove slows it more than a floor does.
- Each impact costs a spark a twentieth of its remaining life, even if its `bounce` is 0, and so does each millisecond at rest. Sliding costs nothing.
- A spark may split in midlife, whether it's flying or sliding, or on a hard impact, and its pieces may split once more.
- Adding a source at the end of the list leaves the other sources' sparks as they were.
- `add` takes any raw files of one size, so it can also make a double exposure of two scenes.
- A raw file keeps its scene's `burn`, and a sum keeps the least of its parts'. `develop` uses that unless it's given `--burn`. A file of the first version has none, and gets 0.5%.
- An output that's also an input is refused, and a saved file is never left half written.
- The check before an exposure makes and changes no file, so other trouble shows only at the save: a full disk, a folder that can't be written, or an output that's a link into a missing folder.
- The ends of a beam, a girder or a pole, and a camera's `at` and `look_at`, must be at least 1 mm apart as they're written, wherever they are.
- A field that a scene shouldn't have, or a number outside its range, is refused. The ranges keep the arithmetic exact or finite: 16,384 pixels a side, 10 km, a day for each time, 30 seconds for a spark's life, and 100,000 sparks a second from a source.
