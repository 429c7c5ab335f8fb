# Notes

## Open questions
None.

## Rules that must always hold
1. A spark adds light only while the shutter is open. Time is whole milliseconds, and an exposure has the one in which it opens, but not the one in which it closes.
2. A spark adds no light along a line that a solid blocks. Only the photograph's glow may cross a silhouette, and the raw counts have no glow.
3. Every spark that's in plain view while the shutter is open adds its light, however dull or distant it is. A `heat` of exactly 0 has none to add.
4. The aperture changes the amount of light by under 2%, apart from the grain of single counts. A partly hidden lens passes the share that's clear, in focus or out, within the limit that README.md gives.
5. Two back-to-back exposures add up to exactly the raw counts of one long one.
6. The photograph never has more burned-out pixels than I allowed, where a pixel is burned out if any channel is 255. That share is a ceiling, so a picture with few highlights isn't brightened until they burn.
7. Turning `--stops` up never makes any pixel darker, and whenever `burn` holds it back, I'm told.
8. The same scene and options always give the same photograph, whether it's made by `shoot` or by `develop`. The sparks are the same wherever I put the camera.
9. Every running source gives its sparks. With a `pulse`, it gives none in a rest, and in a beat exactly those that it would give without one.
10. Each spark takes its source's place, aim and velocity at a moment of its own, anywhere in its millisecond with equal chance. Path and spin give those by the scene's clock, whatever the `start`, the pulse or the shutter.
11. A spark never passes through a solid. One that a source on a surface aims into it strikes it, and isn't lost.
12. A spark never gets hotter.
13. A sliding spark slows only as friction, gravity, the air or something in its way slows it.

## Other rules that a user would notice
### Sources and sparks
- Adding a source at the end of the list leaves the other sources' sparks as they were. Making a source move doesn't change its sparks' number, sizes, lives or heats.
- An `axis` may have any length but 0. A spin's speed comes from the part of its arm that's at right angles to the axis. A path and a spin together may go faster than 1000 m/s.
- A spark may split in midlife, whether it's flying or sliding, or on a hard impact, and its pieces may split once more.
- A spark slides once it would bounce at less than about 6 cm/s, a hop of 0.2 mm, or at more than that where the wind presses it to the surface. Friction goes by the load on each surface, so a groove slows it more than a floor does.
- Each impact costs a spark a twentieth of its remaining life, even if its `bounce` is 0, and so does each millisecond at rest. Sliding costs nothing.
- Solids don't deflect the wind.

### Surfaces
- A spark or a camera that's within about 0.01 mm of a surface is on it. A spark is moved that far to clear it, and so is a camera whose aperture is under 0.00002 mm. A wider lens is moved no more than a thousandth of its radius, which is enough if it lies flat on the surface.
- A spark starts 0.1 mm along its aim, unless that would bury it, and then it starts where it was born. This goes spark by spark, so a source whose `radius` reaches into a solid loses only the sparks that are born inside. That 0.1 mm can also carry a spark out of a solid that it's born just inside, or past a sliver that its source lies on, such as a needle's tip, without striking it.

### Light
- A spark isn't seen in a millisecond in which it's ever less than a centimeter in front of the lens.
- In the raw counts, a ray's light reaches only the pixels next to where it lands. The photograph's glow only moves light, and is reflected at the picture's edges.
- A fraction of a count is counted by chance, in the same way on every run, so a faint, distant and very blurred spark keeps its light and color, and looks grainy.
- The sky and the lamps are always on, and solids cast no shadows in the haze.

### Exposure
- The exposure that the command chooses is never so bright that the average pixel passes a thirtieth of white, or the typical highlight passes twice white. `--stops` may brighten it past both.
- If pixels at the sensor's limit may not burn, white is one count above that limit. They then hold white back at every setting of the dial, and the line about `burn` gives 0.00.

### Files and refusals
- `add` takes any raw files of one size, so it can also make a double exposure of two scenes. A sum keeps the least `burn` of its parts. A raw file of the first version has none, and gets 0.5%.
- An output that's also an input is refused, and a saved file is never left half written.
- Some trouble with the output shows only at the save, after the exposure: a full disk, a folder that can't be written, or a link into a missing folder.
- The ends of a beam, a girder or a pole, and a camera's `at` and `look_at`, must be at least 1 mm apart as they're written, wherever they are.
- A field that a scene shouldn't have, or a number outside its range, is refused. The ranges keep the arithmetic exact or finite: 16,384 pixels a side, 10 km, a day for each time, 30 seconds for a spark's life, and 100,000 sparks a second from a source.
