# Notes

## Open questions
- **What is a burned-out pixel?** Here it's one with any channel at 255 in the saved picture. That's the strictest reading: a pixel whose red alone is clipped counts.
- **Must the exposure use up the allowed share?** Here the share is a ceiling. A picture with few highlights stays dark, as a night does, and isn't brightened until they burn.
- **How fine is time?** Here it's whole milliseconds. An exposure has the millisecond in which it opens and not the one in which it closes, so back-to-back exposures share none.

## Rules that must always hold
1. A spark adds light only while the shutter is open.
2. A spark adds no light along a line that a solid blocks.
3. Two back-to-back exposures add up to exactly the raw counts of one long one.
4. The photograph never has more burned-out pixels than I allowed.
5. A spark never passes through a solid, and never gets hotter.
6. The same scene always gives the same photograph, and the same sparks wherever I put the camera.
