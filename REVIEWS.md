# Reviews

## 2027-01-08, at 9e98303
One bug, a small one. None was found in `--stops`.

### Bug: a camera that lies on the ground, with an aperture of 0, loses the sky and half of the sparks' light
Run `sparks shoot low.json -o low.ppm` on this scene:

```json
{
  "camera": {"at": [0, 0, -4], "look_at": [0, 1, 0], "aperture": 0},
  "sky": {"horizon": [0.1, 0.2, 0.4]},
  "sources": [{"at": [0, 1.5, 0], "life": 0.3}],
  "solids": [{"shape": "ground"}]
}
```

**The right answer** is the picture that the camera takes from a thousandth of a millimeter higher, at `[0, 0.000001, -4]`: sparks against a dusk sky. Nothing stands between the lens and the sparks or the sky, and rule 9 in NOTES.md says that every spark in plain view adds its light. A source may lie on a surface, so a user would expect that a camera may too. If it may not, the scene should be refused.

**The program** exits with 0 and no warning, and the sparks are on pure black.

| Camera's height | Pixel (50, 650) | Red counts from the sky | Red counts from the sparks |
|-|-|-|-|
| 0 | 0, 0, 0 | 0 | 2,167,945,059,778 |
| 0.000001 | 61, 85, 114 | 896,783,211,336 | 4,321,210,347,667 |

With the camera on top of a beam, the sky is black too, and only a quarter of the sparks' light arrives. With an aperture of 0.0001 or 0.03 the sky is back. Half of that lens is underground, so it fairly gets half of the light.

### For the owner to decide
- **`--stops` can do nothing, and doesn't say so.** This is the open question in NOTES.md. The campfire has the same white at 0, 0.5, 1 and 3 stops. The riveters stop at 0.46 of a stop, and the steel wool at 0.58. So no sample can be brightened by a whole stop without `--burn`, and standard error doesn't say that the dial was held back. Should it?
- **Refocusing a sample takes minutes.** README.md says only that wide blurs take longer. On four cores the campfire takes 8 s as it is, 27 s with `--focus 2.5`, and 164 s with `--focus 1`, where its disks are about 60 pixels across. Even at 600 by 400 that takes 49 s. Is that fast enough for choosing a focus?
- **A damaged raw file may be developed without a warning.** Of 248 copies that each had one bit changed, 171 were accepted. A file that's cut short, or has more after its end, is refused. Should raw files have a checksum?

### What was tried
- All 24 given cases, and README.md's sum of two campfire exposures.
- 3,151 random scenes, with values at the ends of their ranges. None panicked or hung. In each, two exposures added up to the long one, byte for byte. At eight settings of the dial, the PPM kept to `burn` and no pixel got darker. Darkened whites were exact, and `develop` matched `shoot`.
- Odd spellings of `--stops` and other options, and odd JSON: a byte-order mark, a repeated field, two scenes in one file and deep nesting.
- An output that's an input through a link, a full disk, four runs saving to one file, and the commands piped into each other.
- Sparks at up to 1000 m/s in a sealed box with 1 mm walls: no light got out. Sparks skid as far over planks, girders and flush joints as over the ground. In the open, the aperture changed the light by under 1%.
- Large inputs: 16,384 by 7,000 (a raw file of 1.7 GB, and 11 GB of memory), a shutter of a day, 10,000 sources, a path of 200,000 points, and the campfire among 5,000 firs (83 s). The largest picture, 16,384 a side, needs more memory than there was, and wasn't tried.
- Two gaps that are too small to hurt. The sliver in NOTES.md behaves as it says. A source that's 0.05 mm under the ground and aimed up is seen, though README.md says that sparks born inside a solid never are. At 0.2 mm it isn't.
