# Reviews

## 2027-01-08, at 9e98303
One bug, a small one. None was found in `--stops`.

### Bug: a camera that lies on the ground, with an aperture of 0, loses the sky and half of the sparks' light
Run `sparks shoot low.json -o low.ppm` on this scene:

```json
{
  "camera": {"at": [0, 0, -4], "look_at": [0, 1, 0], "aperture": 0},
  "sky": {"horizon": [0.1, 0.2, 0.4]},
  "sources": [{"at": [0, 1.5, 0], "life": 0.3}],
  "solids": [{"shape": "ground"}]
}
```

**The right answer** is the picture that the camera takes from a thousandth of a millimeter higher, at `[0, 0.000001, -4]`: sparks against a dusk sky. Nothing stands between the lens and the sparks or the sky, and rule 9 in NOTES.md says that every spark in plain view adds its light. A source may lie on a surface, so a user would expect that a camera may too. If it may not, the scene should be refused.

**The program** exits with 0 and no warning, and the sparks are on pure black.

| Camera's height | Pixel (50, 650) | Red counts from the sky | Red counts from the sparks |
|-|-|-|-|
| 0 | 0, 0, 0 | 0 | 2,167,945,059,778 |
| 0.000001 | 61, 85, 114 | 896,783,211,336 | 4,321,210,347,667 |

With the camera on top of a beam, the sky is black too, and only a quarter of the sparks' light arrives. With an aperture of 0.0001 or 0.03 the sky is back. Half of that lens is underground, so it fairly gets half of the light.

### For the owner to decide
- **`--stops` can do nothing, and doesn't say so.** This is the open question in NOTES.md. The campfire has the same white at 0, 0.5, 1 and 3 stops. The riveters stop at 0.46 of a stop, and the steel wool at 0.58. So no sample can be brightened by a whole stop without `--burn`, and standard error doesn't say that the dial was held back. Should it?
- **Refocusing a sample takes minutes.** README.md says only that wide blurs take longer. On four cores the campfire takes 8 s as it is, 27 s with `--focus 2.5`, and 164 s with `--focus 1`, where its disks are about 60 pixels across. Even at 600 by 400 that takes 49 s. Is that fast enough for choosing a focus?
- **A damaged raw file may be developed without a warning.** Of 248 copies that each had one bit changed, 171 were accepted. A file that's cut short, or has more after its end, is refused. Should raw files have a checksum?

### What was tried
- All 24 given cases, and README.md's sum of two campfire exposures.
- 3,151 random scenes, with values at the ends of their ranges. None panicked or hung. In each, two exposures added up to the long one, byte for byte. At eight settings of the dial, the PPM kept to `burn` and no pixel got darker. Darkened whites were exact, and `develop` matched `shoot`.
- Odd spellings of `--stops` and other options, and odd JSON: a byte-order mark, a repeated field, two scenes in one file and deep nesting.
- An output that's an input through a link, a full disk, four runs saving to one file, and the commands piped into each other.
- Sparks at up to 1000 m/s in a sealed box with 1 mm walls: no light got out. Sparks skid as far over planks, girders and flush joints as over the ground. In the open, the aperture changed the light by under 1%.
- Large inputs: 16,384 by 7,000 (a raw file of 1.7 GB, and 11 GB of memory), a shutter of a day, 10,000 sources, a path of 200,000 points, and the campfire among 5,000 firs (83 s). The largest picture, 16,384 a side, needs more memory than there was, and wasn't tried.
- Two gaps that are too small to hurt. The sliver in NOTES.md behaves as it says. A source that's 0.05 mm under the ground and aimed up is seen, though README.md says that sparks born inside a solid never are. At 0.2 mm it isn't.

## 2027-01-08, second review, at 455edfd
Two new bugs. The camera on the ground, above, is still open.

### Bug: through a hole that's smaller than the lens, sharp sparks vanish and the sky has a ragged dark patch
Run `sparks shoot hole.json -o hole.ppm` on this scene. It looks at some embers through a hole 3 cm square, in a plate just in front of the lens. The aperture is the riveters'.

```json
{
  "camera": {"at": [0, 0, -4], "look_at": [0, 0, 0], "aperture": 0.14},
  "sources": [{"at": [0, 0, 0], "speed": 0.2, "fall_speed": 0.2, "split": 0, "life": 0.5}],
  "solids": [
    {"shape": "beam", "from": [-1, 0, -3.98], "to": [-0.015, 0, -3.98], "width": 0.002, "depth": 2},
    {"shape": "beam", "from": [0.015, 0, -3.98], "to": [1, 0, -3.98], "width": 0.002, "depth": 2},
    {"shape": "beam", "from": [0, -1, -3.98], "to": [0, -0.015, -3.98], "width": 2, "depth": 0.002},
    {"shape": "beam", "from": [0, 0.015, -3.98], "to": [0, 1, -3.98], "width": 2, "depth": 0.002}
  ]
}
```

**The right answer** is a picture of the embers. They're straight ahead through the hole, which leaves 5.8% of the lens clear, so about 5.8% of their light should arrive. Opening the lens wider, or focusing on them, can't hide them.

**The program** exits with 0 and no warning, and every pixel is black. The default aperture does the same with a hole of 6 mm.

| Options | Share of the light that arrives | The right share |
|-|-|-|
| `--aperture 0.02` | 100% | 100% |
| `--aperture 0.07` | 33% | 23% |
| `--aperture 0.1` | 1.9% | 11% |
| none | 0 | 5.8% |
| `--focus 3` | 5.0% | 5.8% |

A source with all the defaults gets 0.7% through, in place of 5.8%.

**The sky goes wrong too.** Replace `sources` with `"sky": {"horizon": [0.1, 0.2, 0.4], "zenith": [0.1, 0.2, 0.4]}`. That sky is even, so the picture should be nearly even. It has a dark diamond in the middle, about 500 pixels across, with square blotches all around it. Pixel (600, 400) is 40, 58, 81, and (1170, 400) is 60, 84, 113. In 41% of the pixels, the blue count is exactly what it is when the plate has no hole. A blurred row of poles with gaps of 4 mm leaves smaller blotches in the sky.

### Bug, a very small one: a beam or a pole that's exactly 1 mm long is often refused
Shoot a scene with this sheet of steel: `{"shape": "beam", "from": [0, 0, 1], "to": [0, 0, 1.001], "width": 1, "depth": 1}`.

**The right answer** is a picture, since the ends are 1 mm apart, and the same sheet from 0 to 0.001 is accepted. **The program** exits with 1, and says "its ends must be at least 1 mm apart".

### For the owner to decide
- **A string of lamps takes minutes.** On four cores the campfire takes 9 s, 57 s with 20 more small lamps, and 252 s with 100 more. README.md doesn't warn of it. Is that fast enough?
- **A long `life` is slow, even if the shutter closes early in it.** A quarter of a second from time 0, at 100,000 sparks a second in a swirling wind, takes 2 s with a `life` of 1, and 42 s with 30.
- **An upright beam makes a quarter turn if it leans sideways at all.** A wall from `[0, 0, 0]` to `[0, 2, 0]`, with `width` 3 and `depth` 0.1, is 208 pixels wide. With its top at `[0.001, 2, 0]` it's edge on, and 10 wide. README.md doesn't say which way `width` and `depth` lie. Should it?
- **Some light on the solids may surprise her.** The `zenith` lights the inside of a sealed room. The `horizon` lights no solid. A lamp that lies on the ground doesn't light the ground, whatever its `radius`.
- **A mistyped output folder is reported only after the whole exposure,** which is then lost.

### What was tried
This review looked at the pictures, the lens and the scene's fields, since the first one had covered sums, `burn` and the dial.
- Pictures of a grinder, a firework, a fence, a stockade, a blurred forest and a whirl seen from above.
- 150 cameras, with views of 1 to 160 degrees and blurs on both sides of the focus. Each put a spark within 0.15 of a pixel of its known place, and the aperture changed its light by under 1%. Sparks drift at the wind's speed.
- The three samples, without their eddies, moved 9 km along each axis: the same light to six digits. They were also turned about the vertical.
- 1,225 scenes, each with one wrong type, extra field or huge number, in every part of a scene. All were refused by name, but for `null` in an optional field, and a time or `burn` in quotes, which do no harm.
- The samples at 300 by 200, with the program as it was before `--stops`: the same PPMs and raw files, byte for byte. A raw file of the first version develops, and adds to a new one.
- Saving to a named pipe and to a name that isn't UTF-8, and an interrupt during an exposure, which left the old picture in place. Pictures of 16,384 by 1 and 1 by 4,000, and a shutter that opens after a day.

The issue left out the check of what README.md calls proved.
