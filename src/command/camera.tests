// A camera whose lens is partly hidden, or that lies on the ground.
import bytes
import server/scenarios
import ../main { level_ground, output_of, shoot_case, spotting, with_tool, write_case }
import ../raw_file { RawFile }

// A plate 2 cm before the lens, with a hole 3 cm square.
const holed_plate =
  `{"shape": "beam", "from": [-1, 0, -3.98], "to": [-0.015, 0, -3.98], "width": 0.002, "depth": 2},`
    + `{"shape": "beam", "from": [0.015, 0, -3.98], "to": [1, 0, -3.98], "width": 0.002, "depth": 2},`
    + `{"shape": "beam", "from": [0, -1, -3.98], "to": [0, -0.015, -3.98], "width": 2, "depth": 0.002},`
    + `{"shape": "beam", "from": [0, 0.015, -3.98], "to": [0, 1, -3.98], "width": 2, "depth": 0.002}`

const wide_open = `"at": [0, 0, -4], "look_at": [0, 0, 0], "aperture": 0.14`

const embers = `{"at": [0, 0, 0], "speed": 0.2, "fall_speed": 0.2, "split": 0, "life": 0.5}`

// Exposes case.json.
fn red_counts(options: Str = "") -> List<F64> {
  raw = bytes.try_decode<RawFile>(output_of("expose case.json {options}")) else panic("it's whole")
  raw.sensor.pixels.map(counts => F64(counts.red))
}

test "sharp embers are seen through a hole that's smaller than the lens" with scenarios {
  with_tool(() => {
    write_case(spotting(wide_open), embers, holed_plate)
    expect shoot_case().shows_sparks()
  })
}

test "a hole or a ball before the lens passes its share of the embers' light" with scenarios {
  (solids, options, share): (Text, Text, F64) = each(
    (holed_plate, "", 0.058),
    (holed_plate, "--aperture 0.07", 0.23),
    (`{"shape": "ball", "at": [0, 0, -3.9], "radius": 0.025}`, "", 0.87),
  )
  with_tool(() => {
    write_case(wide_open, embers)
    whole = red_counts(options).sum()
    write_case(wide_open, embers, solids)
    expect (red_counts(options).sum() / whole).is_near(share, min(share, 1.0 - share) / 10.0)
  })
}

test "the sky is seen through a hole that's smaller than the lens" with scenarios {
  with_tool(() => {
    write_case(wide_open + `, "view": 10`, solids: holed_plate, sky: `"horizon": [0.15, 0.3, 0.6]`)
    expect 20_000_000 <= shoot_case().white < 30_000_000
  })
}

test "a hole passes its share of the sky in every block of 20 by 20 pixels" with scenarios {
  with_tool(() => {
    write_case(wide_open + `, "view": 5`, sky: `"horizon": [1, 1, 1]`)
    whole = red_counts()
    write_case(wide_open + `, "view": 5`, solids: holed_plate, sky: `"horizon": [1, 1, 1]`)
    passed = red_counts()
    for block in 0..25 {
      pixels =
        List.filled_by(400, at => (block / 5 * 20 + at / 20) * 100 + block % 5 * 20 + at % 20)
      expect (pixels.sum(at => passed[at]) / pixels.sum(at => whole[at])).is_near(0.0585, 0.0058)
    }
  })
}

const low_dusk = `"horizon": [0.1, 0.2, 0.4]`

const overhead_sparks = `{"at": [0, 1.5, 0], "life": 0.3}`

fn low_camera(height: F64, aperture: F64) -> Text {
  "\"at\": [0, {height}, -4], \"look_at\": [0, 1, 0], \"aperture\": {aperture}"
}

test "a pinhole camera that lies on the ground sees the sky" with scenarios {
  with_tool(() => {
    write_case(low_camera(0.0, 0.0), solids: level_ground, sky: low_dusk)
    expect 1_750_000_000 <= shoot_case().white < 1_760_000_000
  })
}

test "on the ground, a pinhole gets all of the light, and a wider lens half" with scenarios {
  (sources, sky): (Text, Text) = each(("", low_dusk), (overhead_sparks, ""))
  (aperture, share) = each((0.0, 1.0), (0.000001, 0.5), (0.0001, 0.5), (0.03, 0.5))
  with_tool(() => {
    write_case(low_camera(aperture + 0.000001, aperture), sources, level_ground, sky)
    whole = red_counts().sum()
    write_case(low_camera(0.0, aperture), sources, level_ground, sky)
    expect (red_counts().sum() / whole).is_near(share, 0.02)
  })
}

test "a camera that's a millimeter under the ground sees nothing" with scenarios {
  with_tool(() => {
    write_case(low_camera(-0.001, 0.0), overhead_sparks, level_ground, low_dusk)
    expect shoot_case().is_black()
  })
}
