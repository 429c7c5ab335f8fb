// These tests run the real main on a simulated machine.
import codec
import server/scenarios {
  CommandResult, check_all_or_nothing, read_file, read_file_bytes, run_command, write_file,
}

const small_scene = """
  \{
    "camera": \{"at": [0, 0, -1], "look_at": [0, 0, 0], "width": 20, "height": 10, "shutter": 0.2},
    "sources": [\{"at": [0, 0, 0], "rate": 50, "life": 0.2}]
  }
  """

fn with_tool(steps: fn()) {
  scenarios.run(main, autostart: false, files: [("scene.json", small_scene)], steps)
}

// Runs a command that has to succeed, and returns the file that it saves.
fn output_of(command: Str, name: Str = "out") -> List<u8> {
  expect run_command("{command} -o {name}").exit_code == 0
  read_file_bytes(name) else panic("it was saved")
}

fn refused(message: Str) -> CommandResult {
  CommandResult { exit_code: 1, stderr: "sparks: {message}\n" }
}

const along_z = `"at": [0, 1, -4], "look_at": [0, 1, 0]`
const level_ground = `{"shape": "ground"}`

// Saves case.json, a scene of 100 by 100 pixels whose shutter is open for a second. Each part is
// given without the braces or the brackets around it.
fn write_case(
  camera: Str = along_z,
  sources: Str = "",
  solids: Str = "",
  sky: Str = "",
  wind: Str = "",
) {
  dials = `"width": 100, "height": 100, "shutter": 1`
  lists = "\"sources\": [{sources}], \"solids\": [{solids}]"
  weather = "\"sky\": \{{sky}}, \"wind\": \{{wind}}"
  write_file("case.json", "\{\"camera\": \{{camera}, {dials}}, {lists}, {weather}}")
}

// What `shoot` or `develop` says on standard error.
data Report { white: Int, burned: Int, second_line: Text = "" }

// `levels` is the PPM without its header.
data Photograph { report: Report, levels: List<u8> }

// Runs a `shoot` or a `develop` that has to succeed, and checks the form of its file and its
// report.
fn photograph_of(command: Str, width: Int = 100, height: Int = 100) -> Photograph {
  outcome = run_command("{command} -o case.ppm")
  expect outcome.exit_code == 0 and outcome.stdout == ""

  (first_line, rest) = outcome.stderr.cut('\n')
  [white, burned, _] =
    first_line.words().filter_map(word => word.to_int()) else panic("it gives three numbers")
  expect first_line == "white is {white} counts, and {burned} of {width * height} pixels burned out"

  file = read_file_bytes("case.ppm") else panic("it was saved")
  header = "P6\n{width} {height}\n255\n"
  expect file.starts_with(header) and file.size == header.size + 3 * width * height
  Photograph {
    report: Report { white, burned, second_line: rest else panic("the first line ends") },
    levels: file[header.size..],
  }
}

fn shoot_case(options: Str = "") -> Report { photograph_of("shoot case.json {options}").report }

fn Report.is_black(self) -> Bool { @white == 1 }

// With this camera one pixel of a case may burn, and any sparks burn it.
fn spotting(camera: Str) -> Text { camera + `, "burn": 0.01` }

fn Report.shows_sparks(self) -> Bool { @burned == 1 }

test "a scene gives the same photograph every time" with scenarios {
  with_tool(() => {
    picture = output_of("shoot scene.json")
    expect picture.starts_with("P6\n20 10\n255\n") and picture.size == 13 + 600
    expect picture[13..].any(level => level > 0)
    expect output_of("shoot scene.json") == picture
  })
}

const samples = embed "../scenes/"

// The samples have every part of a scene, so the thorough tests damage each part.
test "each sample scene can be shot" with scenarios {
  (_, sample) = samples[each(0..samples.size)]
  with_tool(() => {
    write_file("sample.json", sample)
    picture = output_of("shoot sample.json --width 2 --height 2 --open 0 --shutter 0.001")
    expect picture.size == 11 + 12 and picture[11..].any(level => level > 0)
  })
}

test "an option does what the scene's own setting does" with scenarios {
  (option, before, after) = each(
    ("--open 0.1", `"width"`, `"open": 0.1, "width"`),
    ("--shutter 0.1", `"shutter": 0.2`, `"shutter": 0.1`),
    ("--focus 0.05", `"width"`, `"focus": 0.05, "width"`),
    ("--aperture 0.5", `"width"`, `"aperture": 0.5, "width"`),
    ("--width 7", `"width": 20`, `"width": 7`),
    ("--height 7", `"height": 10`, `"height": 7`),
    ("--seed 7", `"camera"`, `"seed": 7, "camera"`),
    ("--burn 0", `"width"`, `"burn": 0, "width"`),
  )
  with_tool(() => {
    write_file("edited.json", small_scene.replace(before, after))
    expect output_of("shoot scene.json {option}") == output_of("shoot edited.json")
    expect output_of("shoot scene.json {option}") != output_of("shoot scene.json")
  })
}

test "a closed shutter gives a black picture, which is printed if there's no file" with scenarios {
  with_tool(() => {
    expect run_command("shoot scene.json --shutter 0 --width 1 --height 1") == CommandResult {
      stdout: "P6\n1 1\n255\n\0\0\0",
      stderr: "white is 1 counts, and 0 of 1 pixels burned out\n",
    }
  })
}

test "a mistake in a scene is reported with its line" with scenarios {
  with_tool(() => {
    write_file("bad.json", small_scene.replace(`"rate": 50`, `"rate": -1`))
    expect run_command("shoot bad.json")
      == refused(`bad.json:3: "sources[0].rate": must be 0 to 100000`)
    expect run_command("shoot none.json")
      == CommandResult { exit_code: 2, stderr: "sparks: \"none.json\": no such file or folder\n" }
    expect run_command("shoot scene.json --shutter 0.0005").exit_code == 2
    expect run_command("shoot scene.json --burn 101").exit_code == 2
  })
}

test "the scene is never overwritten" with scenarios {
  with_tool(() => {
    expect run_command("shoot scene.json -o ./scene.json")
      == refused("scene.json is an input, so it can't be the output too")
    expect read_file("scene.json") == small_scene
  })
}

test "whatever fails, the photograph is whole or missing" with scenarios {
  with_tool(() => check_all_or_nothing("shoot scene.json --shutter 0.02 -o out"))
}

test "back-to-back raw files add up to the long one, and develop as it's shot" with scenarios {
  with_tool(() => {
    first = output_of("expose scene.json --shutter 0.077", "first")
    second = output_of("expose scene.json --open 0.077 --shutter 0.123", "second")
    long = output_of("expose scene.json")
    expect first != long and second != long
    expect output_of("add first second", "sum") == long
    expect output_of("develop sum") == output_of("shoot scene.json")
    expect output_of("develop sum --burn 0") == output_of("shoot scene.json --burn 0")
  })
}

// Counts the burned pixels in a PPM file of the small scene's size.
fn burned_in(picture: [u8]) -> Int {
  picture[13..].chunks(3).list().count(pixel => pixel.has(255))
}

fn scene_that_allows(burn: Percent) -> Text {
  small_scene.replace(`"width"`, "\"burn\": {burn}, \"width\"")
}

test "a scene that lets nothing burn has nothing burned when it's developed later" with scenarios {
  with_tool(() => {
    write_file("strict.json", scene_that_allows(0))
    _ = output_of("expose strict.json", "raw")
    expect burned_in(output_of("develop raw")) == 0
  })
}

test "parts of an exposure develop as the strictest of their scenes is shot" with scenarios {
  shares: List<Percent> = [0, 0.5, 100]
  (early, late) = (shares[each(0..3)], shares[each(0..3)])
  with_tool(() => {
    write_file("early.json", scene_that_allows(early))
    write_file("late.json", scene_that_allows(late))
    _ = output_of("expose early.json --shutter 0.1", "a")
    _ = output_of("expose late.json --open 0.1 --shutter 0.1", "b")
    _ = output_of("add a b", "sum")
    picture = output_of("develop sum")
    expect burned_in(picture) * 100_000 <= 200 * min(early, late).units
    expect picture == output_of("shoot scene.json --burn {min(early, late)}")
    expect output_of("develop sum --burn 1") == output_of("shoot scene.json --burn 1")
  })
}

test "a raw file of the first version is still read, and allows 0.5%" with scenarios {
  hex = "835e4bff6e98fba203367728c0a1ed1b5274a6221c5e7333"
    + "4c011b8f94d9671b0f54971f1b74d40bf21bb66a8f4b0102"
  with_tool(() => {
    write_file("old", codec.from_hex(hex) else panic("it's hex"))
    expect output_of("develop old") == concat(["P6\n2 1\n255\n", [104, 61, 34, 91, 52, 32]])
    expect bytes.try_decode<RawFile>(output_of("add old"))?.burn == 0.5
  })
}

test "any number of raw files add up, in any order" with scenarios {
  with_tool(() => {
    first = output_of("expose scene.json --shutter 0.1", "a")
    _ = output_of("expose scene.json --open 0.1 --shutter 0.001", "b")
    _ = output_of("expose scene.json --open 0.101 --shutter 0.099", "c")
    expect output_of("add a") == first
    expect output_of("add c a b") == output_of("expose scene.json")
    expect output_of("add c a") != output_of("expose scene.json")
  })
}

test "raw files that differ in just one side are refused" with scenarios {
  (option, size) = each(("--width 19", "19 by 10"), ("--height 11", "20 by 11"))
  with_tool(() => {
    _ = output_of("expose scene.json --shutter 0", "a")
    _ = output_of("expose scene.json --shutter 0 {option}", "b")
    expect run_command("add a a b") == refused("b is {size}, but a is 20 by 10")
  })
}

test "no command overwrites any of its inputs" with scenarios {
  (command, input) = each(
    ("expose scene.json", "scene.json"),
    ("develop a", "a"),
    ("add a b", "a"),
    ("add a b", "b"),
  )
  with_tool(() => {
    for name in ["a", "b"] {
      write_file(name, bytes.encode(RawFile { sensor: Sensor(1, 1), burn: 0 }))
    }

    before = read_file_bytes(input)
    expect run_command("{command} -o {input}")
      == refused("{input} is an input, so it can't be the output too")
    expect read_file_bytes(input) == before
  })
}

test "whatever fails, a raw file is whole or missing" with scenarios {
  with_tool(() => check_all_or_nothing("expose scene.json --shutter 0.02 -o out"))
}

test "raw files that are cut short, or that don't fit together, are refused" with scenarios {
  with_tool(() => {
    wide = output_of("expose scene.json", "wide")
    _ = output_of("expose scene.json --width 10 --height 20", "tall")
    expect run_command("add wide tall") == refused("tall is 10 by 20, but wide is 20 by 10")
    expect run_command("add wide wide -o wide")
      == refused("wide is an input, so it can't be the output too")

    write_file("cut", wide[..wide.size - 1])
    expect run_command("develop cut") == refused("cut isn't a whole file of raw counts")
    expect run_command("add scene.json") == refused("scene.json isn't a whole file of raw counts")
  })
}

test "a sum that the sensor can't count is refused" with scenarios {
  var full = Sensor(1, 1)
  full.collect([sensor.Hit { pixel: 0, counts: sensor.Counts { red: 1 << 60 } }])
  with_tool(() => {
    write_file("full", bytes.encode(RawFile { sensor: full, burn: 0 }))
    expect run_command("develop full -o out").exit_code == 0
    expect run_command("add full full")
      == refused("a pixel has more light than the sensor can count")
  })
}

fn pinhole(view: Str) -> Text { spotting(view + `, "aperture": 0`) }

// It looks down at the floor, from 0.93 to 1.47 m along x.
const over_the_floor = `"at": [1.2, 1, 0.003], "look_at": [1.2, 0, 0.003], "view": 30`

// Returns a source of heavy sparks, which leave along x at 4 to 10 m/s.
fn grinder(settings: Str) -> Text {
  `{"toward": [1, 0, 0], "spread": 0, "speed": 10, "rate": 1000, "fall_speed": 1000, "split": 0, `
    + "{settings}}"
}

test "skimming sparks slide across the floor" with scenarios {
  source = grinder(`"at": [0, 0.002, 0], "stop": 0.02`)
  with_tool(() => {
    write_case(pinhole(over_the_floor), source, level_ground)
    expect shoot_case().shows_sparks()
  })
}

test "sparks slide along a beam and fly on from its end" with scenarios {
  camera = `"at": [1.5, 0.9, -1], "look_at": [1.5, 0.9, 0], "view": 40`
  source = grinder(`"at": [0, 1.002, 0], "stop": 0.001, "bounce": 0`)
  beam = `{"shape": "beam", "from": [-1, 0.9, 0], "to": [1, 0.9, 0], "width": 0.4, "depth": 0.2}`
  with_tool(() => {
    write_case(pinhole(camera), source, beam)
    expect shoot_case().shows_sparks()
  })
}

test "a thin wall stops sliding sparks" with scenarios {
  source = grinder(`"at": [0, 0.002, 0], "stop": 0.02, "bounce": 0`)
  wall = `{"shape": "beam", "from": [0.8, 5, -20], "to": [0.8, 5, 20], "width": 0.001, "depth": 10}`
  with_tool(() => {
    write_case(pinhole(over_the_floor), source, "{level_ground}, {wall}")
    expect shoot_case().is_black()
  })
}

test "sparks slide away from a source that lies on the ground and points along it" with scenarios {
  source = grinder(`"at": [0, 0, 0], "stop": 0.02`)
  with_tool(() => {
    write_case(pinhole(over_the_floor), source, level_ground)
    expect shoot_case().shows_sparks()
  })
}

test "a source that's a millimeter under the ground is never seen" with scenarios {
  source = grinder(`"at": [0, -0.001, 0], "stop": 0.02`)
  with_tool(() => {
    write_case(pinhole(over_the_floor), source, level_ground)
    expect shoot_case().is_black()
  })
}

// Returns a source of still sparks, which each last a millisecond.
fn pinpoint(settings: Str) -> Text {
  `{"speed": 0, "rate": 1000, "life": 0.001, "split": 0, ` + "{settings}}"
}

test "a ninth source is seen, after eight that are behind the camera" with scenarios {
  sources = `{"at": [0, 1, -9], "rate": 1}, `.repeat(8) + pinpoint(`"at": [0.11, 1.07, 0]`)
  with_tool(() => {
    write_case(pinhole(along_z), sources)
    expect shoot_case().shows_sparks()
  })
}

test "a dull spark is seen, and so is one that's a kilometer away" with scenarios {
  source = pinpoint(each(`"at": [0.11, 1.07, 0], "heat": 0.05`, `"at": [27, 18, 1000]`))
  with_tool(() => {
    write_case(pinhole(along_z), source)
    expect shoot_case().shows_sparks()
  })
}

test "a heat of exactly 0 gives no light" with scenarios {
  source = pinpoint(`"at": [0.11, 1.07, 0], "heat": 0, "brightness": 1000`)
  with_tool(() => {
    write_case(pinhole(along_z), source)
    expect shoot_case().is_black()
  })
}

// Returns a camera that looks along z at this point, from a meter away.
fn close_up(x: F64, y: F64) -> Text {
  "\"at\": [{x}, {y}, -1], \"look_at\": [{x}, {y}, 0], \"view\": 20"
}

test "sparks bounce up from a torch that lies on the ground and points into it" with scenarios {
  source = `{"at": [0, 0, 0], "toward": [0, -1, 0], "spread": 0, "speed": 10, "rate": 1000, `
    + `"stop": 0.003, "fall_speed": 1000, "split": 0}`
  with_tool(() => {
    write_case(pinhole(close_up(0.0, 0.1)), source, level_ground)
    expect shoot_case().shows_sparks()
  })
}

test "a hammer is dark for the whole of a rest, and lit as a beat begins" with scenarios {
  source = pinpoint(`"at": [0, 0, 0], "pulse": {"on": 0.02, "off": 0.23}, "start": 0.1`)
  with_tool(() => {
    write_case(pinhole(close_up(0.001, 0.001)), source)
    expect shoot_case("--open 0.37 --shutter 0.23").is_black()
    expect shoot_case("--open 0.6 --shutter 0.001").shows_sparks()
  })
}

// The scene's second source has these fields, and `place` is the part of it that's at fault.
fn expect_refusal(fields: Str, place: Str, reason: Str) {
  write_file("bad.json", small_scene.replace("}]", "}, \{{fields}}]"))
  expect run_command("shoot bad.json") == refused("bad.json:3: \"sources[1]{place}\": {reason}")
}

test "a pulse that makes no sense is refused" with scenarios {
  (pulse, place, reason) = each(
    (`{"on": 0, "off": 1}`, ".on", "must be 0.001 to 86400"),
    (`{"on": 86400.001, "off": 1}`, ".on", "must be 0.001 to 86400"),
    (`{"on": 1, "off": -0.001}`, ".off", "must be 0 to 86400"),
    (`{"on": 1}`, ".off", "is needed"),
    (`{"off": 1}`, ".on", "is needed"),
  )
  with_tool(() => expect_refusal(`"at": [0, 0, 0], "pulse": ` + pulse, ".pulse{place}", reason))
}

test "a stroke keeps the scene's clock, and is seen after it has gone through a ball"
    with scenarios {
  source = pinpoint(
    `"path": [{"time": 1, "at": [0, 0, 0]}, {"time": 2, "at": [2, 0, 0]}, `
      + `{"time": 4, "at": [2, 2, 0]}], "start": 0.5`
  )
  ball = `{"shape": "ball", "at": [1, 0, 0], "radius": 0.3}`
  with_tool(() => {
    write_case(pinhole(close_up(2.001, 1.0)), source, ball)
    expect shoot_case("--open 2.99 --shutter 0.02").shows_sparks()
    expect shoot_case("--shutter 2.8").is_black()
    write_case(pinhole(along_z), source, ball)
    expect shoot_case("--open 1.351 --shutter 0.298").is_black()
  })
}

test "a fast source draws a line within one millisecond" with scenarios {
  source = `{"path": [{"time": 0, "at": [0, 0, 0]}, {"time": 0.001, "at": [0.9, 0, 0]}], `
    + `"carry": 0, "speed": 0, "rate": 50000, "life": 0.001, "split": 0}`
  with_tool(() => {
    write_case(pinhole(close_up(0.25, 0.001)), source)
    expect shoot_case("--shutter 0.001").shows_sparks()
  })
}

test "a path may run along the ground, and point into it" with scenarios {
  source = pinpoint(
    `"path": [{"time": 0, "at": [0, 0, 0]}, {"time": 1, "at": [2, 0, 0]}], "toward": [0, -1, 0]`
  )
  with_tool(() => {
    write_case(pinhole(over_the_floor), source, level_ground)
    expect shoot_case().shows_sparks()
  })
}

test "a path or a carry that makes no sense is refused" with scenarios {
  begun = `"path": [{"time": 0, "at": [0, 0, 0]}, {"time": 1, "at": [1, 0, 0]}`
  one_place = "it must have either `at` or `path`, and not both"
  too_fast = "must not move the source faster than 1000 m/s"
  (fields, place, reason): (Text, Text, Text) = each(
    (begun + `], "at": [0, 0, 0]`, "", one_place),
    ("", "", one_place),
    (`"path": []`, ".path", "must have two or more points"),
    (`"path": [{"time": 0, "at": [0, 0, 0]}]`, ".path", "must have two or more points"),
    (begun + `, {"time": 1, "at": [1, 1, 0]}]`, ".path", "must have rising times"),
    (begun + `, {"time": 0.5, "at": [1, 0, 0]}]`, ".path", "must have rising times"),
    (begun + `, {"time": 1.001, "at": [1.6, 0.6, 0.53]}]`, ".path", too_fast),
    (begun + `, {"time": 86401, "at": [1, 0, 0]}]`, ".path[2].time", "must be 0 to 86400"),
    (begun + `, {"time": 99, "at": [10001, 0, 0]}]`, ".path[2].at[0]", "must be -10000 to 10000"),
    (begun + `], "carry": 1.01`, ".carry", "must be 0 to 1"),
  )
  with_tool(() => expect_refusal(fields, place, reason))
}

test "a wheel throws its sparks along +x after a quarter of a turn" with scenarios {
  source = `{"at": [0, 0, 0], "spin": {"arm": [0, 1, 0], "axis": [0, 0, 1], "turns": 1}, `
    + `"carry": 0, "toward": [0, 1, 0], "spread": 0, "speed": 10, "rate": 1000, `
    + `"start": 0.25, "stop": 0.251, "fall_speed": 1000, "split": 0}`
  with_tool(() => {
    write_case(pinhole(close_up(1.5, 0.0)), source)
    expect shoot_case().shows_sparks()
  })
}

test "whirled wool lets its sparks go along the tangent" with scenarios {
  source = `{"at": [0, 0, 0], "spin": {"arm": [0, 1, 0], "axis": [0, 0, 1], "turns": 2}, `
    + `"speed": 0, "rate": 1000, "stop": 0.001, "fall_speed": 1000, "split": 0}`
  with_tool(() => {
    write_case(pinhole(close_up(2.0, 0.87)), source)
    expect shoot_case().shows_sparks()
  })
}

test "a spin that makes no sense is refused" with scenarios {
  too_fast = "must not move the source faster than 1000 m/s"
  (spin, place, reason): (Text, Text, Text) = each(
    (`{"arm": [0, 1, 0], "axis": [0, -0.0, 0], "turns": 1}`, ".axis", "must not be zero"),
    (`{"arm": [0, 0, 0], "axis": [0, 0, 1], "turns": 100.1}`, ".turns", "must be -100 to 100"),
    (`{"arm": [0, 0, 0], "axis": [0, 0, 1], "turns": -100.1}`, ".turns", "must be -100 to 100"),
    (`{"arm": [0, 1.592, 0], "axis": [0, 0, 0.1], "turns": -100}`, "", too_fast),
    (`{"axis": [0, 0, 1], "turns": 1}`, ".arm", "is needed"),
    (`{"arm": [0, 1, 0], "turns": 1}`, ".axis", "is needed"),
    (`{"arm": [0, 1, 0], "axis": [0, 0, 1]}`, ".turns", "is needed"),
  )
  with_tool(() => expect_refusal(`"at": [0, 0, 0], "spin": ` + spin, ".spin{place}", reason))
}

const even_sky = `"horizon": [0.1, 0.2, 0.4], "zenith": [0.1, 0.2, 0.4]`

test "stops brighten and darken a sky, and 0 leaves it as it is" with scenarios {
  with_tool(() => {
    write_case(solids: level_ground, sky: even_sky)
    usual = photograph_of("shoot case.json")
    expect usual.report == Report { white: 3_561_146_098, burned: 0 }
    expect photograph_of("shoot case.json --stops 0") == usual

    bright = photograph_of("shoot case.json --stops 2")
    expect bright.report == Report { white: 890_286_525, burned: 0 }

    _ = output_of("expose case.json", "raw")
    dim = photograph_of("develop raw --stops -1.5")
    expect dim.report == Report { white: 10_072_442_219, burned: 0 }
    for channel in 0..3 {
      expect dim.levels[channel] < usual.levels[channel] < bright.levels[channel]
    }
  })
}

test "an ember is brightened by a third of a stop" with scenarios {
  ember = pinpoint(`"at": [0, 1, 0]`)
  with_tool(() => {
    write_case(sources: ember)
    expect shoot_case("--stops 0.33") == Report { white: 8_212_206_579, burned: 4 }
  })
}

test "a fountain that burns its whole share can be darkened, but not brightened" with scenarios {
  fountain = `{"at": [0, 0.2, 0], "speed": 6, "fall_speed": 6}`
  with_tool(() => {
    write_case(sources: fountain, solids: level_ground)
    expect shoot_case("--stops -1") == Report { white: 27_005_323_680, burned: 19 }
    expect shoot_case("--stops 1")
      == Report { white: 13_502_661_840, burned: 50, second_line: held_back_to("0.00") }
  })
}

test "raw counts develop as they're shot, at any stops and within their share" with scenarios {
  stops = each("-8", "-0.01", "1.25", "8")
  with_tool(() => {
    write_file("loose.json", scene_that_allows(2))
    _ = output_of("expose loose.json", "raw")
    for (option, allowed) in [("", 4), ("--burn 0", 0), ("--burn 5", 10)] {
      picture = output_of("develop raw --stops {stops} {option}")
      expect picture == output_of("shoot loose.json --stops {stops} {option}")
      expect burned_in(picture) <= allowed
    }
  })
}

fn expect_wrong_stops(command: Str) {
  outcome = run_command("{command} -o wrong")
  expect outcome.exit_code == 2 and outcome.stdout == "" and outcome.stderr.contains("--stops")
  expect read_file_bytes("wrong") is none
}

test "stops that are out of range, too fine or not a number are refused" with scenarios {
  stops = each("-8.01", "8.01", "0.001", "-1.234", "99999999999999999999", "nan", "two", "1,5")
  with_tool(() => {
    _ = output_of("expose scene.json --shutter 0", "raw")
    expect_wrong_stops("shoot scene.json --stops {stops}")
    expect_wrong_stops("develop raw --stops {stops}")
  })
}

test "only a photograph takes stops" with scenarios {
  with_tool(() => {
    _ = output_of("expose scene.json --shutter 0", "raw")
    expect_wrong_stops("expose scene.json --stops 1")
    expect_wrong_stops("add raw --stops 0")
    write_file("kept.json", small_scene.replace(`"width"`, `"stops": 1, "width"`))
    expect run_command("shoot kept.json").exit_code == 1
  })
}

// A plate 2 cm before the lens, with a hole 3 cm square.
const holed_plate =
  `{"shape": "beam", "from": [-1, 0, -3.98], "to": [-0.015, 0, -3.98], "width": 0.002, "depth": 2},`
    + `{"shape": "beam", "from": [0.015, 0, -3.98], "to": [1, 0, -3.98], "width": 0.002, "depth": 2},`
    + `{"shape": "beam", "from": [0, -1, -3.98], "to": [0, -0.015, -3.98], "width": 2, "depth": 0.002},`
    + `{"shape": "beam", "from": [0, 0.015, -3.98], "to": [0, 1, -3.98], "width": 2, "depth": 0.002}`

const wide_open = `"at": [0, 0, -4], "look_at": [0, 0, 0], "aperture": 0.14`

// Exposes case.json.
fn red_counts(options: Str = "") -> List<F64> {
  raw = bytes.try_decode<RawFile>(output_of("expose case.json {options}")) else panic("it's whole")
  raw.sensor.pixels.map(counts => F64(counts.red))
}

const embers = `{"at": [0, 0, 0], "speed": 0.2, "fall_speed": 0.2, "split": 0, "life": 0.5}`

test "sharp embers are seen through a hole that's smaller than the lens" with scenarios {
  with_tool(() => {
    write_case(spotting(wide_open), embers, holed_plate)
    expect shoot_case().shows_sparks()
  })
}

test "a hole or a ball before the lens passes its share of the embers' light" with scenarios {
  (solids, options, share): (Text, Text, F64) = each(
    (holed_plate, "", 0.058),
    (holed_plate, "--aperture 0.07", 0.23),
    (`{"shape": "ball", "at": [0, 0, -3.9], "radius": 0.025}`, "", 0.87),
  )
  with_tool(() => {
    write_case(wide_open, embers)
    whole = red_counts(options).sum()
    write_case(wide_open, embers, solids)
    expect (red_counts(options).sum() / whole).is_near(share, min(share, 1.0 - share) / 10.0)
  })
}

test "the sky is seen through a hole that's smaller than the lens" with scenarios {
  with_tool(() => {
    write_case(wide_open + `, "view": 10`, solids: holed_plate, sky: `"horizon": [0.15, 0.3, 0.6]`)
    expect 20_000_000 <= shoot_case().white < 30_000_000
  })
}

test "a hole passes its share of the sky in every block of 20 by 20 pixels" with scenarios {
  with_tool(() => {
    write_case(wide_open + `, "view": 5`, sky: `"horizon": [1, 1, 1]`)
    whole = red_counts()
    write_case(wide_open + `, "view": 5`, solids: holed_plate, sky: `"horizon": [1, 1, 1]`)
    passed = red_counts()
    for block in 0..25 {
      pixels =
        List.filled_by(400, at => (block / 5 * 20 + at / 20) * 100 + block % 5 * 20 + at % 20)
      expect (pixels.sum(at => passed[at]) / pixels.sum(at => whole[at])).is_near(0.0585, 0.0058)
    }
  })
}

const low_dusk = `"horizon": [0.1, 0.2, 0.4]`
const overhead_sparks = `{"at": [0, 1.5, 0], "life": 0.3}`

fn low_camera(height: F64, aperture: F64) -> Text {
  "\"at\": [0, {height}, -4], \"look_at\": [0, 1, 0], \"aperture\": {aperture}"
}

test "a pinhole camera that lies on the ground sees the sky" with scenarios {
  with_tool(() => {
    write_case(low_camera(0.0, 0.0), solids: level_ground, sky: low_dusk)
    expect 1_750_000_000 <= shoot_case().white < 1_760_000_000
  })
}

test "on the ground, a pinhole gets all of the light, and a wider lens half" with scenarios {
  (sources, sky): (Text, Text) = each(("", low_dusk), (overhead_sparks, ""))
  (aperture, share) = each((0.0, 1.0), (0.000001, 0.5), (0.0001, 0.5), (0.03, 0.5))
  with_tool(() => {
    write_case(low_camera(aperture + 0.000001, aperture), sources, level_ground, sky)
    whole = red_counts().sum()
    write_case(low_camera(0.0, aperture), sources, level_ground, sky)
    expect (red_counts().sum() / whole).is_near(share, 0.02)
  })
}

test "a camera that's a millimeter under the ground sees nothing" with scenarios {
  with_tool(() => {
    write_case(low_camera(-0.001, 0.0), overhead_sparks, level_ground, low_dusk)
    expect shoot_case().is_black()
  })
}

// In a swirling wind, exposing these takes minutes.
const slow_sparks = `{"at": [0, 1, 0], "rate": 100000, "life": 30}`

test "a mistyped output folder is reported at once" with scenarios {
  with_tool(() => {
    write_case(sources: slow_sparks, wind: `"swirl": 1`)
    expect run_command("shoot case.json -o pictuers/slow.ppm") == CommandResult {
      exit_code: 2,
      stderr: "sparks: \"pictuers/slow.ppm\": no such file or folder\n",
    }
  })
}

// Exposing these fails, with exit code 1, so any other answer came before the exposure.
const blinding_sparks =
  `{"at": [0, 1, -3.98], "speed": 0, "rate": 100000, "life": 0.01, "brightness": 1000}`

const too_bright = "a pixel has more light than the sensor can count"

fn disk_contents() -> (Map<Text, List<u8>>, Map<Text, Bool>) {
  scenarios.main_host().edit_disk(disk => (copy disk.files, copy disk.folders))
}

// `add` makes no check of its own, so it gives the message of the save itself.
test "an output with no folder, or that is one, is refused before the exposure" with scenarios {
  command = each("shoot", "expose")
  out = each("no/a", "no/", "no/.", "no/../a", "d/no/a", "raw/a", "raw/", "d", "d/", "d/.", ".")
  with_tool(() => {
    write_case(sources: blinding_sparks)
    write_file("d/kept", "")
    write_file("raw", bytes.encode(RawFile { sensor: Sensor(1, 1), burn: 0 }))
    late = run_command("add raw -o {out}")
    before = disk_contents()
    expect late.exit_code == 2 and run_command("{command} case.json --aperture 0 -o {out}") == late
    expect disk_contents() == before
  })
}

test "checking a good output makes no file, and leaves an old one alone" with scenarios {
  (command, out) = (each("shoot", "expose"), each("new", "d/new", "d/kept", "/dev/null"))
  with_tool(() => {
    write_case(sources: blinding_sparks)
    write_file("d/kept", "old")
    before = disk_contents()
    expect run_command("{command} case.json --aperture 0 -o {out}") == refused(too_bright)
    expect disk_contents() == before
  })
}

test "a bad scene is reported before a bad output" with scenarios {
  command = each("shoot", "expose")
  with_tool(() => {
    write_file("bad.json", small_scene.replace(`"rate": 50`, `"rate": -1`))
    expect run_command("{command} bad.json -o no/a")
      == refused(`bad.json:3: "sources[0].rate": must be 0 to 100000`)
  })
}

fn held_back_to(stops: Str) -> Text {
  "burn held --stops back to {stops}; raise --burn to go further\n"
}

test "I'm told that an even sky can't be brightened by 8 stops" with scenarios {
  with_tool(() => {
    write_case(sky: even_sky)
    expect shoot_case("--stops 8").second_line == held_back_to("4.90")
  })
}

test "whenever burn holds the dial back, I'm told how far it can go" (
  lights: [u16; 6],
  stops: Stops,
) with scenarios {
  burn: Percent = each(0, 20, 100)
  rates = lights.map(red => sensor.Counts { red })
  counts = Sensor.steady(6, 1, rates, shutter.Shutter(0, 1))
  with_tool(() => {
    write_file("raw", bytes.encode(RawFile { sensor: counts, burn }))
    chosen = photograph_of("develop raw --stops 0 --burn {burn}", 6, 1).report.white
    report = photograph_of("develop raw --stops {stops} --burn {burn}", 6, 1).report
    var most: Stops = 8
    while most > 0 and asked_for(chosen, most) < report.white { most -= 0.01 }
    expect report.second_line == if most < stops { held_back_to("{most}") } else { "" }
  })
}

fn asked_for(chosen: Int, stops: Stops) -> Int {
  (F64(chosen) / F64(2).pow(F64(stops.units) / 100.0)).ceil().to_int() else panic("it's small")
}

test "sheets and a look_at that are written 1 mm apart are accepted" with scenarios {
  camera = `"at": [0, 0, -2.001], "look_at": [0, 0, -2], "focus": 5`
  sheets = `{"shape": "beam", "from": [0, 0, 1], "to": [0, 0, 1.001], "width": 1, "depth": 1}, `
    + `{"shape": "girder", "from": [2, 0, 0], "to": [2.001, 0, 0], "width": 1, "depth": 1}, `
    + `{"shape": "pole", "from": [0, 9000.004, 0], "to": [0, 9000.005, 0], "radius": 1}`
  with_tool(() => {
    write_case(camera, solids: sheets)
    expect shoot_case().is_black()
  })
}

test "a sheet of 0.999 mm is refused" with scenarios {
  sheet = `{"shape": "beam", "from": [0, 0, 1], "to": [0, 0, 1.000999], "width": 1, "depth": 1}`
  with_tool(() => {
    write_case(wide_open, solids: sheet)
    expect run_command("shoot case.json -o case.ppm")
      == refused(`case.json:1: "solids[0]": its ends must be at least 1 mm apart`)
  })
}
