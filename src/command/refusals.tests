// Scenes and options that are refused, and the messages for them.
import server/scenarios { CommandResult, read_file_bytes, run_command, write_file }
import ../main { output_of, refused, shoot_case, small_scene, with_tool, write_case }

test "a mistake in a scene is reported with its line" with scenarios {
  with_tool(() => {
    write_file("bad.json", small_scene.replace(`"rate": 50`, `"rate": -1`))
    expect run_command("shoot bad.json")
      == refused(`bad.json:3: "sources[0].rate": must be 0 to 100000`)
    expect run_command("shoot none.json")
      == CommandResult { exit_code: 2, stderr: "sparks: \"none.json\": no such file or folder\n" }
    expect run_command("shoot scene.json --shutter 0.0005").exit_code == 2
    expect run_command("shoot scene.json --burn 101").exit_code == 2
  })
}

test "a misspelled field is refused by its name" with scenarios {
  with_tool(() => {
    write_file("typo.json", `{"camera": {"at": [0, 1, -4], "look_at": [0, 1, 0], "shuter": 1}}`)
    outcome = run_command("shoot typo.json -o typo.ppm")
    expect outcome.exit_code == 1 and outcome.stdout == ""
    expect outcome.stderr.contains("shuter isn't allowed here")
  })
}

// The scene's second source has these fields, and `place` is the part of it that's at fault.
fn expect_refusal(fields: Str, place: Str, reason: Str) {
  write_file("bad.json", small_scene.replace("}]", "}, \{{fields}}]"))
  expect run_command("shoot bad.json") == refused("bad.json:3: \"sources[1]{place}\": {reason}")
}

test "a pulse that makes no sense is refused" with scenarios {
  (pulse, place, reason) = each(
    (`{"on": 0, "off": 1}`, ".on", "must be 0.001 to 86400"),
    (`{"on": 86400.001, "off": 1}`, ".on", "must be 0.001 to 86400"),
    (`{"on": 1, "off": -0.001}`, ".off", "must be 0 to 86400"),
    (`{"on": 1}`, ".off", "is needed"),
    (`{"off": 1}`, ".on", "is needed"),
  )
  with_tool(() => expect_refusal(`"at": [0, 0, 0], "pulse": ` + pulse, ".pulse{place}", reason))
}

test "a path or a carry that makes no sense is refused" with scenarios {
  begun = `"path": [{"time": 0, "at": [0, 0, 0]}, {"time": 1, "at": [1, 0, 0]}`
  one_place = "it must have either `at` or `path`, and not both"
  too_fast = "must not move the source faster than 1000 m/s"
  (fields, place, reason): (Text, Text, Text) = each(
    (begun + `], "at": [0, 0, 0]`, "", one_place),
    ("", "", one_place),
    (`"path": []`, ".path", "must have two or more points"),
    (`"path": [{"time": 0, "at": [0, 0, 0]}]`, ".path", "must have two or more points"),
    (begun + `, {"time": 1, "at": [1, 1, 0]}]`, ".path", "must have rising times"),
    (begun + `, {"time": 0.5, "at": [1, 0, 0]}]`, ".path", "must have rising times"),
    (begun + `, {"time": 1.001, "at": [1.6, 0.6, 0.53]}]`, ".path", too_fast),
    (begun + `, {"time": 86401, "at": [1, 0, 0]}]`, ".path[2].time", "must be 0 to 86400"),
    (begun + `, {"time": 99, "at": [10001, 0, 0]}]`, ".path[2].at[0]", "must be -10000 to 10000"),
    (begun + `], "carry": 1.01`, ".carry", "must be 0 to 1"),
  )
  with_tool(() => expect_refusal(fields, place, reason))
}

test "a spin that makes no sense is refused" with scenarios {
  too_fast = "must not move the source faster than 1000 m/s"
  (spin, place, reason): (Text, Text, Text) = each(
    (`{"arm": [0, 1, 0], "axis": [0, -0.0, 0], "turns": 1}`, ".axis", "must not be zero"),
    (`{"arm": [0, 0, 0], "axis": [0, 0, 1], "turns": 100.1}`, ".turns", "must be -100 to 100"),
    (`{"arm": [0, 0, 0], "axis": [0, 0, 1], "turns": -100.1}`, ".turns", "must be -100 to 100"),
    (`{"arm": [0, 1.592, 0], "axis": [0, 0, 0.1], "turns": -100}`, "", too_fast),
    (`{"axis": [0, 0, 1], "turns": 1}`, ".arm", "is needed"),
    (`{"arm": [0, 1, 0], "turns": 1}`, ".axis", "is needed"),
    (`{"arm": [0, 1, 0], "axis": [0, 0, 1]}`, ".turns", "is needed"),
  )
  with_tool(() => expect_refusal(`"at": [0, 0, 0], "spin": ` + spin, ".spin{place}", reason))
}

test "sheets and a look_at that are written 1 mm apart are accepted" with scenarios {
  camera = `"at": [0, 0, -2.001], "look_at": [0, 0, -2], "focus": 5`
  sheets = `{"shape": "beam", "from": [0, 0, 1], "to": [0, 0, 1.001], "width": 1, "depth": 1}, `
    + `{"shape": "girder", "from": [2, 0, 0], "to": [2.001, 0, 0], "width": 1, "depth": 1}, `
    + `{"shape": "pole", "from": [0, 9000.004, 0], "to": [0, 9000.005, 0], "radius": 1}`
  with_tool(() => {
    write_case(camera, solids: sheets)
    expect shoot_case().is_black()
  })
}

test "a sheet of 0.999 mm is refused" with scenarios {
  sheet = `{"shape": "beam", "from": [0, 0, 1], "to": [0, 0, 1.000999], "width": 1, "depth": 1}`
  with_tool(() => {
    write_case(solids: sheet)
    expect run_command("shoot case.json -o case.ppm")
      == refused(`case.json:1: "solids[0]": its ends must be at least 1 mm apart`)
  })
}

fn expect_wrong_stops(command: Str) {
  outcome = run_command("{command} -o wrong")
  expect outcome.exit_code == 2 and outcome.stdout == "" and outcome.stderr.contains("--stops")
  expect read_file_bytes("wrong") is none
}

test "stops that are out of range, too fine or not a number are refused" with scenarios {
  stops = each("-8.01", "8.01", "0.001", "-1.234", "99999999999999999999", "nan", "two", "1,5")
  with_tool(() => {
    _ = output_of("expose scene.json --shutter 0", "raw")
    expect_wrong_stops("shoot scene.json --stops {stops}")
    expect_wrong_stops("develop raw --stops {stops}")
  })
}

test "only a photograph takes stops" with scenarios {
  with_tool(() => {
    _ = output_of("expose scene.json --shutter 0", "raw")
    expect_wrong_stops("expose scene.json --stops 1")
    expect_wrong_stops("add raw --stops 0")
    write_file("kept.json", small_scene.replace(`"width"`, `"stops": 1, "width"`))
    expect run_command("shoot kept.json").exit_code == 1
  })
}
