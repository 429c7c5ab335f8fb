// The output file: no input is overwritten, a save is whole, and a bad name is found early.
import bytes
import server/scenarios {
  CommandResult, check_all_or_nothing, read_file, read_file_bytes, run_command, write_file,
}
import ../main { refused, small_scene, with_tool, write_case }
import ../raw_file { RawFile }
import ../sensor { Sensor }

test "the scene is never overwritten" with scenarios {
  with_tool(() => {
    expect run_command("shoot scene.json -o ./scene.json")
      == refused("scene.json is an input, so it can't be the output too")
    expect read_file("scene.json") == small_scene
  })
}

test "no command overwrites any of its inputs" with scenarios {
  (command, input) = each(
    ("expose scene.json", "scene.json"),
    ("develop a", "a"),
    ("add a b", "a"),
    ("add a b", "b"),
  )
  with_tool(() => {
    for name in ["a", "b"] {
      write_file(name, bytes.encode(RawFile { sensor: Sensor(1, 1), burn: 0 }))
    }

    before = read_file_bytes(input)
    expect run_command("{command} -o {input}")
      == refused("{input} is an input, so it can't be the output too")
    expect read_file_bytes(input) == before
  })
}

test "whatever fails, the photograph is whole or missing" with scenarios {
  with_tool(() => check_all_or_nothing("shoot scene.json --shutter 0.02 -o out"))
}

test "whatever fails, a raw file is whole or missing" with scenarios {
  with_tool(() => check_all_or_nothing("expose scene.json --shutter 0.02 -o out"))
}

// In a swirling wind, exposing these takes minutes.
const slow_sparks = `{"at": [0, 1, 0], "rate": 100000, "life": 30}`

test "a mistyped output folder is reported at once" with scenarios {
  with_tool(() => {
    write_case(sources: slow_sparks, wind: `"swirl": 1`)
    expect run_command("shoot case.json -o pictuers/slow.ppm") == CommandResult {
      exit_code: 2,
      stderr: "sparks: \"pictuers/slow.ppm\": no such file or folder\n",
    }
  })
}

// Exposing these fails, with exit code 1, so any other answer came before the exposure.
const blinding_sparks =
  `{"at": [0, 1, -3.98], "speed": 0, "rate": 100000, "life": 0.01, "brightness": 1000}`

const too_bright = "a pixel has more light than the sensor can count"

fn disk_contents() -> (Map<Text, List<u8>>, Map<Text, Bool>) {
  scenarios.main_host().edit_disk(disk => (copy disk.files, copy disk.folders))
}

// `add` makes no check of its own, so it gives the message of the save itself.
test "an output with no folder, or that is one, is refused before the exposure" with scenarios {
  command = each("shoot", "expose")
  out = each("no/a", "no/", "no/.", "no/../a", "d/no/a", "raw/a", "raw/", "d", "d/", "d/.", ".")
  with_tool(() => {
    write_case(sources: blinding_sparks)
    write_file("d/kept", "")
    write_file("raw", bytes.encode(RawFile { sensor: Sensor(1, 1), burn: 0 }))
    late = run_command("add raw -o {out}")
    before = disk_contents()
    expect late.exit_code == 2 and run_command("{command} case.json --aperture 0 -o {out}") == late
    expect disk_contents() == before
  })
}

test "checking a good output makes no file, and leaves an old one alone" with scenarios {
  (command, out) = (each("shoot", "expose"), each("new", "d/new", "d/kept", "/dev/null"))
  with_tool(() => {
    write_case(sources: blinding_sparks)
    write_file("d/kept", "old")
    before = disk_contents()
    expect run_command("{command} case.json --aperture 0 -o {out}") == refused(too_bright)
    expect disk_contents() == before
  })
}

test "a bad scene is reported before a bad output" with scenarios {
  command = each("shoot", "expose")
  with_tool(() => {
    write_file("bad.json", small_scene.replace(`"rate": 50`, `"rate": -1`))
    expect run_command("{command} bad.json -o no/a")
      == refused(`bad.json:3: "sources[0].rate": must be 0 to 100000`)
  })
}
