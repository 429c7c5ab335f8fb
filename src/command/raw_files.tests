// Exposing, adding and developing raw files, and those that can't be used.
import bytes
import codec
import server/scenarios { read_file_bytes, run_command, write_file }
import ../main { output_of, photograph_of, refused, with_tool }
import ../raw_file { RawFile }
import ../sensor { Sensor }

test "back-to-back raw files add up to the long one, and develop as it's shot" with scenarios {
  with_tool(() => {
    first = output_of("expose scene.json --shutter 0.077", "first")
    second = output_of("expose scene.json --open 0.077 --shutter 0.123", "second")
    long = output_of("expose scene.json")
    expect first != long and second != long
    expect output_of("add first second", "sum") == long
    expect output_of("develop sum") == output_of("shoot scene.json")
    expect output_of("develop sum --burn 0") == output_of("shoot scene.json --burn 0")
  })
}

// It has a blur, a sky, a lamp, a wind, a column and solids.
const loose_scene = """
  \{
    "seed": 7,
    "camera": \{
      "at": [0, 1, -4], "look_at": [0, 0.8, 0], "width": 100, "height": 100, "aperture": 0.5,
      "focus": 2.5, "shutter": 1, "burn": 5
    },
    "sky": \{"horizon": [0.05, 0.1, 0.2], "zenith": [0.01, 0.02, 0.05], "haze": 0.005},
    "lamps": [\{"at": [0, 0.4, 0], "color": [4, 2, 0.5]}],
    "wind": \{"velocity": [0.5, 0, 0], "swirl": 1},
    "columns": [\{"at": [0, 0, 0], "radius": 0.4, "height": 2, "lift": 3, "twist": 1}],
    "sources": [\{"at": [0, 0, 0], "speed": 5, "spread": 80, "life": 1, "split": 0.3}],
    "solids": [
      \{"shape": "ground"},
      \{"shape": "fir", "at": [0.6, 0, -1], "height": 1.5, "radius": 0.4},
      \{"shape": "girder", "from": [-2, 0.6, -0.5], "to": [0, 1.2, -0.5], "width": 0.1, "depth": 0.2}
    ]
  }
  """

test "a full scene's parts add up to a known white, and to the stricter one's photograph"
    with scenarios {
  with_tool(() => {
    write_file("loose.json", loose_scene)
    write_file("strict.json", loose_scene.replace(`"burn": 5`, `"burn": 0`))
    first = output_of("expose loose.json --shutter 0.4", "first.raw")
    _ = output_of("expose strict.json --open 0.4 --shutter 0.6", "second.raw")
    _ = output_of("add first.raw second.raw", "sum.raw")
    developed = photograph_of("develop sum.raw --stops 1")
    expect developed.report.white == 17_328_194_277 and developed.report.burned == 0
    expect developed.levels == photograph_of("shoot strict.json").levels

    expect run_command("add first.raw second.raw -o first.raw")
      == refused("first.raw is an input, so it can't be the output too")
    expect read_file_bytes("first.raw") == first
  })
}

test "any number of raw files add up, in any order" with scenarios {
  with_tool(() => {
    first = output_of("expose scene.json --shutter 0.1", "a")
    _ = output_of("expose scene.json --open 0.1 --shutter 0.001", "b")
    _ = output_of("expose scene.json --open 0.101 --shutter 0.099", "c")
    expect output_of("add a") == first
    expect output_of("add c a b") == output_of("expose scene.json")
    expect output_of("add c a") != output_of("expose scene.json")
  })
}

test "a raw file of the first version is still read, and allows 0.5%" with scenarios {
  hex = "835e4bff6e98fba203367728c0a1ed1b5274a6221c5e7333"
    + "4c011b8f94d9671b0f54971f1b74d40bf21bb66a8f4b0102"
  with_tool(() => {
    write_file("old", codec.from_hex(hex) else panic("it's hex"))
    expect output_of("develop old") == concat(["P6\n2 1\n255\n", [104, 61, 34, 91, 52, 32]])
    expect bytes.try_decode<RawFile>(output_of("add old"))?.burn == 0.5
  })
}

test "raw files that differ in just one side are refused" with scenarios {
  (option, size) = each(("--width 19", "19 by 10"), ("--height 11", "20 by 11"))
  with_tool(() => {
    _ = output_of("expose scene.json --shutter 0", "a")
    _ = output_of("expose scene.json --shutter 0 {option}", "b")
    expect run_command("add a a b") == refused("b is {size}, but a is 20 by 10")
  })
}

test "raw files that are cut short, or that don't fit together, are refused" with scenarios {
  with_tool(() => {
    wide = output_of("expose scene.json", "wide")
    _ = output_of("expose scene.json --width 10 --height 20", "tall")
    expect run_command("add wide tall") == refused("tall is 10 by 20, but wide is 20 by 10")
    expect run_command("add wide wide -o wide")
      == refused("wide is an input, so it can't be the output too")

    write_file("cut", wide[..wide.size - 1])
    expect run_command("develop cut") == refused("cut isn't a whole file of raw counts")
    expect run_command("add scene.json") == refused("scene.json isn't a whole file of raw counts")
  })
}

test "a sum that the sensor can't count is refused" with scenarios {
  var full = Sensor(1, 1)
  full.collect([sensor.Hit { pixel: 0, counts: sensor.Counts { red: 1 << 60 } }])
  with_tool(() => {
    write_file("full", bytes.encode(RawFile { sensor: full, burn: 0 }))
    expect run_command("develop full -o out").exit_code == 0
    expect run_command("add full full")
      == refused("a pixel has more light than the sensor can count")
  })
}
