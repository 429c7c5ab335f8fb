// What `shoot` makes of a scene and its options.
import server/scenarios { CommandResult, run_command, write_file }
import ../main { output_of, small_scene, with_tool }

test "a scene gives the same photograph every time" with scenarios {
  with_tool(() => {
    picture = output_of("shoot scene.json")
    expect picture.starts_with("P6\n20 10\n255\n") and picture.size == 13 + 600
    expect picture[13..].any(level => level > 0)
    expect output_of("shoot scene.json") == picture
  })
}

const samples = embed "../../scenes/"

// The samples have every part of a scene, so the thorough tests damage each part.
test "each sample scene can be shot" with scenarios {
  (_, sample) = samples[each(0..samples.size)]
  with_tool(() => {
    write_file("sample.json", sample)
    picture = output_of("shoot sample.json --width 2 --height 2 --open 0 --shutter 0.001")
    expect picture.size == 11 + 12 and picture[11..].any(level => level > 0)
  })
}

test "an option does what the scene's own setting does" with scenarios {
  (option, before, after) = each(
    ("--open 0.1", `"width"`, `"open": 0.1, "width"`),
    ("--shutter 0.1", `"shutter": 0.2`, `"shutter": 0.1`),
    ("--focus 0.05", `"width"`, `"focus": 0.05, "width"`),
    ("--aperture 0.5", `"width"`, `"aperture": 0.5, "width"`),
    ("--width 7", `"width": 20`, `"width": 7`),
    ("--height 7", `"height": 10`, `"height": 7`),
    ("--seed 7", `"camera"`, `"seed": 7, "camera"`),
    ("--burn 0", `"width"`, `"burn": 0, "width"`),
  )
  with_tool(() => {
    write_file("edited.json", small_scene.replace(before, after))
    expect output_of("shoot scene.json {option}") == output_of("shoot edited.json")
    expect output_of("shoot scene.json {option}") != output_of("shoot scene.json")
  })
}

test "a closed shutter gives a black picture, which is printed if there's no file" with scenarios {
  with_tool(() => {
    expect run_command("shoot scene.json --shutter 0 --width 1 --height 1") == CommandResult {
      stdout: "P6\n1 1\n255\n\0\0\0",
      stderr: "white is 1 counts, and 0 of 1 pixels burned out\n",
    }
  })
}
