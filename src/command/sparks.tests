// Where sparks are seen, and where they aren't.
import server/scenarios
import ../main { along_z, level_ground, pinpoint, shoot_case, spotting, with_tool, write_case }

fn pinhole(view: Str) -> Text { spotting(view + `, "aperture": 0`) }

// It looks down at the floor, from 0.93 to 1.47 m along x.
const over_the_floor = `"at": [1.2, 1, 0.003], "look_at": [1.2, 0, 0.003], "view": 30`

// Returns a camera that looks along z at this point, from a meter away.
fn close_up(x: F64, y: F64) -> Text {
  "\"at\": [{x}, {y}, -1], \"look_at\": [{x}, {y}, 0], \"view\": 20"
}

// Returns a source of heavy sparks, which leave along x at 4 to 10 m/s.
fn grinder(settings: Str) -> Text {
  `{"toward": [1, 0, 0], "spread": 0, "speed": 10, "rate": 1000, "fall_speed": 1000, "split": 0, `
    + "{settings}}"
}

// In plain view, or hidden

test "a ninth source is seen, after eight that are behind the camera" with scenarios {
  sources = `{"at": [0, 1, -9], "rate": 1}, `.repeat(8) + pinpoint(`"at": [0.11, 1.07, 0]`)
  with_tool(() => {
    write_case(pinhole(along_z), sources)
    expect shoot_case().shows_sparks()
  })
}

test "a dull spark is seen, and so is one that's a kilometer away" with scenarios {
  source = pinpoint(each(`"at": [0.11, 1.07, 0], "heat": 0.05`, `"at": [27, 18, 1000]`))
  with_tool(() => {
    write_case(pinhole(along_z), source)
    expect shoot_case().shows_sparks()
  })
}

test "a heat of exactly 0 gives no light" with scenarios {
  source = pinpoint(`"at": [0.11, 1.07, 0], "heat": 0, "brightness": 1000`)
  with_tool(() => {
    write_case(pinhole(along_z), source)
    expect shoot_case().is_black()
  })
}

test "an upright wall is as wide as its width along x, and turns edge on if it leans that way"
    with scenarios {
  (lean, is_hidden) = each((0.0, true), (0.001, false))
  wall =
    `{"shape": "beam", "from": [0, 0, 0], "width": 3, "depth": 0.1, ` + "\"to\": [{lean}, 2, 0]}"
  with_tool(() => {
    write_case(sources: pinpoint(`"at": [1, 1, 1]`), solids: wall)
    expect shoot_case().is_black() == is_hidden
  })
}

// Sliding

test "skimming sparks slide across the floor" with scenarios {
  source = grinder(`"at": [0, 0.002, 0], "stop": 0.02`)
  with_tool(() => {
    write_case(pinhole(over_the_floor), source, level_ground)
    expect shoot_case().shows_sparks()
  })
}

test "sparks slide along a beam and fly on from its end" with scenarios {
  camera = `"at": [1.5, 0.9, -1], "look_at": [1.5, 0.9, 0], "view": 40`
  source = grinder(`"at": [0, 1.002, 0], "stop": 0.001, "bounce": 0`)
  beam = `{"shape": "beam", "from": [-1, 0.9, 0], "to": [1, 0.9, 0], "width": 0.4, "depth": 0.2}`
  with_tool(() => {
    write_case(pinhole(camera), source, beam)
    expect shoot_case().shows_sparks()
  })
}

test "a thin wall stops sliding sparks" with scenarios {
  source = grinder(`"at": [0, 0.002, 0], "stop": 0.02, "bounce": 0`)
  wall = `{"shape": "beam", "from": [0.8, 5, -20], "to": [0.8, 5, 20], "width": 0.001, "depth": 10}`
  with_tool(() => {
    write_case(pinhole(over_the_floor), source, "{level_ground}, {wall}")
    expect shoot_case().is_black()
  })
}

// Starting on a surface

test "sparks slide away from a source that lies on the ground and points along it" with scenarios {
  source = grinder(`"at": [0, 0, 0], "stop": 0.02`)
  with_tool(() => {
    write_case(pinhole(over_the_floor), source, level_ground)
    expect shoot_case().shows_sparks()
  })
}

test "sparks bounce up from a torch that lies on the ground and points into it" with scenarios {
  source = `{"at": [0, 0, 0], "toward": [0, -1, 0], "spread": 0, "speed": 10, "rate": 1000, `
    + `"stop": 0.003, "fall_speed": 1000, "split": 0}`
  with_tool(() => {
    write_case(pinhole(close_up(0.0, 0.1)), source, level_ground)
    expect shoot_case().shows_sparks()
  })
}

test "a path may run along the ground, and point into it" with scenarios {
  source = pinpoint(
    `"path": [{"time": 0, "at": [0, 0, 0]}, {"time": 1, "at": [2, 0, 0]}], "toward": [0, -1, 0]`
  )
  with_tool(() => {
    write_case(pinhole(over_the_floor), source, level_ground)
    expect shoot_case().shows_sparks()
  })
}

test "a source that's a millimeter under the ground is never seen" with scenarios {
  source = grinder(`"at": [0, -0.001, 0], "stop": 0.02`)
  with_tool(() => {
    write_case(pinhole(over_the_floor), source, level_ground)
    expect shoot_case().is_black()
  })
}

// Sources that beat, travel and whirl

test "a hammer is dark for the whole of a rest, and lit as a beat begins" with scenarios {
  source = pinpoint(`"at": [0, 0, 0], "pulse": {"on": 0.02, "off": 0.23}, "start": 0.1`)
  with_tool(() => {
    write_case(pinhole(close_up(0.001, 0.001)), source)
    expect shoot_case("--open 0.37 --shutter 0.23").is_black()
    expect shoot_case("--open 0.6 --shutter 0.001").shows_sparks()
  })
}

test "a stroke keeps the scene's clock, and is seen after it has gone through a ball"
    with scenarios {
  source = pinpoint(
    `"path": [{"time": 1, "at": [0, 0, 0]}, {"time": 2, "at": [2, 0, 0]}, `
      + `{"time": 4, "at": [2, 2, 0]}], "start": 0.5`
  )
  ball = `{"shape": "ball", "at": [1, 0, 0], "radius": 0.3}`
  with_tool(() => {
    write_case(pinhole(close_up(2.001, 1.0)), source, ball)
    expect shoot_case("--open 2.99 --shutter 0.02").shows_sparks()
    expect shoot_case("--shutter 2.8").is_black()
    write_case(pinhole(along_z), source, ball)
    expect shoot_case("--open 1.351 --shutter 0.298").is_black()
  })
}

test "a fast source draws a line within one millisecond" with scenarios {
  source = `{"path": [{"time": 0, "at": [0, 0, 0]}, {"time": 0.001, "at": [0.9, 0, 0]}], `
    + `"carry": 0, "speed": 0, "rate": 50000, "life": 0.001, "split": 0}`
  with_tool(() => {
    write_case(pinhole(close_up(0.25, 0.001)), source)
    expect shoot_case("--shutter 0.001").shows_sparks()
  })
}

test "a wheel throws its sparks along +x after a quarter of a turn" with scenarios {
  source = `{"at": [0, 0, 0], "spin": {"arm": [0, 1, 0], "axis": [0, 0, 1], "turns": 1}, `
    + `"carry": 0, "toward": [0, 1, 0], "spread": 0, "speed": 10, "rate": 1000, `
    + `"start": 0.25, "stop": 0.251, "fall_speed": 1000, "split": 0}`
  with_tool(() => {
    write_case(pinhole(close_up(1.5, 0.0)), source)
    expect shoot_case().shows_sparks()
  })
}

test "whirled wool lets its sparks go along the tangent" with scenarios {
  source = `{"at": [0, 0, 0], "spin": {"arm": [0, 1, 0], "axis": [0, 0, 1], "turns": 2}, `
    + `"speed": 0, "rate": 1000, "stop": 0.001, "fall_speed": 1000, "split": 0}`
  with_tool(() => {
    write_case(pinhole(close_up(2.0, 0.87)), source)
    expect shoot_case().shows_sparks()
  })
}
