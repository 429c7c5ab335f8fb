import ./shapes { Segment }

fn holds(solid: Str, x: F64, y: F64, z: F64) -> Bool {
  point = Segment { from: vec(x, y, z), to: vec(x, y, z) }
  json.decode_strict<Solid>(solid).shapes().any(shape => shape.contact(point) is not none)
}

test "the ground is everything below its level" {
  ground = `{"shape": "ground", "level": 2}`
  expect holds(ground, 9000.0, 1.999, -9000.0) and holds(ground, 0.0, -9000.0, 0.0)
  expect not holds(ground, 0.0, 2.001, 0.0)
}

test "a pole tapers only if it has a tip radius" {
  pole = `{"shape": "pole", "from": [0, 0, 0], "to": [4, 0, 0], "radius": 1}`
  expect holds(pole, 3.9, 0.9, 0.0) and not holds(pole, 4.1, 0.0, 0.0)

  spike = pole.replace("}", `, "tip_radius": 0}`)
  expect holds(spike, 2.0, 0.49, 0.0) and not holds(spike, 2.0, 0.51, 0.0)
}

test "a girder is a beam with its sides hollowed" {
  beam = `{"shape": "beam", "from": [0, 0, 0], "to": [4, 0, 0], "width": 1, "depth": 2}`
  expect holds(beam, 2.0, 0.0, 0.4) and not holds(beam, 2.0, 0.0, 0.6)

  girder = beam.replace("beam", "girder")
  expect holds(girder, 2.0, 0.0, 0.0) and holds(girder, 2.0, each(-0.99, 0.99), 0.4)
  expect not holds(girder, 2.0, 0.0, 0.4) and not holds(girder, 2.0, 1.01, 0.0)
}

test "a fir is as tall and as wide as it says, over a bare trunk" {
  fir = `{"shape": "fir", "at": [0, 0, 0], "height": 10, "radius": 2}`
  expect holds(fir, 0.0, 9.99, 0.0) and not holds(fir, 0.0, 10.01, 0.0)
  expect holds(fir, 1.95, 1.51, 0.0) and not holds(fir, 2.05, 1.51, 0.0)
  expect holds(fir, 0.0, 1.0, 0.0) and not holds(fir, 1.0, 1.0, 0.0)
}

test "a fir narrows toward its top" {
  fir = `{"shape": "fir", "at": [0, 0, 0], "height": 10, "radius": 2}`
  for tenths in 15..100 {
    y = F64(tenths) / 10.0
    expect holds(fir, 0.0, y, 0.0) and not holds(fir, 2.4 - 0.22 * y, y, 0.0)
  }
}

test "a girder's plates are an eighth as thick as its shorter side" {
  girder = `{"shape": "girder", "from": [0, 0, 0], "to": [4, 0, 0], "width": 0.8, "depth": 2}`
  expect holds(girder, 2.0, 0.0, 0.049) and not holds(girder, 2.0, 0.0, 0.051)
  expect holds(girder, 2.0, 0.901, 0.3) and not holds(girder, 2.0, 0.899, 0.3)
}

test "a solid with no length or size is refused" {
  solid = each(
    `{"shape": "pole", "from": [1, 1, 1], "to": [1, 1, 1], "radius": 1}`,
    `{"shape": "beam", "from": [1, 1, 1], "to": [1, 1, 1], "width": 1, "depth": 1}`,
    `{"shape": "ball", "at": [1, 1, 1], "radius": 0}`,
    `{"shape": "ball", "at": [1, "NaN", 1], "radius": 1}`,
  )
  expect json.decode_strict<Solid>(solid) fails json.Error { .. }
}
