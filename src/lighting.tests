import ./shapes { Shape }
import ./solids { Solid }

const lamp = Lamp { at: [0.0, 2.0, 0.0], color: [8.0, 4.0, 0.0], radius: 0.001 }
const down = vec(0.0, -1.0, 0.0)

fn ground() -> List<Shape> { Solid.ground(solids.Ground {}).shapes() }

test "the sky fades from its horizon to its zenith" {
  dusk = Lighting { sky: Sky { horizon: [1.0, 0.0, 0.0], zenith: [0.0, 0.0, 1.0] }, lamps: [] }
  expect dusk.seen(space.zero, vec(1.0, 0.0, 0.0), Obstacles([])).light == vec(1.0, 0.0, 0.0)
  expect (dusk.seen(space.zero, space.up, Obstacles([])).light - vec(0.0, 0.0, 1.0)).length() < 0.01
}

test "with no ground, the sky below the horizon mirrors the sky above" {
  dusk = Sky { horizon: [1.0, 0.0, 0.0], zenith: [0.0, 0.0, 1.0] }
  expect dusk.color(vec(0.8, -0.6, 0.0)) == dusk.color(vec(0.8, 0.6, 0.0))
}

test "a lamp lights the ground, except in a shadow" {
  lit = Lighting { sky: Sky {}, lamps: [lamp] }
  eye = vec(0.0, 0.5, 0.0)
  expect lit.seen(eye, down, Obstacles(ground())).light.x
    .is_near(reflectance * 8.0 / (4.0 * pi), 1e-5)

  ball = Shape.ball(shapes.Ball { center: space.up, radius: 0.2 })
  expect lit.seen(eye, down, Obstacles(ground() + [ball])).light == space.zero
}

test "a lamp that lies on the ground lights what's above it, and not the ground" {
  lit = Lighting { sky: Sky {}, lamps: [Lamp { ..lamp, at: [0.0, 0.0, 0.0] }] }
  expect lit.surface(space.up, down, Obstacles(ground())).x > 0.0
  expect lit.seen(vec(0.5, 1.0, 0.0), down, Obstacles(ground())).light == space.zero
}

test "haze adds up the lamp's light along the line of sight, as far as the first solid" {
  hazy = Lighting { sky: Sky { haze: 0.5 }, lamps: [lamp] }
  x = each(1.0, 3.0)
  stepped =
    List.filled_by(1000, i => 0.005 / (x * x + (3.0 - (F64(i) + 0.5) * 0.005).powi(2))).sum()
  seen = hazy.seen(vec(x, 5.0, 0.0), down, Obstacles(ground())).light
  surface = hazy.surface(vec(x, clearance, 0.0), space.up, Obstacles(ground()))
  expect (seen - surface).x.is_near(stepped * 8.0 * 0.5 / (4.0 * pi), 1e-5)
}

test "haze glows against the open sky too" {
  hazy = Lighting { sky: Sky { haze: 0.5 }, lamps: [Lamp { ..lamp, radius: 4.0 }] }

  // The line passes 3 meters from the lamp, which its radius softens to 5, after 5 meters.
  seen = hazy.seen(vec(3.0, -3.0, 0.0), space.up, Obstacles([])).light
  expect (seen - vec(8.0, 4.0, 0.0) * 0.5 / (4.0 * pi) * (0.75 * pi / 5.0)).length() < 1e-5
}

test "a lamp's light falls off with its slant, its distance and its radius" {
  lit = Lighting { sky: Sky {}, lamps: [Lamp { ..lamp, at: [4.0, 3.0, 0.0], radius: 2.0 }] }
  light = lit.surface(space.zero, space.up, Obstacles([]))
  expect (light - vec(8.0, 4.0, 0.0) * reflectance * 0.6 / (29.0 * pi)).length() < 1e-12
}

test "the sky lights a solid's top fully, its side by half, and not its underside" {
  dusk = Lighting { sky: Sky { zenith: [1.0, 1.0, 1.0] }, lamps: [] }
  (normal, share) = each((space.up, 1.0), (vec(1.0, 0.0, 0.0), 0.5), (down, 0.0))
  expect dusk.surface(space.zero, normal, Obstacles([])).x == reflectance * share
}

test "the zenith lights the ground under a roof, and the horizon lights no solid" {
  dusk = Lighting { sky: Sky { horizon: [1.0, 0.0, 0.0], zenith: [0.0, 0.0, 1.0] }, lamps: [] }
  roof = solids.Bar { from: [-9.0, 2.0, 0.0], to: [9.0, 2.0, 0.0], width: 18.0, depth: 0.1 }
  under = dusk.seen(space.up, down, Obstacles(ground() + Solid.beam(roof).shapes()))
  expect under.light == vec(0.0, 0.0, reflectance)
}

test "the sky and each lamp add their own light" {
  sky = Sky { zenith: [0.0, 0.1, 0.2], haze: 0.1 }
  dark = Sky { haze: 0.1 }
  other = Lamp { at: [2.0, 1.0, 1.0], color: [0.0, 1.0, 5.0] }
  direction = each(down, space.up)
  lights = [
    Lighting { sky, lamps: [lamp, other] },
    Lighting { sky, lamps: [] },
    Lighting { sky: dark, lamps: [lamp] },
    Lighting { sky: dark, lamps: [other] },
  ].map(lit => lit.seen(space.up, direction, Obstacles(ground())).light)
  expect (lights[0] - lights[1] - lights[2] - lights[3]).length() < 1e-12
}

test "it's dark inside a solid" {
  hazy = Lighting { sky: Sky { zenith: [1.0, 1.0, 1.0], haze: 0.5 }, lamps: [lamp] }
  expect hazy.seen(down, space.up, Obstacles(ground())).light == space.zero
}

test "a line of sight ends in the sky unless it meets a solid" {
  dark = Lighting { sky: Sky {}, lamps: [] }
  expect dark.seen(space.up, space.up, Obstacles(ground())).is_sky
  expect not dark.seen(each(space.up, down), down, Obstacles(ground())).is_sky
}
