const fire = Column { at: [0.0, 0.0, 0.0], radius: 0.5, height: 4.0, lift: 3.0, twist: 1.0 }

test "a wind with no swirl is the same everywhere" (at: Point, seconds: u16) {
  air = Air(Wind { velocity: [2.0, 0.0, -1.0] }, [], 1)
  expect air.velocity(vec_of(at), F64(seconds)) == vec(2.0, 0.0, -1.0)
}

test "a column lifts and turns the air near its axis, and no air far from it" {
  air = Air(Wind {}, [fire], 1)
  expect air.velocity(space.zero, 0.0) == vec(0.0, 3.0, 0.0)
  expect 0.0 < air.velocity(vec(0.0, 4.0, 0.0), 0.0).y < 1.5
  expect air.velocity(vec(0.354, 0.0, 0.0), 0.0).z.abs().is_near(1.0, 0.01)

  far = each(vec(5.0, 1.0, 0.0), vec(0.0, 20.0, 0.0), vec(0.0, -3.0, 0.0))
  expect air.velocity(far, 0.0).length() < 1e-6
}

test "a column twists clockwise from above, or the other way if its twist is negative" {
  twist = each(1.0, -1.0)
  air = Air(Wind {}, [Column { ..fire, twist }], 1)
  expect air.velocity(vec(0.354, 0.0, 0.0), 0.0).z.is_near(-twist, 0.01)
  expect air.velocity(vec(0.0, 0.0, 0.354), 0.0).x.is_near(twist, 0.01)
}

test "a column leans downwind" {
  air = Air(Wind { velocity: [1.0, 0.0, 0.0] }, [fire], 1)
  expect air.velocity(vec(0.5, 2.0, 0.0), 0.0).y > 2.0 * air.velocity(vec(-0.5, 2.0, 0.0), 0.0).y
}

test "a column stands at its foot, and leans, widens and fades as it rises" {
  wind = vec(1.0, 0.0, -2.0)
  air = Air(Wind { velocity: [1.0, 0.0, -2.0] }, [Column { ..fire, at: [5.0, 6.0, 7.0] }], 1)
  expect air.velocity(vec(5.0, 6.0, 7.0), 0.0) == wind + space.up * 3.0

  // At its height it has leaned by a second of wind, and its radius has grown from 0.5 to 0.98.
  top = vec(5.0, 10.0, 7.0) + wind
  expect (air.velocity(top, 0.0) - wind - space.up * 3.0 * (-1.0).exp()).length() < 1e-12
  side = each(vec(0.98, 0.0, 0.0), vec(0.0, 0.0, -0.98))
  expect air.velocity(top + side, 0.0).y.is_near(3.0 * (-2.0).exp(), 1e-12)
}

test "the wind carries the eddies along" (seed: u32) {
  (wind, at) = (vec(1.0, 2.0, 3.0), vec(0.3, -0.7, 0.2))
  calm = Air(Wind { swirl: 1.0 }, [], seed).velocity(at, 2.0)
  windy =
    Air(Wind { velocity: [1.0, 2.0, 3.0], swirl: 1.0 }, [], seed).velocity(at + wind * 2.0, 2.0)
  expect (windy - wind - calm).length() < 1e-9
}

test "larger eddies are the same ones, further apart and slower to change" (seed: u32) {
  at = vec(0.3, -0.7, 0.2)
  small = Air(Wind { swirl: 1.0 }, [], seed)
  large = Air(Wind { swirl: 1.0, eddy_size: 3.0 }, [], seed)
  expect (large.velocity(at * 3.0, 6.0) - small.velocity(at, 2.0)).length() < 1e-9
  expect small.velocity(at, 2.0) != small.velocity(at, 3.0)

  sizes = large.waves.map(wave => tau / wave.direction.length())
  expect sizes[0].is_near(6.0, 1e-9) and sizes[wave_count - 1].is_near(1.5, 1e-9)
  expect large.waves[0].push.length() > large.waves[wave_count - 1].push.length()
}

test "an eddy changes by about two radians while its swirl crosses it" {
  winds = List.filled_by(200, seed => Air(Wind { swirl: 3.0, eddy_size: 5.0 }, [], seed))
  for index in 0..wave_count {
    waves = winds.map(air => air.waves[index])
    squares = waves.sum(wave => (wave.frequency * tau / wave.direction.length() / 3.0).powi(2))
    expect 1.6 < (squares / 200.0).sqrt() < 2.4
  }
}

test "eddies are about as fast as the swirl, and air doesn't pile up in them" (seed: u32) {
  air = Air(Wind { swirl: 2.0 }, [], seed)
  var rng = random.new(seed), squares = 0.0
  for _ in 0..200 {
    at = space.random_direction(edit rng) * 50.0
    squares += air.velocity(at, 1.0).length_squared()
    outflow = [vec(1e-5, 0.0, 0.0), vec(0.0, 1e-5, 0.0), vec(0.0, 0.0, 1e-5)].sum(
      step => (air.velocity(at + step, 1.0) - air.velocity(at - step, 1.0)).dot(step) / 2e-10
    )
    expect outflow.abs() < 1e-5
  }

  expect 1.5 < (squares / 200.0).sqrt() < 2.5
}
