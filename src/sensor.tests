fn lit(hits: [Hit]) -> Sensor {
  var sensor = Sensor(2, 1)
  sensor.collect(hits)
  sensor
}

test "hits add up in their own pixel and channel" {
  sensor = lit([
    Hit { pixel: 1, counts: Counts { red: 5, green: 1 } },
    Hit { pixel: 1, counts: Counts { red: 2, blue: 3 } },
  ])
  expect sensor.pixels == [Counts {}, Counts { red: 7, green: 1, blue: 3 }]
  expect Channel.all.map(channel => sensor.pixels[1].of(channel)) == [7, 1, 3]
}

test "adding two sensors is the same as collecting all of their hits" (
  first: List<(Bool, u32)>,
  second: List<(Bool, u32)>,
) {
  early = first.map(((side, n)) => Hit { pixel: Int(side), counts: Counts { red: n, blue: 1 } })
  late = second.map(((side, n)) => Hit { pixel: Int(side), counts: Counts { red: 1, green: n } })
  var sum = lit(early)
  sum.add(lit(late))
  expect sum == lit(early + late)
}

test "a count that's too large is refused and not capped" {
  full = Hit { pixel: 0, counts: Counts { green: 1 << 60 } }
  one = Hit { pixel: 0, counts: Counts { green: 1 } }
  expect lit([full]).pixels[0].of(:green) == 1 << 60
  expect lit([full, one]) fails Overflow {}

  expect Sensor.steady(1, 1, [full.counts], Shutter(0, 1000)) fails Overflow {}

  var sum = lit([full])
  expect sum.add(lit([one])) fails Overflow {}
}

test "light is rounded up or down by its dither, and refused if no count can hold it" {
  expect Counts.rounded(space.vec(0.49, 0.51, 7.0), 0.5) == Counts { red: 0, green: 1, blue: 7 }
  expect Counts.rounded(space.vec(0.0, 0.1, 7.0), 0.99) == Counts { red: 0, green: 1, blue: 7 }
  expect Counts.rounded(space.vec(0.0, 0.0, 2e18), 0.5) fails Overflow {}
}
