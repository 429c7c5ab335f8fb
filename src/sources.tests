import ./space { vec }

const torch = Source { at: [1.0, 2.0, 3.0], rate: 3000.0 }

test "a source emits from its start until its stop" {
  timed = Source { ..torch, start: 1, stop: 2 }
  expect [999, 1000, 1999, 2000].map(tick => born_at([timed], 1, tick).size) == [0, 3, 3, 0]
}

test "a slow source emits at its rate on average" {
  slow = Source { ..torch, rate: 100.0 }
  expect 900 < List.filled_by(10_000, tick => born_at([slow], 1, tick).size).sum() < 1100
}

test "sparks start as their source says" (seed: u32, tick: Tick) {
  jet = Source { ..torch, radius: 0.5, toward: [2.0, 0.0, 0.0], spread: 10.0, speed: 5.0, life: 3 }
  for spark in born_at([jet], seed, tick) {
    expect spark.now == tick and tick < spark.dies <= tick + 3000
    expect (spark.position - vec(1.0, 2.0, 3.0)).length() <= 0.5 + head_start
    expect 2.0 <= spark.velocity.length() <= 5.0
    expect spark.velocity.x / spark.velocity.length() >= (10.0).to_radians().cos()
  }
}

test "another source has other sparks, and leaves the first one's alone" (seed: u32, tick: Tick) {
  both = born_at([torch, torch], seed, tick)
  expect both[..3] == born_at([torch], seed, tick) and both[..3] != both[3..]
}

test "a source that makes no sense is refused" {
  rest = each(`"toward": [0, 0, 0]`, `"start": 2, "stop": 1`, `"life": 0`, `"start": 0.0005`)
  expect json.decode_strict<Source>(`{"at": [0, 0, 0], ` + rest + `}`) fails json.Error { .. }
}
