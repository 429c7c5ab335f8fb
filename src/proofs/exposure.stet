// The lemmas behind the claims about exposures.
part of exposure

// One worker's light, from the births before `until`.
spec fn share_light(
  world: World,
  opens: Int,
  closes: Int,
  worker: Int,
  until: Int,
  cell: Cell,
) -> Int {
  range_list(0, until).sum(birth => {
    if birth % workers == worker { birth_light(world, opens, closes, birth, cell) } else { 0 }
  })
}

// The light of the first `count` workers.
spec fn first_shares(world: World, opens: Int, closes: Int, count: Int, cell: Cell) -> Int {
  range_list(0, end_of_time).sum(birth => {
    if birth % workers < count { birth_light(world, opens, closes, birth, cell) } else { 0 }
  })
}

proof fn birth_is_dark(world: World, opens: Int, closes: Int, birth: Int, cell: Cell) {
  require birth >= closes

  claim birth_light(world, opens, closes, birth, cell) == 0
}

proof fn late_births_are_dark(
  world: World,
  opens: Int,
  closes: Int,
  worker: Int,
  until: Int,
  cell: Cell,
) {
  require 0 <= closes <= until
  decreases until

  claim share_light(world, opens, closes, worker, until, cell)
    == share_light(world, opens, closes, worker, closes, cell)

  if until > closes {
    birth_is_dark(world, opens, closes, until - 1, cell)
    late_births_are_dark(world, opens, closes, worker, until - 1, cell)
  }
}

proof fn birth_adds_up(world: World, opens: Int, middle: Int, closes: Int, birth: Int, cell: Cell) {
  require opens <= middle <= closes

  claim birth_light(world, opens, middle, birth, cell)
      + birth_light(world, middle, closes, birth, cell)
    == birth_light(world, opens, closes, birth, cell)
}

proof fn trails_add_up(world: World, opens: Int, middle: Int, closes: Int, cell: Cell) {
  require opens <= middle <= closes

  claim trails_light(world, opens, middle, cell) + trails_light(world, middle, closes, cell)
    == trails_light(world, opens, closes, cell)

  prove every birth in 0..end_of_time {
    birth_light(world, opens, middle, birth, cell) + birth_light(world, middle, closes, birth, cell)
      == birth_light(world, opens, closes, birth, cell)
  } by {
    birth_adds_up(world, opens, middle, closes, birth, cell)
  }
}
