fn tallies(weighted: (Int, Int), plain: (Int, Int)) -> Tallies {
  Tallies {
    weighted: Tally { yes: weighted.0, no: weighted.1 },
    plain: Tally { yes: plain.0, no: plain.1 },
  }
}

fn placings(field: [Tallies], places: Places) -> List<Placing> {
  field.map(it => place(it, field, places))
}

fn picks(field: [Tallies], places: Places) -> List<Pick> {
  placings(field, places).map(it => it.pick)
}

test "weight decides the rank, and a spare place isn't given to a no" {
  field = [
    tallies((10, 3), (2, 1)),
    tallies((6, 0), (2, 0)),
    tallies((7, 6), (1, 2)),
    tallies((6, 7), (2, 1)),
    tallies((0, 13), (0, 3)),
  ]
  expect placings(field, 2).map(it => it.rank) == [1, 2, 3, 4, 5]
  expect placings(field, 2).map(it => it.plain_rank) == [2, 1, 4, 2, 5]
  expect picks(field, 2) == [:picked, :picked, :not_picked, :not_picked, :not_picked]
  expect picks(field, 4) == [:picked, :picked, :picked, :not_picked, :not_picked]
}

test "equals share a rank, and are tied if there's room for only some of them" {
  field = [
    tallies((15, 0), (3, 0)),
    tallies((5, 0), (1, 0)),
    tallies((10, 5), (2, 1)),
    tallies((5, 5), (1, 1)),
  ]
  expect placings(field, 2).map(it => it.rank) == [1, 2, 2, 4]
  expect picks(field, 1) == [:picked, :not_picked, :not_picked, :not_picked]
  expect picks(field, 2) == [:picked, :tied, :tied, :not_picked]
  expect picks(field, each(3, 4)) == [:picked, :picked, :picked, :not_picked]
}

test "the plain count decides between equal weighted margins" {
  field = [tallies((7, 3), (1, 1)), tallies((11, 7), (3, 1))]
  expect placings(field, 1).map(it => (it.rank, it.pick)) == [(2, :not_picked), (1, :picked)]
}

test "samples that the team didn't say yes to are never tied for a place" {
  level = each(tallies((5, 5), (2, 1)), tallies((0, 5), (0, 1)))
  expect picks([level, level], 1) == [:not_picked, :not_picked]
}
