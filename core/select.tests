import ./layout { Point }

type Few = Int where 0 <= it <= 3

test "the selected rank is the one that a sort puts there" (parts: List<(Few, Few, Few)>) {
  all = parts.map(((need, double_area, x)) => Rank {
    need: F64(need),
    double_area,
    middle: Point { x, y: 0 },
  })

  in_order = all.sorted_by(rank => (-rank.need, -rank.double_area, rank.middle.x))
  for at in 0..all.size {
    for rounds in [0, 1, 64] {
      var ranks = copy all
      select(edit ranks, at, rounds)
      expect ranks[at] == in_order[at]
    }
  }
}

test "a long list is selected from by a sample, whatever order it's in" {
  stride = each(1, 1999, 777)
  var ranks = List.filled_by(2000, i => Rank {
    need: 1.0,
    double_area: 2,
    middle: Point { x: i * stride % 2000, y: 0 },
  })

  at = each(0, 1, 500, 1000, 1990, 1999)
  select(edit ranks, at)
  expect ranks[at].middle.x == at and ranks[..at].all(rank => rank.middle.x < at)
}
