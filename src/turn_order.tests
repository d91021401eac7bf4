test "quotients that a float couldn't tell apart aren't a tie" {
  higher = Standing { party: 1, seats: 1_000_000, posts: 1 << 55 }
  lower = Standing { party: 0, seats: 1_000_000, posts: (1 << 55) + 1 }
  expect higher.goes_before(lower, each(TieRule.all)) and not higher.is_tied_with(lower)
}

test "7/2 beats 3/1, though both round down to 3" {
  higher = Standing { party: 1, seats: 7, posts: 1 }
  expect higher.goes_before(Standing { party: 0, seats: 3, posts: 0 }, each(TieRule.all))
}

test "each rule settles the tie between 6/2 and 3/1 in its own way" {
  large = Standing { party: 1, seats: 6, posts: 1 }
  small = Standing { party: each(0, 2), seats: 3, posts: 0 }
  expect large.is_tied_with(small)
  expect large.goes_before(small, :more_seats)
  expect small.goes_before(large, :fewer_seats)
  expect small.goes_before(large, :listed_order) == (small.party == 0)
}

test "of two equal parties, the one listed first goes first" {
  first = Standing { party: 0, seats: 5, posts: 2 }
  expect first.goes_before(Standing { ..first, party: 1 }, each(TieRule.all))
}
