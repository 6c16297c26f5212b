// Places 1 to 3 cost one point, 4 to 6 cost two, and 7 and 8 cost five.
pub fn small_pool() -> Pricing {
  Pricing { daily_limit: 8, steps: [Step { after: 3, points: 2 }, Step { after: 6, points: 5 }] }
}

test "each place costs the points of its step" {
  expect small_pool().party_prices(0, 8) == [1, 1, 1, 2, 2, 2, 5, 5]
}

test "a party that straddles steps is counted guest by guest" {
  expect small_pool().party_cost(0, 3) == 3
  expect small_pool().party_cost(2, 2) == 1 + 2
  expect small_pool().party_cost(2, 5) == 1 + 2 + 2 + 2 + 5
  expect small_pool().party_cost(4, 0) == 0
}

test "with no steps, every guest costs one point" {
  expect Pricing { daily_limit: 1_000, steps: [] }.party_cost(0, 1_000) == 1_000
}

test "a day that's at or over its limit has no places left" {
  expect small_pool().places_left(7) == 1
  expect small_pool().places_left(each(8, 9)) == 0
}

test "steps that tie or are out of order aren't rising" {
  first = Step { after: 3, points: 3 }
  expect is_rising([first, Step { after: 4, points: 4 }])
  expect not is_rising([first, Step { after: each(2, 3), points: 4 }])
  expect not is_rising([first, Step { after: 4, points: each(2, 3) }])
}
