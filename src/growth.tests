const day = 86_400

// Returns each member's number of full-grown pieces. The last member is the idlest.
fn pieces(members: [List<Lapse>]) -> List<i128> {
  everyone = members.map(lapses => idleness(lapses))
  scale = choose_scale(members[0].sum(), everyone, everyone.last_items(1))
  members.map(lapses => lapses.sum(lapse => grow(lapse, scale).pieces))
}

expect grow(0, 7) == Foliage { pieces: 0, bud: 0 }
expect grow(1, 1000) == Foliage { pieces: 0, bud: 170 }
expect grow(10, 1000) == Foliage { pieces: 17, bud: 0 }

test "doing nothing grows one shrub, in a day or in 10,000 years" {
  expect pieces([[each(day, 315_569_520_000)]]) == [170]
}

test "a few chores don't save the idlest from being a shrub" {
  expect pieces([List.filled(20, day), [10 * day, 10 * day]]) == [0, 170]
}

test "a last-minute rush grows two shrubs at most" {
  expect pieces([[20 * day, 0, 0, 0, 0, 0], List.filled(4, 5 * day)]) == [340, 84]
}

test "a household that's always busy has a shrub too, though some of it is buds" {
  expect pieces([List.filled(60, day / 2), List.filled(30, day)]) == [60, 150]
}

expect choose_scale(10, [20, each(50, 100)], []) == 100
expect choose_scale(10, [20, 49], []) == 98
expect choose_scale(10, [20, 0], [0]) == 10
expect not gives_cover(choose_scale(10, [0, 0], [0]), [0])
expect gives_cover(100, [50, 200]) and not gives_cover(100, [49, 200])
