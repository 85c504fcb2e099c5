fn member(deeds: [(log.Second, Str)]) -> Member {
  person = Person {
    name: "Al",
    entries: deeds.map(((at, job)) => log.Entry.deed(Deed { at, job })),
  }

  Member.new(person, Period { start: 0, end: 100 })
}

fn standings(everyone: [Size]) -> List<Standing> {
  everyone.map(deeds => standing(deeds, everyone))
}

test "deeds are put in order of time, and ties keep the log's order" {
  al = member([(70, "z"), (10, "b"), (10, "a")])
  expect al.deeds.map(deed => deed.job) == ["b", "a", "z"]
  expect al.lapses == [10, 0, 60, 30]
}

test "someone who did nothing has one lapse, as long as the log" {
  expect member([]).lapses == [100]
}

test "a deed counts from the period's first second to its last" {
  al = member([(-1, "early"), (0, "first"), (99, "last"), (100, "late")])
  expect al.deeds.map(deed => deed.job) == ["first", "last"]
  expect al.lapses == [0, 99, 1]
}

expect standings([3, 9, 1, 4]) == [:keen, :winner, :idlest, :keen]
expect standings([9, 0, 9, 0]) == [:winner, :idlest, :winner, :idlest]
expect standings([2, 2]) == [:winner, :winner]
expect standings([0, 0]) == [:idlest, :idlest]
expect standings([1]) == [:winner]
