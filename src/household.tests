import ./log { Entry }

fn member(deeds: [(log.Second, Str)]) -> Member {
  person = Person { name: "Al", entries: deeds.map(((at, job)) => Entry.deed(Deed { at, job })) }

  Member.new(person, Period { start: 0, end: 100 })
}

// Returns the standings of those with these numbers of deeds, and then of the excused.
fn standings(at_home: [Size], excused: [Size] = []) -> List<Standing> {
  everyone = at_home.map(deeds => Effort { deeds, is_excused: false })
    + excused.map(deeds => Effort { deeds, is_excused: true })
  everyone.map(effort => standing(effort, everyone))
}

test "deeds are put in order of time, and ties keep the log's order" {
  al = member([(70, "z"), (10, "b"), (10, "a")])
  expect al.deeds.map(deed => deed.job) == ["b", "a", "z"]
  expect al.lapses == [10, 0, 60, 30]
}

test "someone who did nothing has one lapse, as long as the log" {
  expect member([]).lapses == [100]
}

test "a deed counts from the period's first second to its last" {
  al = member([(-1, "early"), (0, "first"), (99, "last"), (100, "late")])
  expect al.deeds.map(deed => deed.job) == ["first", "last"]
  expect al.lapses == [0, 99, 1]
}

fn did(at: log.Second) -> Entry { :deed(Deed { at, job: "bins" }) }

// Returns the lapses and the time away, in a period of 100 seconds.
fn times(entries: List<Entry>) -> (List<Lapse>, Int) {
  al = Member.new(Person { name: "Al", entries }, Period { start: 0, end: 100 })
  (al.lapses, al.seconds_away)
}

test "a trip in the middle of a lapse leaves one shorter lapse" {
  expect times([did(10), :away(20), :back(50), did(70)]) == ([10, 30, 30], 30)
}

test "a trip ends at a chore, or else never" {
  expect times([:away(20), did(70)]) == ([20, 30], 50)
  expect times([:away(20)]) == ([20], 80)
}

test "a newcomer was away until they came, even if that's after the period" {
  expect times([:back(40)]) == ([60], 40)
  expect times([:back(500)]) == ([0], 100)
  expect times([did(-5), :back(40)]) == ([100], 0)
}

test "a second away or a second back changes no lapse" {
  expect times([:away(10), :away(20), :back(30), :back(40)]) == ([80], 20)
}

test "a move and a chore at the same second go in the log's order" {
  expect times([did(10), :away(10)]) == ([10, 0], 90)
  expect times([:away(10), did(10)]) == ([10, 90], 0)
  expect times([:back(10), did(10)]) == ([0, 90], 10)
  expect times([did(10), :back(10)]) == ([10, 90], 0)
}

// A slow model of who's away, for one second, that shares no code with `Member.new`. A trip lasts
// from an `away` until the next `back` or chore, and someone whose first entry is a `back` was away
// until then. `entries` are in the log's order.
fn was_away(entries: [Entry], second: Int) -> Bool {
  order = List.filled_by(entries.size, line => (entries[line].at(), line)).sorted()
  history = order.map(((_, line)) => entries[line])
  if history.first() is some(:back(arrival)) and second < arrival { return true }
  for index, entry in history {
    :away(departure) = entry else continue
    ending = history[index..].first_where(later => later is :back(_) | :deed(_))
    if departure <= second and (ending.map(later => second < later.at()) else true) { return true }
  }

  false
}

type Tick = Int where -2 <= it <= 12
type Word = chore | away | back

fn entries_of(lines: [(Tick, Word)]) -> List<Entry> {
  List.filled_by(lines.size, line => match lines[line] {
    (at, :chore) => Entry.deed(Deed { at, job: "job {line}" })
    (at, :away) => Entry.away(at)
    (at, :back) => Entry.back(at)
  })
}

test "a record agrees with a count of each second" (lines: List<(Tick, Word)>) {
  entries = entries_of(lines)
  var deeds = List<Deed>(), lapses: List<Lapse> = [0], seconds_away = 0
  for second in 0..10 {
    for entry in entries {
      if entry is :deed(deed) and deed.at == second {
        deeds.push(deed)
        lapses.push(0)
      }
    }

    if was_away(entries, second) { seconds_away += 1 } else { lapses[deeds.size] += 1 }
  }

  al = Member.new(Person { name: "Al", entries }, Period { start: 0, end: 10 })
  expect (al.deeds, al.lapses, al.seconds_away) == (deeds, lapses, seconds_away)
}

test "one chore or one second at home is enough to take part" {
  people: List<Person> = [
    Person { name: "Gone", entries: [did(-5), :away(0), did(100)] },
    Person { name: "Visitor", entries: [:away(-5), did(50), :away(50)] },
    Person { name: "Late", entries: [:back(99)] },
    Person { name: "Blinked", entries: [:back(50), :away(50)] },
  ]
  logged = Log { people, period: Period { start: -100, end: 200 } }
  family = Household.new(logged, Period { start: 0, end: 100 })
  expect family.members.map(member => member.name) == ["Visitor", "Late"]
  expect family.absent == ["Gone", "Blinked"]
}

expect standings([3, 9, 1, 4]) == [:ordinary, :winner, :idlest, :ordinary]
expect standings([9, 0, 9, 0]) == [:winner, :idlest, :winner, :idlest]
expect standings([2, 2]) == [:winner, :winner]
expect standings([0, 0]) == [:idlest, :idlest]
expect standings([1]) == [:winner]
expect standings([9, 4, 4], excused: [0, 4]) == [:winner, :idlest, :idlest, :ordinary, :ordinary]
expect standings([2], excused: [3]) == [:idlest, :winner]
expect standings([2, 2], excused: [1]) == [:winner, :winner, :ordinary]
expect standings([0], excused: [0]) == [:idlest, :ordinary]
expect standings([], excused: [0, 0]) == [:ordinary, :ordinary]

test "it takes more than half of the period's seconds to be excused" {
  (end, back, is_excused) =
    each((100, 50, false), (100, 51, true), (101, 50, false), (101, 51, true))
  period = Period { start: 0, end }
  al = Member.new(Person { name: "Al", entries: [:away(-30), :back(back)] }, period)
  expect al.effort(period).is_excused == is_excused
}
