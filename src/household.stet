// Works out each person's record, and where they rank.
import ./log { Deed, Entry, Log, Period, Person, seconds_per_day }
import ./whereabouts { is_away_after, stays_put, time_at_home }

// The time at home between two deeds, in seconds. No log covers more than 10,000 years.
pub type Lapse = Int where 0 <= it <= 315_569_520_000

// There's one lapse for each joint: before the first deed, between each two, and after the last.
pub type Member {
  pub readonly name: Text,
  pub readonly deeds: List<Deed>,
  pub readonly lapses: List<Lapse>,
  pub readonly seconds_away: Int,
}
  claim @lapses.size == @deeds.size + 1

// Ties keep the log's order.
fn history_of(person: Person) -> List<Entry> {
  claim is_permutation(result, person.entries) and whereabouts.is_in_order(result)

  person.entries.sorted_by(entry => entry.at())
}

proof fn order_loses_no_deed(these: [Entry], those: [Entry], period: Period) {
  require is_permutation(these, those)

  claim is_permutation(
    these.filter_map(entry => entry.deed_in(period)),
    those.filter_map(entry => entry.deed_in(period)),
  )

  prove every deed: Deed {
    these.filter_map(entry => entry.deed_in(period)).count_of(deed)
      == those.filter_map(entry => entry.deed_in(period)).count_of(deed)
  } by {
    // Each side has as many copies of a deed as its entries do.
    log.copies_of_a_deed(these, period, deed)
    log.copies_of_a_deed(those, period, deed)
  }
}

pub fn Member.new(person: Person, period: Period) -> Member {
  claim result.name == person.name

  // No deed in the period is lost or made up, and the oldest comes first.
  claim is_permutation(result.deeds, person.deeds_in(period))
  claim every i in 1..result.deeds.size { result.deeds[i - 1].at <= result.deeds[i].at }

  // The lapses are the time at home before, between and after the deeds.
  claim every i, deed in result.deeds {
    result.lapses[..i + 1].sum() == time_at_home(history_of(person), period.start, deed.at)
  }

  claim result.lapses.sum() == time_at_home(history_of(person), period.start, period.end)

  // Every second of the period is either in a lapse or spent away.
  claim result.lapses.sum() + result.seconds_away == period.end - period.start

  history = history_of(person)
  var deeds = List<Deed>(), lapses = List<Lapse>(), lapse = 0, seconds_away = 0
  var previous = period.start, is_away = history.first() is some(:back(_))
  spec var done = 0
  for index, entry in history {
    invariant done == index and is_away == is_away_after(history, index)
    invariant period.start <= previous < period.end
    invariant index == 0 or history[index - 1].at() <= previous
    invariant previous == period.start or (index > 0 and history[index - 1].at() == previous)
    invariant lapses.size == deeds.size
    invariant lapses.sum() + lapse == time_at_home(history, period.start, previous)
    invariant lapses.sum() + lapse + seconds_away == previous - period.start
    invariant every i, deed in deeds {
      lapses[..i + 1].sum() == time_at_home(history, period.start, deed.at)
    }

    invariant every deed in deeds { deed.at <= previous }
    invariant every i in 1..deeds.size { deeds[i - 1].at <= deeds[i].at }
    invariant deeds == history[..index].filter_map(earlier => earlier.deed_in(period))

    if entry.at() >= period.end { break }

    // An earlier entry only says where they are when the period starts.
    if entry.at() >= period.start {
      proof stays_put(history, index, period.start, previous, entry.at())
      if is_away { seconds_away += entry.at() - previous } else { lapse += entry.at() - previous }
      previous = entry.at()
      if entry is :deed(deed) {
        deeds.push(deed)
        lapses.push(replace(edit lapse, 0))
      }
    }

    is_away = entry is :away(_)
    spec done += 1
  }

  prove deeds == history.filter_map(entry => entry.deed_in(period)) by {
    prove history == history[..done] + history[done..]
    prove history[done..].filter_map(entry => entry.deed_in(period)).size == 0
  }

  proof order_loses_no_deed(history, person.entries, period)
  proof stays_put(history, done, period.start, previous, period.end)
  if is_away { seconds_away += period.end - previous } else { lapse += period.end - previous }
  lapses.push(lapse)
  Member { name: person.name, deeds, lapses, seconds_away }
}

pub fn Member.days_away(self) -> Int { @seconds_away / seconds_per_day }

fn Member.is_absent(self, period: Period) -> Bool {
  @deeds.is_empty() and @seconds_away == period.end - period.start
}

// One deed or one second at home earns an insect, and nothing else does.
pub proof fn only_the_absent_go_undrawn(person: Person, period: Period) {
  claim Member.new(person, period).is_absent(period)
    == (person.deeds_in(period).size == 0
      and time_at_home(history_of(person), period.start, period.end) == 0)
}

// The members get an insect, and the absent are only named. Both are in the log's order.
pub data Household { members: List<Member>, absent: List<Text>, period: Period }

fn records(log: Log, period: Period) -> List<Member> {
  claim result.size == log.people.size
  claim every i, person in log.people { result[i] == Member.new(person, period) }

  log.people.map(person => Member.new(person, period))
}

pub fn Household.new(log: Log, period: Period) -> Household {
  claim result.period == period
  claim result.members == records(log, period).filter(record => not record.is_absent(period))
  claim result.absent
    == records(log, period).filter(record => record.is_absent(period)).map(record => record.name)

  // Nobody is left out, or is there twice.
  claim result.members.size + result.absent.size == log.people.size

  everyone = records(log, period)
  proof permutation_partition(
    everyone,
    record => not record.is_absent(period),
    record => record.is_absent(period),
  )
  Household {
    members: everyone.filter(record => not record.is_absent(period)),
    absent: everyone.filter(record => record.is_absent(period)).map(record => record.name),
    period,
  }
}

// Anyone who's neither a winner nor the idlest is ordinary, even if they're excused and did
// nothing.
pub type Standing = winner | ordinary | idlest

// All that a member is judged by.
pub data Effort { deeds: Size, is_excused: Bool }

pub fn Member.effort(self, period: Period) -> Effort {
  Effort { deeds: @deeds.size, is_excused: 2 * @seconds_away > period.end - period.start }
}

// `mine` is one member's effort, and `everyone` has each member's.
pub fn standing(mine: Effort, everyone: [Effort]) -> Standing {
  require everyone.has(mine)

  claim (result == :winner)
    == (mine.deeds > 0 and every other in everyone { other.deeds <= mine.deeds })
  claim (result == :idlest)
    == (result != :winner
      and not mine.is_excused
      and every other in everyone { other.is_excused or other.deeds >= mine.deeds })

  if mine.deeds > 0 and everyone.all(other => other.deeds <= mine.deeds) {
    :winner
  } else if mine.is_excused {
    :ordinary
  } else if everyone.all(other => other.is_excused or other.deeds >= mine.deeds) {
    :idlest
  } else {
    :ordinary
  }
}

// Nobody is passed over for the prize in favor of someone who did no more than they. Nor are they
// shamed in that one's place, unless that one is excused.
pub proof fn standings_are_fair(mine: Effort, yours: Effort, everyone: [Effort]) {
  require everyone.has(mine), everyone.has(yours), mine.deeds >= yours.deeds

  claim if standing(yours, everyone) == :winner { standing(mine, everyone) == :winner }
  claim if standing(mine, everyone) == :idlest and not yours.is_excused {
    standing(yours, everyone) == :idlest
  }
}

// The excused are just those who were home for less than half of the seconds, and they're never the
// idlest.
pub proof fn a_holiday_is_not_idleness(person: Person, period: Period, everyone: [Effort]) {
  require everyone.has(Member.new(person, period).effort(period))

  claim Member.new(person, period).effort(period).is_excused
    == (2 * time_at_home(history_of(person), period.start, period.end) < period.end - period.start)
  claim if standing(Member.new(person, period).effort(period), everyone) == :idlest {
    2 * time_at_home(history_of(person), period.start, period.end) >= period.end - period.start
  }
}
