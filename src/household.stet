// Works out each person's record, and where they rank.
import ./log { Deed, Log, Period, Person, seconds_per_day }

// The time at home between two deeds, in seconds. No log covers more than 10,000 years.
pub type Lapse = Int where 0 <= it <= 315_569_520_000

// There's one lapse for each joint: before the first deed, between each two, and after the last.
pub type Member {
  pub readonly name: Text,
  pub readonly deeds: List<Deed>,
  pub readonly lapses: List<Lapse>,
  pub readonly seconds_away: Int,
}
  claim @lapses.size == @deeds.size + 1

pub fn Member.new(person: Person, period: Period) -> Member {
  claim result.name == person.name

  // No deed in the period is lost or made up, and the oldest comes first.
  claim is_permutation(result.deeds, person.deeds_in(period))
  claim every i in 1..result.deeds.size { result.deeds[i - 1].at <= result.deeds[i].at }

  // Every second of the period is either in a lapse or spent away.
  claim result.lapses.sum() + result.seconds_away == period.end - period.start

  history = person.entries.sorted_by(entry => entry.at())
  var deeds = List<Deed>(), lapses = List<Lapse>(), lapse = 0, seconds_away = 0
  var previous = period.start, is_away = history.first() is some(:back(_))
  for entry in history {
    if entry.at() >= period.end { break }

    // An earlier entry only says where they are when the period starts.
    if entry.at() >= period.start {
      if is_away { seconds_away += entry.at() - previous } else { lapse += entry.at() - previous }
      previous = entry.at()
      if entry is :deed(deed) {
        deeds.push(deed)
        lapses.push(replace(edit lapse, 0))
      }
    }

    is_away = entry is :away(_)
  }

  if is_away { seconds_away += period.end - previous } else { lapse += period.end - previous }
  lapses.push(lapse)
  Member { name: person.name, deeds, lapses, seconds_away }
}

pub fn Member.days_away(self) -> Int { @seconds_away / seconds_per_day }

spec fn is_never_there(record: Member, period: Period) -> Bool {
  record.deeds.is_empty() and record.seconds_away == period.end - period.start
}

fn Member.is_absent(self) -> Bool { @deeds.is_empty() and @lapses[0] == 0 }

// The members get an insect, and the absent are only named. Both are in the log's order.
pub data Household { members: List<Member>, absent: List<Text>, period: Period }

pub fn Household.new(log: Log, period: Period) -> Household {
  spec records = log.people.map(person => Member.new(person, period))

  claim result.period == period
  claim result.members == records.filter(record => not is_never_there(record, period))
  claim result.absent
    == records.filter(record => is_never_there(record, period)).map(record => record.name)
  claim result.members.size + result.absent.size == log.people.size

  everyone = log.people.map(person => Member.new(person, period))
  Household {
    members: everyone.filter(member => not member.is_absent()),
    absent: everyone.filter(member => member.is_absent()).map(member => member.name),
    period,
  }
}

pub type Standing = winner | keen | idlest

// `deeds` is one member's number of deeds, and `everyone` has each member's.
pub fn standing(deeds: Size, everyone: [Size]) -> Standing {
  require everyone.has(deeds)

  claim (result == :winner) == (deeds > 0 and every other in everyone { other <= deeds })
  claim (result == :idlest) == (result != :winner and every other in everyone { other >= deeds })

  if deeds > 0 and everyone.all(other => other <= deeds) {
    :winner
  } else if everyone.all(other => other >= deeds) {
    :idlest
  } else {
    :keen
  }
}

// Nobody is shamed, or passed over for the prize, in favor of someone who did no more than they.
pub proof fn standings_are_fair(mine: Size, yours: Size, everyone: [Size]) {
  require everyone.has(mine), everyone.has(yours), mine >= yours

  claim if standing(yours, everyone) == :winner { standing(mine, everyone) == :winner }
  claim if standing(mine, everyone) == :idlest { standing(yours, everyone) == :idlest }
}
