// What a chore log says, once it's been read: who lives here, what each of them did, and when.
import time

pub const seconds_per_day = 86_400

// Seconds since 1970, from the start of the year 0 to the end of 9999.
pub type Second = Int where -62_167_219_200 <= it <= 253_402_300_800

// `kind` is empty unless the log gives one.
pub data Deed { at: Second, job: Text, kind: Text = "" }

// What a line says of someone. `away` and `back` are moves.
pub type Entry = deed(Deed) | away(Second) | back(Second)

pub fn Entry.at(self) -> Second {
  match self {
    :deed(deed) => deed.at
    :away(at) | :back(at) => at
  }
}

// The entries are in the order of the log's lines.
pub data Person { name: Text, entries: List<Entry> }

// The whole days that a log or a poster covers. `end` is the midnight after the last of them.
pub data Period { start: Second, end: Second } where start < end

pub data Log { people: List<Person>, period: Period }

pub fn date_of(at: Second) -> time.Date { time.date(Moment.from_seconds(at)) }

pub fn Period.first_day(self) -> time.Date { date_of(@start) }
pub fn Period.last_day(self) -> time.Date { date_of(@end - 1) }
pub fn Period.has(self, at: Second) -> Bool { @start <= at < @end }

pub fn Entry.deed_in(self, period: Period) -> Deed? {
  if self is :deed(deed) and period.has(deed.at) { deed } else { none }
}

pub proof fn copies_of_a_deed(entries: [Entry], period: Period, deed: Deed) {
  claim entries.filter_map(entry => entry.deed_in(period)).count_of(deed)
    == if period.has(deed.at) { entries.count_of(Entry.deed(deed)) } else { 0 }

  if entries.size > 0 { copies_of_a_deed(entries[..entries.size - 1], period, deed) }
}

pub fn Person.deeds_in(self, period: Period) -> List<Deed> {
  // Two identical lines are two deeds.
  claim every deed: Deed {
    result.count_of(deed)
      == if period.start <= deed.at < period.end { @entries.count_of(Entry.deed(deed)) } else { 0 }
  } by {
    copies_of_a_deed(@entries, period, deed)
  }

  @entries.filter_map(entry => entry.deed_in(period))
}
