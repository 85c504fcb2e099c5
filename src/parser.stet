// Reads a chore log, which is CSV with the columns when, who, what and, if wanted, kind.
import csv
import ./log { Deed, Entry, Log, Period, Person, Second, seconds_per_day }
import ./names { comparable, tidy }
import ./raw_csv { with_lf_ends }
import ./times { parse_time, start_of_range }

const required_columns = ["when", "who", "what"]

spec fn covers(period: Period, person: Person) -> Bool {
  every entry in person.entries {
    entry is not :deed(_) or period.start <= entry.at() < period.end
  }
}

spec fn is_whole_days(period: Period) -> Bool {
  period.start % seconds_per_day == 0 and period.end % seconds_per_day == 0
}

pub type Problem =
  | not_utf8(line: Int)
  | bad_csv(csv.ParseError)
  | missing_column(Text)
  | bad_time(line: Int, written: Text)
  | move_with_range(line: Int)
  | no_name(line: Int)
  | lines_run_together(line: Int)
  | no_dates
  | only_moves

Problem is Shown {
  fn text(self) -> LogLine {
    match self {
      :not_utf8(line) => "line {line}: the log isn't UTF-8 text"
      :bad_csv(error) => "line {error.line}: {error.kind.message()}"
      :missing_column(name) =>
        "the first line must name the columns when,who,what, but has no {name}"
      :bad_time(line, written) =>
        "line {line}: expected a time like 2027-01-04 or 2027-01-04 18:30, not {written}"
      :move_with_range(line) =>
        "line {line}: a move takes one time, not a range, so write separate away and back lines"
      :no_name(line) => "line {line}: it doesn't say who"
      :lines_run_together(line) =>
        "line {line}: a quote mark joins this line to a later one, which would be lost"
      :no_dates => "there's nothing to draw, since no line has a date"
      :only_moves => "there's nothing to draw, since only away, back and home lines have dates"
    }
  }
}

// Returns the smallest period that has both `period` and the whole day that `at` is in.
fn including(period: Period?, at: Second) -> Period {
  start = at.floor_div(seconds_per_day) * seconds_per_day
  end = start + seconds_per_day
  earlier = period else return Period { start, end }
  Period { start: min(start, earlier.start), end: max(end, earlier.end) }
}

fn check_next_row(edit scout: csv.Reader, separator: csv.Separator) {
  if scout.next() and raw_csv.has_swallowed_a_line(scout.row, separator) {
    fail Problem.lines_run_together(scout.line)
  }
}

// Returns the separator that splits the first line into a log's columns.
fn separator_of(text: Str) -> csv.Separator? {
  raw_csv.separators.first_where(separator => {
    headings = raw_csv.first_row(text, separator).map(comparable)
    required_columns.all(column => headings.has(column))
  })
}

pub fn has_header(text: Str) -> Bool { separator_of(with_lf_ends(text)) is not none }

fn entry_of(at: Second, job: Str, kind: Str) -> Entry? {
  if not kind.is_empty() { return :deed(Deed { at, job, kind }) }
  if job.is_empty() { return none }
  match comparable(job) {
    "away" => :away(at)
    "back" | "home" => :back(at)
    else => :deed(Deed { at, job })
  }
}

fn read_rows(text: Str) -> Log {
  separator = separator_of(text) else raw_csv.guess_separator(text)
  repaired = raw_csv.repair(text, separator)

  // The scout stays a row ahead, since `rows` doesn't show the cells of a row of the wrong length.
  var scout = csv.reader(repaired, separator)
  check_next_row(edit scout, separator)
  var rows = csv.named_reader(repaired, separator)
  rows.rename_columns(comparable)
  for column in required_columns {
    if not rows.names.has(column) { fail Problem.missing_column(column) }
  }

  var people = Map<Text, Person>()
  var period: Period? = none
  loop {
    // Once there's a date, there's a person, and whole days that cover every deed so far.
    invariant if period is some(days) { people.size > 0 and is_whole_days(days) }
    invariant every _, person in people {
      if period is some(days) {
        covers(days, person)
      } else {
        every entry in person.entries { entry is not :deed(_) }
      }
    }

    check_next_row(edit scout, separator)
    if not rows.next() { break }
    if rows.row.all(cell => cell.is_blank()) { continue }

    name = tidy(rows.get("who"))
    if name.is_empty() { fail Problem.no_name(rows.line) }
    edit person = people.get_or_insert(comparable(name), Person { name, entries: [] })

    // A line with no job only says that someone lives here, so it needs no date.
    written = tidy(rows.get("when"))
    job = tidy(rows.get("what"))
    kind = tidy(rows.get("kind"))
    if written.is_empty() and job.is_empty() and kind.is_empty() { continue }

    // Without its end, a day out would last for good.
    if start_of_range(written) is some(start)
        and entry_of(start, job, kind) is some(:away(_) | :back(_)) {
      fail Problem.move_with_range(rows.line)
    }

    at = parse_time(written) else fail Problem.bad_time(rows.line, written)
    entry = entry_of(at, job, kind)

    // A move doesn't stretch the log's days, so that holidays can be written ahead.
    if entry is none | some(:deed(_)) { period = including(period, at) }
    if entry is some(noted) { person.entries.push(noted) }
  }

  days = period else {
    has_moves = people.any((_, person) => not person.entries.is_empty())
    fail if has_moves { Problem.only_moves } else { Problem.no_dates }
  }

  Log { people: people.values(), period: days }
}

pub fn decode(contents: [u8]) -> Str {
  contents.utf8() else {
    bad = contents.find_invalid_utf8() else panic("some byte isn't UTF-8")
    fail Problem.not_utf8(with_lf_ends(contents[..bad].utf8_lossy()).count("\n") + 1)
  }
}

pub fn parse(text: Str) -> Log {
  claim if succeeds {
    not result.people.is_empty() and is_whole_days(result.period)
  }

  claim if succeeds {
    every person in result.people { covers(result.period, person) }
  }

  read_rows(with_lf_ends(text)) catch csv.ParseError(error) { fail Problem.bad_csv(error) }
}
