// Chooses which of a log's days a poster covers.
import time { Date, YearMonth }
import ./log { Period, Second, seconds_per_day }

// The latest week or month is the one that holds the log's last day.
pub type Week = latest | holding(Date)
pub type Month = latest | named(YearMonth)

Week is Shown {
  fn text(self) -> Text {
    if self is :holding(day) { "{day}" } else { "latest" }
  }
}

Month is Shown {
  fn text(self) -> Text {
    if self is :named(month) { "{month}" } else { "latest" }
  }
}

pub Week is FromText {
  misfit = "must be a date like 2027-01-06, or latest"

  fn read(text: Str) -> Week? {
    if text == "latest" { :latest } else { :holding(try Date.parse(text)) }
  }
}

pub Month is FromText {
  misfit = "must be a month like 2027-01, or latest"

  fn read(text: Str) -> Month? {
    if text == "latest" { :latest } else { :named(try YearMonth.parse(text)) }
  }
}

// `between` includes both of its days, and is open at an end that has none.
pub type Choice = week(Week) | month(Month) | between(from: Date?, to: Date?)

pub const whole_log = Choice.between(none, none)

// These return the numbers of the first and last days, since a week may run off the calendar.
fn week_of(day: Date) -> (Int, Int) {
  monday = day.day_number() - (day.weekday() - 1)
  (monday, monday + 6)
}

fn days_of(month: YearMonth) -> (Int, Int) {
  (month.first_day().day_number(), month.last_day().day_number())
}

fn Choice.ends(self, logged: Period) -> (Int, Int) {
  match self {
    :week(:latest) => week_of(logged.last_day())
    :week(:holding(day)) => week_of(day)
    :month(:latest) => days_of(logged.last_day().year_month())
    :month(:named(month)) => days_of(month)
    :between(from, to) =>
      ((from else logged.first_day()).day_number(), (to else logged.last_day()).day_number())
  }
}

spec fn day_of(second: Int) -> Int { second.floor_div(seconds_per_day) }

// Day 0 was a Thursday, so a new week starts on day 4.
spec fn week_number(day: Int) -> Int { (day - 4).floor_div(7) }

spec fn is_in_month(day: Int, month: YearMonth) -> Bool {
  month.first_day().day_number() <= day <= month.last_day().day_number()
}

spec fn is_chosen(day: Int, choice: Choice, logged: Period) -> Bool {
  match choice {
    :week(:latest) => week_number(day) == week_number(day_of(logged.end - 1))
    :week(:holding(date)) => week_number(day) == week_number(date.day_number())
    :month(:latest) => is_in_month(day, logged.last_day().year_month())
    :month(:named(month)) => is_in_month(day, month)
    :between(from, to) => not (from is some(first) and day < first.day_number())
      and not (to is some(last) and day > last.day_number())
  }
}

// Returns the chosen days that lie within `logged`, or none if there aren't any.
pub fn Choice.within(self, logged: Period) -> Period? {
  claim every at: Second {
    (result is some(period) and period.has(at))
      == (logged.has(at) and is_chosen(day_of(at), self, logged))
  }

  (first, last) = @ends(logged)
  start = max(first * seconds_per_day, logged.start)
  end = min((last + 1) * seconds_per_day, logged.end)
  if start < end { Period { start, end } } else { none }
}

// Wherever the log is cut in two, each of its seconds is on just one side.
pub proof fn a_cut_loses_nothing(logged: Period, last: Date, next: Date, at: Second) {
  require logged.has(at), next.day_number() == last.day_number() + 1

  claim (Choice.between(none, last).within(logged) is some(before) and before.has(at))
    != (Choice.between(next, none).within(logged) is some(after) and after.has(at))
}
