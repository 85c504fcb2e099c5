// Chooses which of a log's days a poster covers.
import time { Date, YearMonth }
import ./log { Period, seconds_per_day }

// The latest week or month is the one that holds the log's last day.
pub type Week = latest | holding(Date)
pub type Month = latest | named(YearMonth)

Week is Shown {
  fn text(self) -> Text {
    if self is :holding(day) { "{day}" } else { "latest" }
  }
}

Month is Shown {
  fn text(self) -> Text {
    if self is :named(month) { "{month}" } else { "latest" }
  }
}

pub Week is FromText {
  misfit = "must be a date like 2027-01-06, or latest"

  fn read(text: Str) -> Week? {
    if text == "latest" { :latest } else { :holding(try Date.parse(text)) }
  }
}

pub Month is FromText {
  misfit = "must be a month like 2027-01, or latest"

  fn read(text: Str) -> Month? {
    if text == "latest" { :latest } else { :named(try YearMonth.parse(text)) }
  }
}

// `between` includes both of its days, and is open at an end that has none.
pub type Choice = week(Week) | month(Month) | between(from: Date?, to: Date?)

pub const whole_log = Choice.between(none, none)

// These return the numbers of the first and last days, since a week may run off the calendar.
fn week_of(day: Date) -> (Int, Int) {
  monday = day.day_number() - (day.weekday() - 1)
  (monday, monday + 6)
}

fn days_of(month: YearMonth) -> (Int, Int) {
  (month.first_day().day_number(), month.last_day().day_number())
}

fn Choice.ends(self, logged: Period) -> (Int, Int) {
  match self {
    :week(:latest) => week_of(logged.last_day())
    :week(:holding(day)) => week_of(day)
    :month(:latest) => days_of(logged.last_day().year_month())
    :month(:named(month)) => days_of(month)
    :between(from, to) =>
      ((from else logged.first_day()).day_number(), (to else logged.last_day()).day_number())
  }
}

// Returns the chosen days that lie within `logged`, or none if there aren't any.
pub fn Choice.within(self, logged: Period) -> Period? {
  (first, last) = @ends(logged)
  start = max(first * seconds_per_day, logged.start)
  end = min((last + 1) * seconds_per_day, logged.end)
  if start < end { Period { start, end } } else { none }
}
