fn date(text: Str) -> Date { Date.parse(text) else panic("{text} isn't a date") }

fn period(first: Date, last: Date) -> Period {
  Period { start: first.day_number() * 86_400, end: (last.day_number() + 1) * 86_400 }
}

fn week(text: Str) -> Choice { :week(Week.read(text) else panic("{text} isn't a week")) }
fn month(text: Str) -> Choice { :month(Month.read(text) else panic("{text} isn't a month")) }

// Returns the days that are chosen from a log that runs from `first` to `last`.
fn chosen(choice: Choice, first: Str = "2026-12-30", last: Str = "2028-03-07") -> Text {
  days = choice.within(period(date(first), date(last))) else return "none"
  "{days.first_day()} {days.last_day()}"
}

test "a week runs from Monday to Sunday" {
  expect chosen(week("2027-01-{each(4..=10).zero_pad(2)}")) == "2027-01-04 2027-01-10"
}

expect chosen(month("2027-01")) == "2027-01-01 2027-01-31"
expect chosen(month("2028-02")) == "2028-02-01 2028-02-29"
expect chosen(week("latest")) == "2028-03-06 2028-03-07"
expect chosen(week("latest"), last: "2027-01-10") == "2027-01-04 2027-01-10"
expect chosen(month("latest"), last: "2027-01-31") == "2027-01-01 2027-01-31"
expect chosen(:between(date("2027-01-06"), date("2027-01-06"))) == "2027-01-06 2027-01-06"
expect chosen(:between(date("2027-01-06"), none)) == "2027-01-06 2028-03-07"
expect chosen(:between(none, date("2027-01-06"))) == "2026-12-30 2027-01-06"
expect chosen(whole_log) == "2026-12-30 2028-03-07"

test "days outside the log aren't covered" {
  expect chosen(week("2026-12-28")) == "2026-12-30 2027-01-03"
  expect chosen(each(week("2026-12-27"), month("2028-04"))) == "none"
  expect chosen(:between(date("2028-03-08"), none)) == "none"
  expect chosen(:between(none, date("2026-12-29"))) == "none"
}

test "the first and last weeks of the calendar are short" {
  expect chosen(week("0000-01-01"), "0000-01-01", "9999-12-31") == "0000-01-01 0000-01-02"
  expect chosen(week("latest"), "0000-01-01", "9999-12-31") == "9999-12-27 9999-12-31"
}

expect Week.read(each("", "Latest", "2027-01", "2027-02-29", "2027-01-06T10:00")) is none
expect Month.read(each("", "Latest", "2027-1", "2027-13", "2027-00", "2027-01-06")) is none

type Offset = Int where 0 <= it <= 70

test "each day of a log is in just one of its weeks, and one of its months" (
  first: Date,
  length: Offset,
) {
  last = first.plus_days(length) else Date { year: 9999, month: 12, day: 31 }
  (logged, all) = (period(first, last), first.through(last))
  for _, own in all.group_by(day => day.monday()) {
    for day in own {
      expect Choice.week(:holding(day)).within(logged) == period(own[0], own[own.size - 1])
    }
  }

  for named, own in all.group_by(day => day.year_month()) {
    expect Choice.month(:named(named)).within(logged) == period(own[0], own[own.size - 1])
  }
}
