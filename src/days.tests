import server/scenarios { read_file, run_command }
import ./main { refusal, saved_poster, with_tool }
import ./picture { titles }
import ./summary { days_on, insects }

fn date(text: Str) -> Date { Date.parse(text) else panic("{text} isn't a date") }

fn period(first: Date, last: Date) -> Period {
  Period { start: first.day_number() * 86_400, end: (last.day_number() + 1) * 86_400 }
}

fn week(text: Str) -> Choice { :week(Week.read(text) else panic("{text} isn't a week")) }
fn month(text: Str) -> Choice { :month(Month.read(text) else panic("{text} isn't a month")) }

// Returns the days that are chosen from a log that runs from `first` to `last`.
fn chosen(choice: Choice, first: Str = "2026-12-30", last: Str = "2028-03-07") -> Text {
  days = choice.within(period(date(first), date(last))) else return "none"
  "{days.first_day()} {days.last_day()}"
}

test "a week runs from Monday to Sunday" {
  expect chosen(week("2027-01-{each(4..=10).zero_pad(2)}")) == "2027-01-04 2027-01-10"
}

expect chosen(month("2027-01")) == "2027-01-01 2027-01-31"
expect chosen(month("2028-02")) == "2028-02-01 2028-02-29"
expect chosen(week("latest")) == "2028-03-06 2028-03-07"
expect chosen(week("latest"), last: "2027-01-10") == "2027-01-04 2027-01-10"
expect chosen(month("latest"), last: "2027-01-31") == "2027-01-01 2027-01-31"
expect chosen(:between(date("2027-01-06"), date("2027-01-06"))) == "2027-01-06 2027-01-06"
expect chosen(:between(date("2027-01-06"), none)) == "2027-01-06 2028-03-07"
expect chosen(:between(none, date("2027-01-06"))) == "2026-12-30 2027-01-06"
expect chosen(whole_log) == "2026-12-30 2028-03-07"

test "days outside the log aren't covered" {
  expect chosen(week("2026-12-28")) == "2026-12-30 2027-01-03"
  expect chosen(each(week("2026-12-27"), month("2028-04"))) == "none"
  expect chosen(:between(date("2028-03-08"), none)) == "none"
  expect chosen(:between(none, date("2026-12-29"))) == "none"
}

test "the first and last weeks of the calendar are short" {
  expect chosen(week("0000-01-01"), "0000-01-01", "9999-12-31") == "0000-01-01 0000-01-02"
  expect chosen(week("latest"), "0000-01-01", "9999-12-31") == "9999-12-27 9999-12-31"
}

expect Week.read(each("", "Latest", "2027-01", "2027-02-29", "2027-01-06T10:00")) is none
expect Month.read(each("", "Latest", "2027-1", "2027-13", "2027-00", "2027-01-06")) is none

type Offset = Int where 0 <= it <= 70

test "each day of a log is in just one of its weeks, and one of its months" (
  first: Date,
  length: Offset,
) {
  last = first.plus_days(length) else Date { year: 9999, month: 12, day: 31 }
  (logged, all) = (period(first, last), first.through(last))
  for _, own in all.group_by(day => day.monday()) {
    for day in own {
      expect Choice.week(:holding(day)).within(logged) == period(own[0], own[own.size - 1])
    }
  }

  for named, own in all.group_by(day => day.year_month()) {
    expect Choice.month(:named(named)).within(logged) == period(own[0], own[own.size - 1])
  }
}

const running_log = """
  when,who,what
  2026-12-30,Mum,mowed
  2027-01-03 23:59:59,Dad,ironing
  2027-01-04 00:00,Mum,cooked
  2027-01-06,Theo,bins
  2027-01-10 23:00,Mum,washing up
  2027-01-11 00:00,Dad,hoovered
  2027-01-12,Dad,bins
  """

test "a week has everyone, but only its own chores" with scenarios {
  with_tool(() => {
    svg = saved_poster(running_log, "--week 2027-01-10")
    expect days_on(svg) == "4 January 2027 to 10 January 2027"
    expect insects(svg)
      == ["Dad (we think): 0 chores (168)", "Mum: 2 chores (0, 167, 1)", "Theo: 1 chore (60, 108)"]
    expect titles(svg, "prize") == ["Mum"]
    expect titles(svg, "key") == ["cooking", "dishes", "bins", "doing nothing"]
    expect saved_poster(running_log, "--from 2027-01-04 --to 2027-01-10") == svg
  })
}

test "the latest week stops at the log's last day" with scenarios {
  with_tool(() => {
    svg = saved_poster(running_log, "--week latest")
    expect days_on(svg) == "11 January 2027 to 12 January 2027"
    expect insects(svg) == [
      "Dad: 2 chores (0, 36, 12)",
      "Mum (we think): 0 chores (48)",
      "Theo (we think): 0 chores (48)",
    ]
    expect titles(svg, "prize") == ["Dad"]
  })
}

test "a month, one day or an open end can be chosen" with scenarios {
  (options, covered) = each(
    ("--month 2026-12", "30 December 2026 to 31 December 2026"),
    ("--month latest", "1 January 2027 to 12 January 2027"),
    ("--from 2027-01-08 --to 2027-01-08", "8 January 2027"),
    ("--from 2027-01-08", "8 January 2027 to 12 January 2027"),
    ("--to 2027-01-08", "30 December 2026 to 8 January 2027"),
  )

  with_tool(() => {
    expect days_on(saved_poster(running_log, options)) == covered
  })
}

test "days outside the log have nothing to draw" with scenarios {
  options = each("--month 2027-02", "--week 2026-12-27", "--from 2027-01-13", "--to 2026-12-29")
  with_tool(() => {
    expect run_command("- {options} -o poster.svg", input: running_log)
      == refusal("there's nothing to draw, since the log only runs from 2026-12-30 to 2027-01-12")
    expect read_file("poster.svg") is none
  })
}

test "a wrong choice of days exits with 2" with scenarios {
  options = each(
    "--from 2027-01-10 --to 2027-01-04",
    "--week 2027-02-29",
    "--week 2027-01",
    "--week 2027-01-06T10:00",
    "--month 2027-13",
    "--month 2027-01-06",
    "--from latest",
    "--from 4/1/2027",
    "--to 2027-01-06T00:00",
    "--week latest --month latest",
    "--week latest --from 2027-01-04",
    "--week latest --to 2027-01-04",
    "--month latest --from 2027-01-04",
    "--month latest --to 2027-01-04",
  )

  with_tool(() => {
    outcome = run_command("- {options}", input: running_log)
    expect outcome.exit_code == 2 and outcome.stdout == ""
  })
}

test "choosing both a week and a month names the options that clash" with scenarios {
  with_tool(() => {
    outcome = run_command("log.csv --week latest --month latest")
    expect outcome.exit_code == 2 and outcome.stderr.contains("--week can't go with --month")
  })
}

test "a repeated option replaces the earlier one, as with --seed" with scenarios {
  with_tool(() => {
    expect saved_poster(running_log, "--week {each("2027-01-04", "soon")} --week latest")
      == saved_poster(running_log, "--week latest")
  })
}

test "a flawed line outside the chosen days still stops the poster" with scenarios {
  text = "when,who,what\n2027-01-04,Mum,cooked\n2026-11-31,Dad,bins\n"
  with_tool(() => {
    expect run_command("- --week 2027-01-04", input: text)
      == refusal("line 3: expected a time like 2027-01-04 or 2027-01-04 18:30, not 2026-11-31")
  })
}
