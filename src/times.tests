import server/scenarios { run_command }
import ./main { refusal, saved_poster, with_tool }
import ./parser { Problem, parse }
import ./picture { titles }
import ./sample_logs { complaint, with_header }
import ./summary { insects }

expect parse_time("1970-01-02") == 36 * 3600
expect parse_time("1970-01-01 01:30") == 5400
expect parse_time("1970-01-01T01:30:07") == 5407
expect parse_time("1970-01-01T03:00:00+02:00") == 3 * 3600
expect parse_time("1969-12-31 23:59:59") == -1
expect parse_time(each("", "Tuesday", "2027-02-30", "2027-01-04 25:00", "4/1/2027")) is none

test "an offset doesn't move dinner to the next day" {
  log = with_header("2027-01-04T18:30:00-08:00,Mum,cooked\n2027-01-04 20:00,Mum,washing up\n")
  expect "{log.period.first_day()} {log.period.last_day()}" == "2027-01-04 2027-01-04"
  expect log.people[0].entries[1].at() - log.people[0].entries[0].at() == 90 * 60
}

const offsets = ["", "Z", "z", "+00:00", "-08:00", "+05:30", "+23:59", "-23:59", "+02", "-0330"]

test "any date and clock are taken as written" (day: time.DayNumber, clock: time.TimeOfDay) {
  minute = "{time.Date.from_day_number(day)} {hours_and_minutes(clock)}"
  at = day * 86_400 + clock.hour * 3600 + clock.minute * 60
  for offset in offsets {
    expect parse_time("{minute}:{clock.second.zero_pad(2)}{offset}") == at + clock.second
    expect parse_time("{minute}:{clock.second.zero_pad(2)}.{clock.ms}{offset}") == at + clock.second
    expect parse_time("{minute}{offset}") == at
  }
}

test "the ends of the calendar, a small t and a leap second are taken as written" {
  (stamp, plain) = each(
    ("9999-12-31T23:59:59-08:00", "9999-12-31 23:59:59"),
    ("0000-01-01T00:00:00+08:00", "0000-01-01 00:00"),
    ("2027-01-04t18:30:00-08:00", "2027-01-04 18:30"),
    ("2016-12-31T23:59:60Z", "2016-12-31 23:59:59"),
  )

  expect parse_time(stamp) is not none and parse_time(stamp) == parse_time(plain)
}

test "a malformed offset is refused" {
  offset = each("+", "-8", "-8:00", "+24:00", "+02:60", "+02:", "+02:00:00", "ZZ", "Z+02", "PST")
  expect with_header("2027-01-04T18:30{each("", ":00")}{offset},Al,a") fails Problem.bad_time(2, _)
}

fn hours_and_minutes(clock: time.TimeOfDay) -> Text {
  "{clock.hour.zero_pad(2)}:{clock.minute.zero_pad(2)}"
}

table Move | written: Str {
  away     | "away"
  shouted  | " AWAY "
  back     | "Back"
  home     | "ho\u{200b}me"
}

// All of these look like one space.
table Gap | written: Str {
  space   | " "
  wide    | " \t "
  pasted  | "\u{a0}\u{200e}"
}

test "the end of a move's range is never dropped, though a chore's is" (
  day: time.DayNumber,
  gap: Gap,
  start: time.TimeOfDay,
  end: time.TimeOfDay,
  move: Move,
) {
  from = "{time.Date.from_day_number(day)}{gap.written}{hours_and_minutes(start)}"
  until = hours_and_minutes(end)
  for ending in [until[..], until[..2], until.replace(":", ""), "24:00", "5pm", ""] {
    expect complaint("when,who,what\n1970-01-01,Al,bins\n{from}-{ending},Al,{move.written}")
      == "line 3: a move takes one time, not a range, so write separate away and back lines"
  }

  for job_and_kind in ["bins,", ",", "{move.written},tidying"] {
    expect parse("when,who,what,kind\n{from}-{until},Al,{job_and_kind}")
      == parse("when,who,what,kind\n{from},Al,{job_and_kind}")
  }
}

test "a move's offset is ignored if it has a T, seconds or no minus sign" (
  day: time.DayNumber,
  clock: time.TimeOfDay,
  move: Move,
) {
  (date, minute) = (time.Date.from_day_number(day), hours_and_minutes(clock))
  for offset in offsets {
    var times: List<Text> = ["{date}T{minute}{offset}", "{date} {minute}:00{offset}"]
    if not offset.starts_with("-") { times.push("{date} {minute}{offset}") }
    for when in times {
      log = with_header("1970-01-01,Al,\n{when},Al,{move.written}")
      expect log.people[0].entries.map(entry => Int(entry.at()))
        == [day * 86_400 + clock.hour * 3600 + clock.minute * 60]
    }
  }
}

const one_time_each = "a move takes one time, not a range, so write separate away and back lines"

test "a day out that's written as a range is refused, even outside the chosen days" with scenarios {
  day_out = """
    when,who,what
    2027-01-04,Mum,cooked
    2027-01-06,Sam,bins
    2027-01-10,Mum,bins
    2027-01-04 09:00-17:00,Dad,away
    """
  return_trip = """
    when,who,what
    2027-01-04,Mum,cooked
    2026-12-20 09:00-11:00,Dad,Back
    2027-01-10,Mum,bins
    """
  with_tool(() => {
    expect run_command("-", input: day_out) == refusal("line 5: {one_time_each}")
    expect run_command("- --week 2027-01-04", input: return_trip)
      == refusal("line 3: {one_time_each}")
  })
}

test "a chore's range counts at its start, and a move may still have an offset" with scenarios {
  text = """
    when,who,what
    2027-01-04 09:00-11:00,Mum,mowed
    2027-01-06,Sam,bins
    2027-01-10,Mum,bins
    2027-01-04T09:00-08:00,Dad,away
    2027-01-04 17:00:00-08:00,Dad,back
    """
  with_tool(() => {
    svg = saved_poster(text, "")
    expect insects(svg)
      == ["Dad (we think): 0 chores (160)", "Mum: 2 chores (9, 147, 12)", "Sam: 1 chore (60, 108)"]
    expect titles(svg, "prize") == ["Mum"] and titles(svg, "suitcase").is_empty()
  })
}
