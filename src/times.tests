import ./parser { Problem, parse }
import ./sample_logs { complaint, with_header }

expect parse_time("1970-01-02") == 36 * 3600
expect parse_time("1970-01-01 01:30") == 5400
expect parse_time("1970-01-01T01:30:07") == 5407
expect parse_time("1970-01-01T03:00:00+02:00") == 3 * 3600
expect parse_time("1969-12-31 23:59:59") == -1
expect parse_time(each("", "Tuesday", "2027-02-30", "2027-01-04 25:00", "4/1/2027")) is none

test "an offset doesn't move dinner to the next day" {
  log = with_header("2027-01-04T18:30:00-08:00,Mum,cooked\n2027-01-04 20:00,Mum,washing up\n")
  expect "{log.period.first_day()} {log.period.last_day()}" == "2027-01-04 2027-01-04"
  expect log.people[0].entries[1].at() - log.people[0].entries[0].at() == 90 * 60
}

const offsets = ["", "Z", "z", "+00:00", "-08:00", "+05:30", "+23:59", "-23:59", "+02", "-0330"]

test "any date and clock are taken as written" (day: time.DayNumber, clock: time.TimeOfDay) {
  minute = "{time.Date.from_day_number(day)} {hours_and_minutes(clock)}"
  at = day * 86_400 + clock.hour * 3600 + clock.minute * 60
  for offset in offsets {
    expect parse_time("{minute}:{clock.second.zero_pad(2)}{offset}") == at + clock.second
    expect parse_time("{minute}:{clock.second.zero_pad(2)}.{clock.ms}{offset}") == at + clock.second
    expect parse_time("{minute}{offset}") == at
  }
}

test "so are the ends of the calendar, a small t and a leap second" {
  (stamp, plain) = each(
    ("9999-12-31T23:59:59-08:00", "9999-12-31 23:59:59"),
    ("0000-01-01T00:00:00+08:00", "0000-01-01 00:00"),
    ("2027-01-04t18:30:00-08:00", "2027-01-04 18:30"),
    ("2016-12-31T23:59:60Z", "2016-12-31 23:59:59"),
  )

  expect parse_time(stamp) is not none and parse_time(stamp) == parse_time(plain)
}

test "a malformed offset is refused" {
  offset = each("+", "-8", "-8:00", "+24:00", "+02:60", "+02:", "+02:00:00", "ZZ", "Z+02", "PST")
  expect with_header("2027-01-04T18:30{each("", ":00")}{offset},Al,a") fails Problem.bad_time(2, _)
}

fn hours_and_minutes(clock: time.TimeOfDay) -> Text {
  "{clock.hour.zero_pad(2)}:{clock.minute.zero_pad(2)}"
}

table Move | written: Str {
  away     | "away"
  shouted  | " AWAY "
  back     | "Back"
  home     | "ho\u{200b}me"
}

// All of these look like one space.
table Gap | written: Str {
  space   | " "
  wide    | " \t "
  pasted  | "\u{a0}\u{200e}"
}

test "the end of a move's range is never dropped, though a chore's is" (
  day: time.DayNumber,
  gap: Gap,
  start: time.TimeOfDay,
  end: time.TimeOfDay,
  move: Move,
) {
  from = "{time.Date.from_day_number(day)}{gap.written}{hours_and_minutes(start)}"
  until = hours_and_minutes(end)
  for ending in [until[..], until[..2], until.replace(":", ""), "24:00", "5pm", ""] {
    expect complaint("when,who,what\n1970-01-01,Al,bins\n{from}-{ending},Al,{move.written}")
      == "line 3: a move takes one time, not a range, so write separate away and back lines"
  }

  for job_and_kind in ["bins,", ",", "{move.written},tidying"] {
    expect parse("when,who,what,kind\n{from}-{until},Al,{job_and_kind}")
      == parse("when,who,what,kind\n{from},Al,{job_and_kind}")
  }
}

test "a move's offset is ignored if it has a T, seconds or no minus sign" (
  day: time.DayNumber,
  clock: time.TimeOfDay,
  move: Move,
) {
  (date, minute) = (time.Date.from_day_number(day), hours_and_minutes(clock))
  for offset in offsets {
    var times: List<Text> = ["{date}T{minute}{offset}", "{date} {minute}:00{offset}"]
    if not offset.starts_with("-") { times.push("{date} {minute}{offset}") }
    for when in times {
      log = with_header("1970-01-01,Al,\n{when},Al,{move.written}")
      expect log.people[0].entries.map(entry => Int(entry.at()))
        == [day * 86_400 + clock.hour * 3600 + clock.minute * 60]
    }
  }
}
