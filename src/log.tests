fn with_header(lines: Str) -> Log { parse("when,who,what\n{lines}") }

fn jobs(log: Log) -> List<Text> {
  log.people.map(person => "{person.name}: {person.deeds.map(deed => deed.job).join("+")}")
}

expect parse_time("1970-01-02") == 36 * 3600
expect parse_time("1970-01-01 01:30") == 5400
expect parse_time("1970-01-01T01:30:07") == 5407
expect parse_time("1970-01-01T03:00:00+02:00") == 3600
expect parse_time("1969-12-31 23:59:59") == -1
expect parse_time(each("", "Tuesday", "2027-02-30", "2027-01-04 25:00", "4/1/2027")) is none

test "one person may be spelled in several ways, and keeps the first" {
  log = with_header("2027-01-04,Zoë,a\n2027-01-04,Al,b\n2027-01-03, ZOE\u{308} ,c\n")
  expect jobs(log) == ["Zoë: a+c", "Al: b"]
}

test "a line with no job adds a person, and its date counts toward the period" {
  log = with_header(",Dad,\n2027-01-09,Gran,\n\n,,\n2027-01-04 23:59,Mum,bins\n")
  expect jobs(log) == ["Dad: ", "Gran: ", "Mum: bins"]
  expect "{log.period.first_day()} {log.period.last_day()}" == "2027-01-04 2027-01-09"
  expect log.period.end - log.period.start == 6 * seconds_per_day
}

test "a spreadsheet's export is read" {
  log = parse("\u{feff}Who;Notes;What;Kind;When\r\n\"Mary\nJo\";x;6\" nails; DIY;1970-01-01\r\n")
  deed = Deed { at: 43_200, job: "6\" nails", kind: "DIY" }
  expect log.people == [Person { name: "Mary Jo", deeds: [deed] }]
}

test "the first and last seconds of the calendar are read" {
  log = with_header("9999-12-31 23:59:59,Al,a\n0000-01-01 00:00,Al,b\n")
  expect "{log.period.first_day()} {log.period.last_day()}" == "0000-01-01 9999-12-31"
}

test "what can't be read is reported with its line" {
  expect with_header("2027-01-04,Al,a\n\nsoon,Al,b") fails Problem.bad_time(4, "soon")
  expect with_header(",Al,dishes") fails Problem.bad_time(2, "")
  expect with_header("2027-01-04,{each("", " ", "\u{200b}", "\u{7}")},a") fails Problem.no_name(2)
  expect with_header("2027-01-04,Al,wash, dry") fails Problem.bad_csv(_)
  expect with_header("2027-01-04,Al,\"wash\n2027-01-05,Al,dry") fails Problem.bad_csv(_)
  expect with_header(each("", ",Dad,")) fails Problem.no_dates
  expect parse(each("", "2027-01-04,Al,a")) fails Problem.missing_column("when")
}

test "damaged input is read or refused, and never panics" (position: u8, damage: Text) {
  text = "when,who,what\n2027-01-04 18:30,\"Al\",a\n,Dad,\n"
  at = Int(position) % text.size
  _ = parse(text[..at] + damage + text[at..]) catch _ { return }
}
