import ./sample_logs { Lines, Style, complaint, jobs, with_header, written }

test "a line with no job adds a person, and its date counts toward the period" {
  log = with_header(",Dad,\n2027-01-09,Gran,\n\n,,\n2027-01-04 23:59,Mum,bins\n")
  expect jobs(log) == ["Dad: ", "Gran: ", "Mum: bins"]
  expect "{log.period.first_day()} {log.period.last_day()}" == "2027-01-04 2027-01-09"
  expect log.period.end - log.period.start == 6 * seconds_per_day
}

test "away, back and home are moves, however they're spelled" {
  log = with_header("""
    2027-01-04,Al,bins
    2027-01-04,Al,{each("away", " AWAY ", "a\u{200b}way")}
    2027-01-04,Al,{each("back", "Back", "home", "HOME\u{a0}")}
    """)
  expect jobs(log) == ["Al: bins+(away)+(back)"]
}

test "away, back and home are chores if they come with another word or a kind" {
  (job, kind) =
    each(("put toys away", ""), ("back home", ""), ("away!", ""), ("away", "tidying"), ("", "home"))
  log = parse("when,who,what,kind\n1970-01-01,Al,{job},{kind}")
  expect log.people[0].entries == [:deed(Deed { at: 43_200, job, kind })]
}

test "a move needs a time, and doesn't stretch the log's days" {
  log = with_header("1969-12-31,Al,home\n1970-01-02,Bo,\n1970-01-05T06:00+02:00,Al,away\n")
  expect log.people[0].entries == [:back(-12 * 3600), :away(102 * 3600)]
  expect log.period == Period { start: 86_400, end: 2 * 86_400 }
  expect with_header("2027-01-04,Al,a\n{each("", "soon")},Al,away") fails Problem.bad_time(3, _)
  expect with_header("2027-01-04,Al,away\n,Bo,") fails Problem.only_moves
}

test "a spreadsheet's export is read" {
  log = parse("\u{feff}Who;Notes;What;Kind;When\r\n\"Mary\nJo\";x;6\" nails; DIY;1970-01-01\r\n")
  deed = Deed { at: 43_200, job: "6\" nails", kind: "DIY" }
  expect log.people == [Person { name: "Mary Jo", entries: [:deed(deed)] }]
}

test "the first and last seconds of the calendar are read" {
  log = with_header("9999-12-31 23:59:59,Al,a\n0000-01-01 00:00,Al,b\n")
  expect "{log.period.first_day()} {log.period.last_day()}" == "0000-01-01 9999-12-31"
}

test "what can't be read is reported with its line" {
  expect with_header("2027-01-04,Al,a\n\nsoon,Al,b") fails Problem.bad_time(4, "soon")
  expect with_header(",Al,dishes") fails Problem.bad_time(2, "")
  expect with_header("2027-01-04,{each("", " ", "\u{200b}", "\u{7}")},a") fails Problem.no_name(2)
  expect with_header("2027-01-04,Al,wash, dry") fails Problem.bad_csv(_)
  expect with_header("2027-01-04,Al,\"wash\n2027-01-05,Al,dry") fails Problem.bad_csv(_)
  expect with_header(each("", ",Dad,")) fails Problem.no_dates
  expect parse(each("", "2027-01-04,Al,a")) fails Problem.missing_column("when")
}

test "damaged input is read or refused, and never panics" (position: u8, damage: Text) {
  text = "when,who,what\n2027-01-04 18:30,\"Al\",a\n,Dad,\n"
  at = Int(position) % text.size
  _ = parse(text[..at] + damage + text[at..]) catch _ { return }
}

test "every chore goes to whoever did it, however the log is written" (lines: Lines, style: Style) {
  var people = List<Person>()
  for _, own in lines.group_by(line => line.who.person) {
    chores = own.filter(line => line.job != :empty or line.kind != :empty)
    deeds =
      chores.map(line => Deed { at: line.at(), job: line.job.written, kind: line.kind.written })
    people.push(Person { name: own[0].who.shown, entries: deeds.map(deed => Entry.deed(deed)) })
  }

  days = lines.map(line => line.at().floor_div(86_400)).sorted()
  period = Period { start: days[0] * 86_400, end: (days[days.size - 1] + 1) * 86_400 }
  expect parse(written(lines.map(line => line.cells()), style)) == Log { people, period }
}

type Flaw = bad_time | no_time | no_name | missing_cell | extra_cell

test "a flawed line is reported wherever it is" (lines: Lines, style: Style, flaw: Flaw, at: u8) {
  var rows = lines.map(line => line.cells())
  index = Int(at) % (rows.size + 1)
  rows.insert(index, match flaw {
    :bad_time => ["1970-02-30", "Al", "", "", ""]
    :no_time => ["", "Al", "", "bins", ""]
    :no_name => ["1970-01-01", "", "", "", ""]
    :missing_cell => ["1970-01-01", "Al", "bins", ""]
    :extra_cell => ["1970-01-01", "Al", "bins", "", "", ""]
  })

  expect complaint(written(rows, style)).starts_with("line {index + 2}: ")
}
