import ./sample_logs { complaint, jobs, with_header }

test "a line with no job adds a person, and its date counts toward the period" {
  log = with_header(",Dad,\n2027-01-09,Gran,\n\n,,\n2027-01-04 23:59,Mum,bins\n")
  expect jobs(log) == ["Dad: ", "Gran: ", "Mum: bins"]
  expect "{log.period.first_day()} {log.period.last_day()}" == "2027-01-04 2027-01-09"
  expect log.period.end - log.period.start == 6 * seconds_per_day
}

test "away, back and home are moves, however they're spelled" {
  log = with_header("""
    2027-01-04,Al,bins
    2027-01-04,Al,{each("away", " AWAY ", "a\u{200b}way")}
    2027-01-04,Al,{each("back", "Back", "home", "HOME\u{a0}")}
    """)
  expect jobs(log) == ["Al: bins+(away)+(back)"]
}

test "they're chores with any other word, or with a kind" {
  (job, kind) =
    each(("put toys away", ""), ("back home", ""), ("away!", ""), ("away", "tidying"), ("", "home"))
  log = parse("when,who,what,kind\n1970-01-01,Al,{job},{kind}")
  expect log.people[0].entries == [:deed(Deed { at: 43_200, job, kind })]
}

test "a move needs a time, and doesn't stretch the log's days" {
  log = with_header("1969-12-31,Al,home\n1970-01-02,Bo,\n1970-01-05T06:00+02:00,Al,away\n")
  expect log.people[0].entries == [:back(-12 * 3600), :away(102 * 3600)]
  expect log.period == Period { start: 86_400, end: 2 * 86_400 }
  expect with_header("2027-01-04,Al,a\n{each("", "soon")},Al,away") fails Problem.bad_time(3, _)
  expect with_header("2027-01-04,Al,away\n,Bo,") fails Problem.only_moves
}

test "a line of spaces is skipped" {
  log = with_header("2027-01-04,Mum,cooked\n   \n2027-01-05,Theo,washing up\n")
  expect jobs(log) == ["Mum: cooked", "Theo: washing up"]
}

test "a spreadsheet's export is read" {
  log = parse("\u{feff}Who;Notes;What;Kind;When\r\n\"Mary\nJo\";x;6\" nails; DIY;1970-01-01\r\n")
  deed = Deed { at: 43_200, job: "6\" nails", kind: "DIY" }
  expect log.people == [Person { name: "Mary Jo", entries: [:deed(deed)] }]
}

test "punctuation in a cell or a heading isn't taken for the separator" {
  typed = "when, who, what\n2027-01-04, Al, \"wash, dry; fold\"\n2027-01-05, Al, a;b\n2027-01-06, Al, c;d\n"
  expect jobs(parse(typed)) == ["Al: wash, dry; fold+a;b+c;d"]
  expect jobs(parse("when;who;what;notes (a, b, c, d, e)\n2027-01-04;Al;wash, dry;\n"))
    == ["Al: wash, dry"]
}

test "the first and last seconds of the calendar are read" {
  log = with_header("9999-12-31 23:59:59,Al,a\n0000-01-01 00:00,Al,b\n")
  expect "{log.period.first_day()} {log.period.last_day()}" == "0000-01-01 9999-12-31"
}

test "what can't be read is reported with its line" {
  expect with_header("2027-01-04,Al,a\n\nsoon,Al,b") fails Problem.bad_time(4, "soon")
  expect with_header(",Al,dishes") fails Problem.bad_time(2, "")
  expect with_header("2027-01-04,{each("", " ", "\u{200b}", "\u{7}")},a") fails Problem.no_name(2)
  expect with_header("2027-01-04,Al,wash, dry") fails Problem.bad_csv(_)
  expect with_header("2027-01-04,Al,\"wash\n2027-01-05,Al,dry") fails Problem.bad_csv(_)
  expect with_header(each("", ",Dad,")) fails Problem.no_dates
  expect parse(each("", "2027-01-04,Al,a")) fails Problem.missing_column("when")
}

test "ditto marks can't make two lines into one chore" {
  (first, second) = each(
    ("2027-01-04,Al,\"", "2027-01-05,Bo,\""),
    ("2027-01-04,\",bins", "2027-01-05,\",bins"),
    ("2027-01-04,Al,\"wash", "2027-01-05 18:30,Bo,nails 6\""),
  )

  lines = ["when,who,what", "2027-01-03,Al,bins", first, second]
  expect parse(lines.join(each("\n", "\r\n", "\r"))) fails Problem.lines_run_together(3)
  expect parse(
    "notes;who;what;when\n\";Al;a;2027-01-04\n\";Bo;b;2027-01-05"
  ) fails Problem.lines_run_together(2)
}

test "nor can they hide a line that has no good date, or join the first line to the second" {
  hidden = each(",Dad,,\"", "2027-01-05 9:30,Bo,bins,\"")
  expect parse(
    "when,who,what,notes\n2027-01-04,Al,bins,\"\n{hidden}\n"
  ) fails Problem.lines_run_together(2)
  expect parse(
    "when,who,what,\"notes\n2027-01-03,Bo,bins,nails 6\"\n2027-01-04,Al,bins,\n"
  ) fails Problem.lines_run_together(1)
}

test "nor can a quote that's left open and an inch mark" {
  expect with_header(
    "2027-01-04,Mum,\"big shop\n04/01/2027,Theo,made pizza 12\"\n2027-01-05,Mum,bins\n"
  ) fails Problem.lines_run_together(2)
}

test "a cell may have several lines or the separator, but not both" {
  job = each(
    "wash, dry\nfold, put away",
    "due on\n2027-01-03, late",
    "shopping:\nmilk, eggs, bread",
  )
  expect with_header("2027-01-04,Mum,\"{job}\"") fails Problem.lines_run_together(2)

  log = parse("when;who;what\n2027-01-04;Mum;\"{job}\"\n2027-01-05;Mum;\"bins; recycling\"\n")
  expect jobs(log) == ["Mum: {job.replace("\n", " ")}+bins; recycling"]
}

expect jobs(with_header("2027-01-04,Al,\"bins, 2027-01-03, late\""))
  == ["Al: bins, 2027-01-03, late"]

expect jobs(parse("when,who,what,notes\n2027-01-04,Al,bins,\"\n\"\n")) == ["Al: bins"]

test "damaged input is read or refused, and never panics" (position: u8, damage: Text) {
  text = "when,who,what\n2027-01-04 18:30,\"Al\",a\n,Dad,\n"
  at = Int(position) % text.size
  _ = parse(text[..at] + damage + text[at..]) catch _ { return }
}

// The rest of these tests write a log out in many ways, and expect to read the same chores back.

table Spelling | written: Str  | shown: Str    | person: Int {
  plain        | "Mary Jo"     | "Mary Jo"     | 0
  spaced       | " MARY   jo " | "MARY jo"     | 0
  accented     | "Zoë"         | "Zoë"         | 1
  decomposed   | "ZOE\u{308}"  | "ZOE\u{308}"  | 1
  unaccented   | "Zoe"         | "Zoe"         | 2
  punctuated   | "Al, \"Jr\";" | "Al, \"Jr\";" | 3
}

// `second` counts from the midnight that starts the date.
table Time | written: Str      | second: Int {
  unstated | ""                | 43_200
  midnight | " 00:00"          | 0
  evening  | "T18:30"          | 66_600
  last     | " 23:59:59"       | 86_399
  east     | "T01:00:00+02:00" | 3600
  west     | " 23:00:00-01:00" | 82_800
}

table Cell | written: Str {
  empty    | ""
  word     | "bins"
  list     | "wash, dry; put away"
  inches   | "6\" nails"
  commas   | "a, b, c, d, e, f, g"
  others   | "a; b; c; d; e; f | g | h | i | j | k"
}

table Separator | written: Str {
  comma         | ","
  semicolon     | ";"
  tab           | "\t"
  bar           | "|"
}

type Day = Int where 1 <= it <= 4
data Line { day: Day, time: Time, who: Spelling, job: Cell, kind: Cell }
type Lines = List<Line> where it.size > 0

data Style {
  separator: Separator,
  rotation: u8,
  quotes_all: Bool,
  is_spaced: Bool,
  is_windows: Bool,
  notes_heading: Cell,
}

fn Line.at(self) -> Int { (@day - 1) * 86_400 + @time.second }

fn Line.cells(self) -> List<Text> {
  ["1970-01-0{@day}{@time.written}", @who.written, @job.written, @kind.written, "a note"]
}

fn Style.header(self) -> List<Text> {
  ["when", "Who", " WHAT", "kind", "notes {@notes_heading.written}"]
}

fn written(rows: [List<Text>], style: Style) -> Text { as_csv([style.header()] + rows, style) }

fn as_csv(rows: [List<Text>], style: Style) -> Text {
  gap = style.separator.written + if style.is_spaced { " " } else { "" }
  var text = ""
  for cells in rows {
    first = Int(style.rotation) % cells.size
    quoted = (cells[first..] + cells[..first]).map(cell => {
      needs_quotes = style.quotes_all or cell.contains(style.separator.written)
      if needs_quotes { "\"{cell.replace("\"", "\"\"")}\"" } else { "{cell}" }
    })

    text.add(quoted.join(gap) + if style.is_windows { "\r\n" } else { "\n" })
  }

  text
}

test "every chore goes to whoever did it, however the log is written" (lines: Lines, style: Style) {
  var people = List<Person>()
  for _, own in lines.group_by(line => line.who.person) {
    chores = own.filter(line => line.job != :empty or line.kind != :empty)
    deeds =
      chores.map(line => Deed { at: line.at(), job: line.job.written, kind: line.kind.written })
    people.push(Person { name: own[0].who.shown, entries: deeds.map(deed => Entry.deed(deed)) })
  }

  days = lines.map(line => line.at().floor_div(86_400)).sorted()
  period = Period { start: days[0] * 86_400, end: (days[days.size - 1] + 1) * 86_400 }
  expect parse(written(lines.map(line => line.cells()), style)) == Log { people, period }
}

type Flaw = bad_time | no_time | no_name | missing_cell | extra_cell

test "a flawed line is reported wherever it is" (lines: Lines, style: Style, flaw: Flaw, at: u8) {
  var rows = lines.map(line => line.cells())
  index = Int(at) % (rows.size + 1)
  rows.insert(index, match flaw {
    :bad_time => ["1970-02-30", "Al", "", "", ""]
    :no_time => ["", "Al", "", "bins", ""]
    :no_name => ["1970-01-01", "", "", "", ""]
    :missing_cell => ["1970-01-01", "Al", "bins", ""]
    :extra_cell => ["1970-01-01", "Al", "bins", "", "", ""]
  })

  expect complaint(written(rows, style)).starts_with("line {index + 2}: ")
}

type When = readable | blank | mistyped

test "a log with dittos is refused, wherever they are" (
  lines: Lines,
  style: Style,
  column: u8,
  places: [(u8, When); 2],
) {
  var rows = (lines + lines).map(line => line.cells())
  for (place, when) in places {
    edit cells = rows[Int(place) % rows.size]
    if when is not :readable {
      cells[0] = if when is :blank { "" } else { "4/1/2027" }
    }

    cells[Int(column) % cells.size] = "\""
  }

  expect complaint(written(rows, Style { ..style, quotes_all: false })).starts_with("line ")
}

table LineBreak | written: Str {
  lf            | "\n"
  cr_lf         | "\r\n"
  cr            | "\r"
}

// The row that a cell is put in.
type Host = header | chore | blank_row | short_row | long_row

test "a cell with a line break and the separator is refused, wherever it is" (
  lines: Lines,
  style: Style,
  host: Host,
  place: (u8, u8),
  parts: [Cell; 3],
  line_break: LineBreak,
  breaks_first: Bool,
) {
  var marks = [style.separator.written, line_break.written]
  if breaks_first { marks.reverse() }
  cell = "{parts[0].written}{marks[0]}{parts[1].written}{marks[1]}{parts[2].written}"

  var rows = [style.header()] + lines.map(line => line.cells())
  index = if host is :header { 0 } else { 1 + Int(place.0) % lines.size }
  edit cells = rows[index]
  match host {
    :header | :chore => {}
    :blank_row => cells = cells.map(_ => "")
    :short_row => cells.truncate(3)
    :long_row => cells.push("")
  }

  cells[Int(place.1) % cells.size] = cell
  expect complaint(as_csv(rows, style)).starts_with("line {index + 1}: a quote mark joins ")
}

test "a line of spaces and tabs is the same as an empty one, wherever it is" (
  lines: Lines,
  style: Style,
  tabs: List<Bool>,
  place: u8,
  line_break: LineBreak,
) {
  good = written(lines.map(line => line.cells()), style)
  blank = tabs.map(is_tab => if is_tab { "\t" } else { " " }).join("")
  for text in [good, good + "too short\n", good.replace("Who", "name")] {
    rows = text.lines()
    at = Int(place) % (rows.size + 1)
    for start in ["", "\u{feff}"] {
      [spaced, empty] = [blank[..], ""].map(line => {
        start + (rows[..at] + [line] + rows[at..]).join(line_break.written)
      }) else panic("there are two logs")

      expect complaint(spaced) == complaint(empty)
      if text == good { expect parse(spaced) == parse(good) and has_header(spaced) }
    }
  }
}

test "it still counts as a line, and a line with anything else on it isn't skipped" {
  expect with_header(" \t\n\n \nsoon,Al,a") fails Problem.bad_time(5, "soon")
  expect with_header("2027-01-04,Al,a\n{each("\"\"", " \" \"", " , ")}") fails Problem.bad_csv(_)
}

test "nor does it hide which column is missing" {
  expect parse(
    "when|name|what|6\" nails\n \n1970-01-01|Al, Jr|a|\n1970-01-01|Al, Jr|b|\n"
  ) fails Problem.missing_column("who")
}

test "inside a quoted cell it's part of the cell" {
  expect parse("when\twho\twhat\n2027-01-04\tAl\t\"a\n\t\nb\"") fails Problem.lines_run_together(2)
}

// Lines of all sorts, good and flawed. A quoted cell runs from `opening` to `closing`.
table Scrap | written: Str {
  empty     | ""
  spaces    | " \t"
  chore     | "2027-01-04,Mum,cooked,"
  noted     | "2027-01-05,Sam,bins,\"late\" "
  move      | "2027-01-06,Dad,away,"
  resident  | ",Gran,,"
  opening   | "2027-01-07,Al,\"washed"
  middle    | "and dried"
  closing   | "and folded\","
  mistyped  | "2027-01-66,Dad,mowed,"
}

type Scraps = List<(Scrap, LineBreak)> where it.size <= 12

// Returns the log with its own line ends, and then with LF throughout.
fn both_ways(lines: [(Text, LineBreak)]) -> (Text, Text) {
  var mixed = "", plain = ""
  for (line, end) in lines {
    // An LF straight after a CR would be part of that line end, and not one of its own.
    is_ambiguous = mixed.ends_with("\r") and line.is_empty() and end is :lf
    mixed.add(line + if is_ambiguous { "\r\n" } else { end.written })
    plain.add(line + "\n")
  }

  (mixed, plain)
}

fn check_line_ends(lines: [(Text, LineBreak)]) {
  (mixed, plain) = both_ways(lines)
  expect complaint(mixed) == complaint(plain) and has_header(mixed) == has_header(plain)
  if complaint(plain) == "none" { expect parse(mixed) == parse(plain) }
}

test "any mix of line ends gives the log or the complaint that LF does" (
  blanks_above: List<LineBreak>,
  header_end: LineBreak,
  separator: Separator,
  scraps: Scraps,
) {
  lines: List<(Text, LineBreak)> = blanks_above.map(end => ("", end))
    + [("when,who,what,note", header_end)]
    + scraps.map(((scrap, end)) => (scrap.written, end))
  check_line_ends(lines.map(((line, end)) => (line.replace(",", separator.written), end)))
}

test "every line end counts once, in a quoted cell or out of it" (ends: [LineBreak; 8]) {
  scraps: List<Scrap> = [:opening, :empty, :closing, :empty, :chore, :mistyped]
  written: List<Text> = ["", "when,who,what,note"] + scraps.map(scrap => scrap.written)
  lines = List.filled_by(8, i => (written[i], ends[i]))
  expect parse(both_ways(lines).0) fails Problem.bad_time(8, _)
  expect jobs(parse(both_ways(lines[..7]).0)) == ["Al: washed and folded", "Mum: cooked"]
}
