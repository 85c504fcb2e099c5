// These tests read whole logs, since a repair only matters for the rows that come of it.
import server/scenarios { run_command }
import ./main { refusal, saved_poster, with_tool }
import ./parser { Problem, has_header, parse }
import ./picture { titles }
import ./sample_logs {
  Cell, LineBreak, Lines, Separator, Style, as_csv, both_ways, complaint, jobs, with_header,
  written,
}
import ./summary { insects }

test "punctuation in a cell or a heading isn't taken for the separator" {
  typed = "when, who, what\n2027-01-04, Al, \"wash, dry; fold\"\n2027-01-05, Al, a;b\n2027-01-06, Al, c;d\n"
  expect jobs(parse(typed)) == ["Al: wash, dry; fold+a;b+c;d"]
  expect jobs(parse("when;who;what;notes (a, b, c, d, e)\n2027-01-04;Al;wash, dry;\n"))
    == ["Al: wash, dry"]
}

test "ditto marks can't make two lines into one chore" {
  (first, second) = each(
    ("2027-01-04,Al,\"", "2027-01-05,Bo,\""),
    ("2027-01-04,\",bins", "2027-01-05,\",bins"),
    ("2027-01-04,Al,\"wash", "2027-01-05 18:30,Bo,nails 6\""),
  )

  lines = ["when,who,what", "2027-01-03,Al,bins", first, second]
  expect parse(lines.join(each("\n", "\r\n", "\r"))) fails Problem.lines_run_together(3)
  expect parse(
    "notes;who;what;when\n\";Al;a;2027-01-04\n\";Bo;b;2027-01-05"
  ) fails Problem.lines_run_together(2)
}

test "ditto marks can't hide a line that has no good date, or join the header to a row" {
  hidden = each(",Dad,,\"", "2027-01-05 9:30,Bo,bins,\"")
  expect parse(
    "when,who,what,notes\n2027-01-04,Al,bins,\"\n{hidden}\n"
  ) fails Problem.lines_run_together(2)
  expect parse(
    "when,who,what,\"notes\n2027-01-03,Bo,bins,nails 6\"\n2027-01-04,Al,bins,\n"
  ) fails Problem.lines_run_together(1)
}

test "a quote that's left open and an inch mark can't make two lines into one chore" {
  expect with_header(
    "2027-01-04,Mum,\"big shop\n04/01/2027,Theo,made pizza 12\"\n2027-01-05,Mum,bins\n"
  ) fails Problem.lines_run_together(2)
}

test "a cell may have several lines or the separator, but not both" {
  job = each(
    "wash, dry\nfold, put away",
    "due on\n2027-01-03, late",
    "shopping:\nmilk, eggs, bread",
  )
  expect with_header("2027-01-04,Mum,\"{job}\"") fails Problem.lines_run_together(2)

  log = parse("when;who;what\n2027-01-04;Mum;\"{job}\"\n2027-01-05;Mum;\"bins; recycling\"\n")
  expect jobs(log) == ["Mum: {job.replace("\n", " ")}+bins; recycling"]
}

expect jobs(with_header("2027-01-04,Al,\"bins, 2027-01-03, late\""))
  == ["Al: bins, 2027-01-03, late"]

expect jobs(parse("when,who,what,notes\n2027-01-04,Al,bins,\"\n\"\n")) == ["Al: bins"]

type When = readable | blank | mistyped

test "a log with dittos is refused, wherever they are" (
  lines: Lines,
  style: Style,
  column: u8,
  places: [(u8, When); 2],
) {
  var rows = (lines + lines).map(line => line.cells())
  for (place, when) in places {
    edit cells = rows[Int(place) % rows.size]
    if when is not :readable {
      cells[0] = if when is :blank { "" } else { "4/1/2027" }
    }

    cells[Int(column) % cells.size] = "\""
  }

  expect complaint(written(rows, Style { ..style, quotes_all: false })).starts_with("line ")
}

// The row that a cell is put in.
type Host = header | chore | blank_row | short_row | long_row

test "a cell with a line break and the separator is refused, wherever it is" (
  lines: Lines,
  style: Style,
  host: Host,
  place: (u8, u8),
  parts: [Cell; 3],
  line_break: LineBreak,
  breaks_first: Bool,
) {
  var marks = [style.separator.written, line_break.written]
  if breaks_first { marks.reverse() }
  cell = "{parts[0].written}{marks[0]}{parts[1].written}{marks[1]}{parts[2].written}"

  var rows = [style.header()] + lines.map(line => line.cells())
  index = if host is :header { 0 } else { 1 + Int(place.0) % lines.size }
  edit cells = rows[index]
  match host {
    :header | :chore => {}
    :blank_row => cells = cells.map(_ => "")
    :short_row => cells.truncate(3)
    :long_row => cells.push("")
  }

  cells[Int(place.1) % cells.size] = cell
  expect complaint(as_csv(rows, style)).starts_with("line {index + 1}: a quote mark joins ")
}

test "a line of spaces is skipped" {
  log = with_header("2027-01-04,Mum,cooked\n   \n2027-01-05,Theo,washing up\n")
  expect jobs(log) == ["Mum: cooked", "Theo: washing up"]
}

test "a line of spaces and tabs is the same as an empty one, wherever it is" (
  lines: Lines,
  style: Style,
  tabs: List<Bool>,
  place: u8,
  line_break: LineBreak,
) {
  good = written(lines.map(line => line.cells()), style)
  blank = tabs.map(is_tab => if is_tab { "\t" } else { " " }).join("")
  for text in [good, good + "too short\n", good.replace("Who", "name")] {
    rows = text.lines()
    at = Int(place) % (rows.size + 1)
    for start in ["", "\u{feff}"] {
      [spaced, empty] = [blank[..], ""].map(line => {
        start + (rows[..at] + [line] + rows[at..]).join(line_break.written)
      }) else panic("there are two logs")

      expect complaint(spaced) == complaint(empty)
      if text == good { expect parse(spaced) == parse(good) and has_header(spaced) }
    }
  }
}

test "a blank line counts in line numbers, and a line with anything on it isn't skipped" {
  expect with_header(" \t\n\n \nsoon,Al,a") fails Problem.bad_time(5, "soon")
  expect with_header("2027-01-04,Al,a\n{each("\"\"", " \" \"", " , ")}") fails Problem.bad_csv(_)
}

test "a line of spaces doesn't hide which column is missing" {
  expect parse(
    "when|name|what|6\" nails\n \n1970-01-01|Al, Jr|a|\n1970-01-01|Al, Jr|b|\n"
  ) fails Problem.missing_column("who")
}

test "a line of tabs inside a quoted cell is part of the cell" {
  expect parse("when\twho\twhat\n2027-01-04\tAl\t\"a\n\t\nb\"") fails Problem.lines_run_together(2)
}

// Lines of all sorts, good and flawed. A quoted cell runs from `opening` to `closing`.
table Scrap | written: Str {
  empty     | ""
  spaces    | " \t"
  chore     | "2027-01-04,Mum,cooked,"
  noted     | "2027-01-05,Sam,bins,\"late\" "
  move      | "2027-01-06,Dad,away,"
  resident  | ",Gran,,"
  opening   | "2027-01-07,Al,\"washed"
  middle    | "and dried"
  closing   | "and folded\","
  mistyped  | "2027-01-66,Dad,mowed,"
}

type Scraps = List<(Scrap, LineBreak)> where it.size <= 12

fn check_line_ends(lines: [(Text, LineBreak)]) {
  (mixed, plain) = both_ways(lines)
  expect complaint(mixed) == complaint(plain) and has_header(mixed) == has_header(plain)
  if complaint(plain) == "none" { expect parse(mixed) == parse(plain) }
}

test "any mix of line ends gives the log or the complaint that LF does" (
  blanks_above: List<LineBreak>,
  header_end: LineBreak,
  separator: Separator,
  scraps: Scraps,
) {
  lines: List<(Text, LineBreak)> = blanks_above.map(end => ("", end))
    + [("when,who,what,note", header_end)]
    + scraps.map(((scrap, end)) => (scrap.written, end))
  check_line_ends(lines.map(((line, end)) => (line.replace(",", separator.written), end)))
}

test "every line end counts once, in a quoted cell or out of it" (ends: [LineBreak; 8]) {
  scraps: List<Scrap> = [:opening, :empty, :closing, :empty, :chore, :mistyped]
  written: List<Text> = ["", "when,who,what,note"] + scraps.map(scrap => scrap.written)
  lines = List.filled_by(8, i => (written[i], ends[i]))
  expect parse(both_ways(lines).0) fails Problem.bad_time(8, _)
  expect jobs(parse(both_ways(lines[..7]).0)) == ["Al: washed and folded", "Mum: cooked"]
}

test "nobody vanishes from a log with a blank first line and mixed line ends" with scenarios {
  text =
    "\nwhen,who,what,note\r2027-01-04,Mum,cooked,\n2027-01-05,Sam,bins,\r2027-01-06,Dad,mowed,\n"
  with_tool(() => {
    svg = saved_poster(text, "")
    expect insects(svg)
      == ["Dad: 1 chore (60, 12)", "Mum: 1 chore (12, 60)", "Sam: 1 chore (36, 36)"]
    expect titles(svg, "prize").sorted() == ["Dad", "Mum", "Sam"]
  })
}

test "a CR in a quoted cell counts as a line end" with scenarios {
  text = "when,who,what\r2027-01-04,Mum,\"cooked\rand served\"\r\n2027-01-05,Sam,bins\n2027-01-66,Dad,mowed\r"
  with_tool(() => {
    expect run_command("-", input: text)
      == refusal("line 5: expected a time like 2027-01-04 or 2027-01-04 18:30, not 2027-01-66")
  })
}
