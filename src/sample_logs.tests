// Logs for tests to read, and short ways to read one or to paint it.
import time
import ./days
import ./log { Entry, Log }
import ./parser { parse }
import ./poster

pub fn with_header(lines: Str) -> Log { parse("when,who,what\n{lines}") }

pub fn paint_log(
  text: Str,
  seed: u64 = 1,
  choice: days.Choice = days.whole_log,
  title: Str = "Us",
) -> Text {
  poster.paint(parse(text), title, seed, choice)
}

fn word_for(entry: Entry) -> Text {
  match entry {
    :deed(deed) => deed.job
    :away(_) => "(away)"
    :back(_) => "(back)"
  }
}

pub fn jobs(log: Log) -> List<Text> {
  log.people.map(person => "{person.name}: {person.entries.map(word_for).join("+")}")
}

pub fn complaint(text: Str) -> Text {
  _ = parse(text) catch problem { return "{problem}" }
  "none"
}

pub table Spelling | written: Str  | shown: Str    | person: Int {
  plain            | "Mary Jo"     | "Mary Jo"     | 0
  spaced           | " MARY   jo " | "MARY jo"     | 0
  accented         | "Zoë"         | "Zoë"         | 1
  decomposed       | "ZOE\u{308}"  | "ZOE\u{308}"  | 1
  unaccented       | "Zoe"         | "Zoe"         | 2
  punctuated       | "Al, \"Jr\";" | "Al, \"Jr\";" | 3
}

// `second` counts from the midnight that starts the date.
pub table Time | written: Str      | second: Int {
  unstated     | ""                | 43_200
  midnight     | " 00:00"          | 0
  evening      | "T18:30"          | 66_600
  last         | " 23:59:59"       | 86_399
  east         | "T01:00:00+02:00" | 3600
  west         | " 23:00:00-01:00" | 82_800
}

pub table Cell | written: Str {
  empty        | ""
  word         | "bins"
  list         | "wash, dry; put away"
  inches       | "6\" nails"
  commas       | "a, b, c, d, e, f, g"
  others       | "a; b; c; d; e; f | g | h | i | j | k"
}

pub table Separator | written: Str {
  comma             | ","
  semicolon         | ";"
  tab               | "\t"
  bar               | "|"
}

type Day = Int where 1 <= it <= 4
pub data Line { day: Day, time: Time, who: Spelling, job: Cell, kind: Cell }
pub type Lines = List<Line> where it.size > 0

pub data Style {
  separator: Separator,
  rotation: u8,
  quotes_all: Bool,
  is_spaced: Bool,
  is_windows: Bool,
  notes_heading: Cell,
}

pub fn Line.at(self) -> Int { (@day - 1) * 86_400 + @time.second }

pub fn Line.cells(self) -> List<Text> {
  ["1970-01-0{@day}{@time.written}", @who.written, @job.written, @kind.written, "a note"]
}

pub fn Style.header(self) -> List<Text> {
  ["when", "Who", " WHAT", "kind", "notes {@notes_heading.written}"]
}

pub fn written(rows: [List<Text>], style: Style) -> Text { as_csv([style.header()] + rows, style) }

pub fn as_csv(rows: [List<Text>], style: Style) -> Text {
  gap = style.separator.written + if style.is_spaced { " " } else { "" }
  var text = ""
  for cells in rows {
    first = Int(style.rotation) % cells.size
    quoted = (cells[first..] + cells[..first]).map(cell => {
      needs_quotes = style.quotes_all or cell.contains(style.separator.written)
      if needs_quotes { "\"{cell.replace("\"", "\"\"")}\"" } else { "{cell}" }
    })

    text.add(quoted.join(gap) + if style.is_windows { "\r\n" } else { "\n" })
  }

  text
}

pub table LineBreak | written: Str {
  lf                | "\n"
  cr_lf             | "\r\n"
  cr                | "\r"
}

// Returns the log with its own line ends, and then with LF throughout.
pub fn both_ways(lines: [(Text, LineBreak)]) -> (Text, Text) {
  var mixed = "", plain = ""
  for (line, end) in lines {
    // An LF straight after a CR would be part of that line end, and not one of its own.
    is_ambiguous = mixed.ends_with("\r") and line.is_empty() and end is :lf
    mixed.add(line + if is_ambiguous { "\r\n" } else { end.written })
    plain.add(line + "\n")
  }

  (mixed, plain)
}

// Counts from 0 for 1 January 2026.
pub fn date_from_2026(day: Int) -> time.Date {
  time.Date { year: 2026, month: 1, day: 1 }.plus_days(day) else panic("it's within the calendar")
}
