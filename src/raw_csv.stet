// Repairs CSV as people write it, with any line ends, blank lines and bare quote marks. It knows
// nothing about a log's columns.
import csv

pub const separators: List<csv.Separator> = [',', ';', '\t', '|']

const leniency = csv.Leniency { quotes: :allow_bare, trim_around_quotes: true }
const byte_order_mark = "\u{feff}"
const blanks = ascii_set(" \t")

// LF, CRLF and CR each end one line, even in a quoted cell. This is done to a log first, so the
// rest of the reading only knows LF.
pub fn with_lf_ends(text: Str) -> Text { text.replace("\r\n", "\n").replace("\r", "\n") }

// The reader only skips a line that's really empty. Line numbers and quoted cells stay as they are.
fn with_blank_lines_emptied(text: Str) -> Text {
  var kept = "", rest = text.trim_prefix(byte_order_mark), is_in_quotes = false
  while not rest.is_empty() {
    line = rest[..rest.find('\n').map(end => end + 1) else rest.size]
    bare = line.trim_chars(blanks)
    kept.add(if not is_in_quotes and bare is "" | "\n" { bare } else { line })
    if line.count("\"") % 2 == 1 { is_in_quotes = not is_in_quotes }
    rest = rest[line.size..]
  }

  kept
}

// Quote marks only come in pairs once the bare ones have been repaired, so that's done first.
pub fn repair(text: Str, separator: csv.Separator) -> Text {
  with_blank_lines_emptied(csv.repair(text, separator, leniency))
}

// Returns no cells if the row can't be read with this separator.
pub fn first_row(text: Str, separator: csv.Separator) -> List<Text> {
  repaired = repair(text, separator)
  var rows = csv.reader(repaired, separator)
  has_row = rows.next() catch csv.ParseError(_) { false }
  if has_row { rows.row } else { [] }
}

// To CSV, two stray quote marks make one cell of all that's between them. If that takes in another
// row, the cell has both a line break and a separator.
pub fn has_swallowed_a_line(row: [Text], separator: csv.Separator) -> Bool {
  row.any(cell => cell.has(separator) and cell.has('\n'))
}

// This is for a log whose header can't be found with any separator. It will be refused, and a guess
// helps to say why.
pub fn guess_separator(text: Str) -> csv.Separator {
  lines = text.trim_prefix(byte_order_mark).split('\n').filter(line => not line.is_blank())
  separators.first_where(separator => has_swallowed_a_line(first_row(text, separator), separator))
    else csv.guess_separator(lines.join("\n"))
}
