// Draws the key at the foot of the poster, which says what each color and the leaves mean.
import unicode
import ./body
import ./crayon { Point, Sheet, ink, point }
import ./foliage
import ./kinds { Crayon, Palette }
import ./lettering

const text_size = 20.0
const row_height = 60.0
const line_height = 36.0
const symbol_width = 58.0
const gap = 40.0
pub const margin = 60.0
const max_label_characters = 80

type Symbol = segment(Crayon) | leaf
data Entry { symbol: Symbol, label: Text, lines: List<Text> }

fn text_width(text: Str) -> F64 { lettering.width_of(text, text_size) }

fn Entry.new(symbol: Symbol, label: Str, room: F64) -> Entry {
  Entry { symbol, label, lines: lettering.wrap(label, text_size, room - symbol_width - gap) }
}

fn Entry.width(self) -> F64 {
  symbol_width + (@lines.map(text_width).max() else panic("a label has a line")) + gap
}

fn shortened(kind: Str) -> Text {
  start = unicode.first_graphemes(kind, max_label_characters)
  if start == kind { kind } else { "{start}..." }
}

// No entry is wider than `room`.
fn entries(palette: Palette, room: F64) -> List<Entry> {
  var all = palette.crayons.map((kind, crayon) => {
    Entry.new(:segment(crayon), shortened(palette.spelling(kind)), room)
  })

  all.push(Entry.new(:leaf, "doing nothing", room))
  all
}

// Fills the rows about equally. Planning for a tenth to spare avoids a last row of one entry.
fn rows(all: [Entry], room: F64) -> List<List<Entry>> {
  total = all.sum(entry => entry.width())
  even_share = total / (total / (0.9 * room)).ceil()
  var filled = List<List<Entry>>(), used = room
  for entry in all {
    if used >= even_share or used + entry.width() > room {
      filled.push([])
      used = 0
    }

    filled[filled.size - 1].push(entry)
    used += entry.width()
  }

  filled
}

fn draw_entry(edit sheet: Sheet, entry: Entry, left: Point) {
  match entry.symbol {
    :segment(crayon) => body.draw_segment(edit sheet, left, left + point(46, -4), crayon)
    :leaf => foliage.draw_sample(edit sheet, left)
  }

  for index, line in entry.lines {
    at = left + point(symbol_width + text_width(line) / 2, 8 + F64(index) * line_height)
    lettering.write(edit sheet, line, at, text_size, ink)
  }
}

// Returns the y where the key ends.
pub fn draw(edit sheet: Sheet, palette: Palette, poster_width: F64, top: F64) -> F64 {
  sheet.lines([point(margin, top), point(poster_width - margin, top)], "#e0b98a", 4)
  room = poster_width - 2 * margin
  var y = top + 48
  for row in rows(entries(palette, room), room) {
    var x = (poster_width - row.sum(entry => entry.width()) + gap) / 2
    for entry in row {
      sheet.group("key", entry.label, (edit inner) => draw_entry(edit inner, entry, point(x, y)))
      x += entry.width()
    }

    most_lines = row.map(entry => entry.lines.size).max() else panic("a row has an entry")
    y += row_height + F64(most_lines - 1) * line_height
  }

  y
}
