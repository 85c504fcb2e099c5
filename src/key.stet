// Draws the key at the foot of the poster, which says what each color and the leaves mean.
import unicode
import ./body
import ./crayon { Point, Sheet, ink, point }
import ./foliage
import ./kinds { Crayon, Palette }
import ./lettering

const text_size = 20.0
const row_height = 60.0
const symbol_width = 58.0
const gap = 40.0
const margin = 60.0
const max_label_columns = 28

type Symbol = segment(Crayon) | leaf
data Entry { symbol: Symbol, label: Text }

fn Entry.width(self) -> F64 { symbol_width + lettering.width_of(@label, text_size) + gap }

fn entries(palette: Palette) -> List<Entry> {
  var all = palette.crayons.map((kind, crayon) => Entry {
    symbol: :segment(crayon),
    label: unicode.truncate(palette.spelling(kind), max_label_columns, "..."),
  })

  all.push(Entry { symbol: :leaf, label: "doing nothing" })
  all
}

// Fills the rows about equally. Planning for a tenth to spare avoids a last row of one entry.
fn rows(all: [Entry], room: F64) -> List<List<Entry>> {
  total = all.sum(entry => entry.width())
  even_share = total / (total / (0.9 * room)).ceil()
  var filled = List<List<Entry>>(), used = room
  for entry in all {
    if used >= even_share or used + entry.width() > room {
      filled.push([])
      used = 0
    }

    filled[filled.size - 1].push(entry)
    used += entry.width()
  }

  filled
}

fn draw_entry(edit sheet: Sheet, entry: Entry, left: Point) {
  match entry.symbol {
    :segment(crayon) => body.draw_segment(edit sheet, left, left + point(46, -4), crayon.wax)
    :leaf => foliage.draw_sample(edit sheet, left)
  }

  middle = symbol_width + lettering.width_of(entry.label, text_size) / 2
  lettering.write(edit sheet, entry.label, left + point(middle, 8), text_size, ink)
}

// Returns the y where the key ends.
pub fn draw(edit sheet: Sheet, palette: Palette, poster_width: F64, top: F64) -> F64 {
  sheet.lines([point(margin, top), point(poster_width - margin, top)], "#e0b98a", 4)
  var y = top + 48
  for row in rows(entries(palette), poster_width - 2 * margin) {
    var x = (poster_width - row.sum(entry => entry.width()) + gap) / 2
    for entry in row {
      sheet.group("key", entry.label, (edit inner) => draw_entry(edit inner, entry, point(x, y)))
      x += entry.width()
    }

    y += row_height
  }

  y
}
