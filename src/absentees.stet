// Names those who were away for all of the poster's time, and so have no insect.
import ./crayon { Sheet, ink, point }
import ./key { margin }
import ./lettering

const text_size = 26.0
const line_height = 56.0  // Enough for an accented capital under a g.

fn text_width(text: Str) -> F64 { lettering.width_of(text, text_size) }

// Each name is written by itself, so that one that needs a font, or reads from right to left,
// changes no other. A name is only split if it's wider than `room`.
fn pieces(names: [Text], room: F64) -> List<Text> {
  var all: List<Text> = ["Away:"]
  for index, name in names {
    listed = if index + 1 < names.size { "{name}," } else { name }
    if text_width(listed) <= room {
      all.push(listed)
    } else {
      all.append(lettering.wrap(listed, text_size, room))
    }
  }

  all
}

// Fills each line with as many pieces as fit, with a space between them.
fn lines(all: [Text], room: F64) -> List<List<Text>> {
  var filled = List<List<Text>>(), used = room
  for piece in all {
    if used + text_width(piece) > room {
      filled.push([])
      used = 0
    }

    filled[filled.size - 1].push(piece)
    used += text_width(piece) + text_width(" ")
  }

  filled
}

fn write_line(edit sheet: Sheet, line: [Text], middle: F64, baseline: F64) {
  space = text_width(" ")
  var left = middle - (line.sum(text_width) + F64(line.size - 1) * space) / 2
  for piece in line {
    width = text_width(piece)
    lettering.write(edit sheet, piece, point(left + width / 2, baseline), text_size, ink)
    left += width + space
  }
}

// Returns the y where the list ends.
pub fn draw(edit sheet: Sheet, names: [Text], poster_width: F64, top: F64) -> F64 {
  if names.is_empty() { return top }
  room = poster_width - 2 * margin
  filled = lines(pieces(names, room), room)
  sheet.group("absent", "Away: {names.join(", ")}", (edit inner) => {
    for index, line in filled {
      write_line(edit inner, line, poster_width / 2, top + 40 + F64(index) * line_height)
    }
  })

  top + F64(filled.size) * line_height + 10
}
