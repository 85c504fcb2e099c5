// Writes words in crayon. Their widths are known in advance, so the layout can leave room for them.
import unicode
import ./alphabet { baseline }
import ./crayon { Point, Sheet, number, point }

// These are in the alphabet's units.
const letter_gap = 3.4
const space_width = 4.6
const font_column_width = 11.0

data Stroke { points: List<Point>, is_curved: Bool }
data Letter { strokes: List<Stroke>, width: F64 }

fn parse_point(text: Str) -> Point? {
  (x, y) = text.cut(',')
  point(try x.to_float(), try (try y).to_float())
}

fn parse_strokes(text: Str, offset: Point) -> List<Stroke> {
  text.split(';').map(stroke => Stroke {
    points: stroke.trim()
      .trim_prefix("~")
      .words()
      .map(word => offset + (parse_point(word) else panic("the alphabet has only x,y points"))),
    is_curved: stroke.contains("~"),
  })
}

// Returns none if the alphabet lacks any of the characters.
fn spell(text: Str) -> List<Letter>? {
  var letters = List<Letter>(), base = ' '
  for character in unicode.nfd(text).chars {
    if alphabet.accent_strokes(character) is some(accent) {
      if not unicode.is_letter(base) { return none }
      edit letter = letters[letters.size - 1]
      if base == 'i' { letter.strokes.truncate(1) }  // The accent replaces the dot.
      is_tall = letter.strokes.any(stroke => stroke.points.any(at => at.y < 4))
      letter.strokes.append(
        parse_strokes(accent, point(letter.width / 2, if is_tall { -5 } else { 0 }))
      )
    } else if character == ' ' {
      letters.push(Letter { strokes: [], width: space_width })
    } else {
      strokes = parse_strokes(try alphabet.letter_strokes(character), point(0, 0))
      rightmost = strokes.flat_map(stroke => stroke.points.map(at => at.x)).max()
      letters.push(Letter { strokes, width: rightmost else panic("a letter has points") })
    }

    base = character
  }

  letters
}

// `size` is the height of a capital letter.
pub fn width_of(text: Str, size: F64) -> F64 {
  units = match spell(text) {
    some(letters) => letters.sum(letter => letter.width + letter_gap)
    none => F64(unicode.display_width(text)) * font_column_width
  }

  units * size / baseline
}

// Joined consonants count as one character however many there are, so it may not fit on a line.
fn unbreakable_parts(text: Str, size: F64, room: F64) -> List<Text> {
  unicode.graphemes(text).list().flat_map(whole => {
    if width_of(whole, size) > room { whole.chars.map(part => "{part}") } else { ["{whole}"] }
  })
}

// Breaks at a space if there is one, and otherwise inside the word. It measures whole lines, since
// one letter that needs a font changes the width of all the others.
pub fn wrap(text: Str, size: F64, room: F64) -> List<Text> {
  var lines = List<Text>(), line = ""
  for character in unbreakable_parts(text, size, room) {
    while character != " " and not line.is_empty() and width_of(line + character, size) > room {
      (full, carried) = line.cut_last(' ')
      lines.push(full.trim_end())
      line = carried else ""
    }

    line.add(character)
  }

  lines.push(line.trim_end())
  lines
}

// Writes one line, centered on `at`, which is on its baseline. A line that the alphabet can't spell
// is left to the viewer's fonts, and fitted to the width that `width_of` promised.
pub fn write(edit sheet: Sheet, text: Str, at: Point, size: F64, wax: Str) {
  write_in_colors(edit sheet, text, at, size, [wax])
}

// The same, with a change of crayon for each letter.
pub fn write_in_colors(edit sheet: Sheet, text: Str, at: Point, size: F64, waxes: [Text]) {
  require not waxes.is_empty()

  width = width_of(text, size)
  letters = spell(text) else {
    sheet.add("""
      <text x="{number(at.x)}" y="{number(at.y)}" font-size="{number(size * 1.3)}" fill="{waxes[0]}"
       textLength="{number(width)}" lengthAdjust="spacingAndGlyphs" text-anchor="middle"
       font-family="'Comic Sans MS', sans-serif" font-weight="bold">{text}</text>

      """)
    return
  }

  unit = size / baseline
  thickness = 1.2 + size * 0.115
  var left = at.x - width / 2 + letter_gap * unit / 2
  for index, letter in letters {
    wax = waxes[index % waxes.size]
    foot = point(left, at.y + sheet.between(-0.7, 0.7) * unit)
    slant = sheet.between(-0.08, 0.08)
    for stroke in letter.strokes {
      points =
        stroke.points.map(p => foot + point(p.x + slant * (baseline - p.y), p.y - baseline) * unit)
      if points.size == 1 {
        sheet.dot(points[0], wax, thickness * 1.25)
      } else if stroke.is_curved {
        sheet.curve(points, wax, thickness)
      } else {
        sheet.lines(points, wax, thickness)
      }
    }

    left += (letter.width + letter_gap) * unit
  }
}
