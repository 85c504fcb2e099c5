// Reads crayon writing back from its strokes, by finding the letter that each run of strokes is
// most like. It knows the alphabet's shapes, and uses none of the code that writes them.
import unicode
import ./alphabet
import ./crayon { Point, point }
import ./picture { Box, Mark }

// Lengths are in the alphabet's units, where a capital is 14 high.
const max_wobble = 2.2
const min_space = 7.0
const min_line_spacing = 16.0

const samples_per_stroke = 7

// Returns evenly spaced points along a stroke, so that it doesn't matter how it was built.
fn samples(stroke: [Point]) -> List<Point> {
  lengths = List.filled_by(stroke.size - 1, i => (stroke[i + 1] - stroke[i]).length())
  List.filled_by(samples_per_stroke, sample => {
    var left = lengths.sum() * F64(sample) / F64(samples_per_stroke - 1)
    for i, length in lengths {
      if left < length { return stroke[i].mix(stroke[i + 1], left / length) }
      left -= length
    }

    stroke[stroke.size - 1]
  })
}

data Glyph { character: Char, strokes: Size, shape: List<Point>, box: Box }

fn glyph(character: Char, written: Str, raised_by: F64 = 0) -> Glyph {
  strokes =
    written.replace("~", "").split(';').map(stroke => picture.pairs(stroke.replace(",", " ")))
  shape = strokes.flat_map(stroke => samples(stroke)).map(at => at - point(0, raised_by))
  Glyph {
    character,
    strokes: strokes.size,
    shape,
    box: picture.box_around(strokes.flat_map(stroke => stroke)),
  }
}

fn all_glyphs() -> List<Glyph> {
  var all = List<Glyph>()
  for code in 33..127 {
    character = Char(u8(code))
    if alphabet.letter_strokes(character) is some(written) { all.push(glyph(character, written)) }
  }

  for accent in "\u{300}\u{301}\u{302}\u{303}\u{308}\u{30c}".chars {
    written = alphabet.accent_strokes(accent) else panic("the alphabet has the common accents")
    all.extend([glyph(accent, written), glyph(accent, written, raised_by: 5)])
  }

  all.push(glyph('i', "0,6 0,14"))  // An accent replaces the dot.
  all
}

const glyphs = all_glyphs()

// `origin` is where the glyph's (0, 0) is, and `error` is how far its strokes stray on average.
data Sighting { glyph: Glyph, origin: Point, error: F64 }

// `ink` has the samples of the strokes that are still to be read.
fn sighting(glyph: Glyph, ink: [Point]) -> Sighting? {
  size = glyph.shape.size
  if ink.size < size { return none }
  var origin = point(0, 0)
  for i, at in glyph.shape { origin = origin + (ink[i] - at) / F64(size) }

  var error = 0.0
  for i, at in glyph.shape {
    distance = (ink[i] - at - origin).length()
    if distance > max_wobble { return none }
    error += distance / F64(size)
  }

  Sighting { glyph, origin, error }
}

// An R begins with a P, so more strokes win. Only its height tells a comma from an accent.
fn best_sighting(ink: [Point], previous: Sighting?) -> Sighting? {
  glyphs.filter_map(glyph => sighting(glyph, ink)).min_by(seen => {
    drift = previous.map(earlier => (seen.origin.y - earlier.origin.y).abs()) else 0
    (-seen.glyph.strokes, seen.error + if drift < min_line_spacing { drift / 10 } else { 0 })
  })
}

pub data Line { text: Text, box: Box }

// Reads marks whose capitals are `size` high. A stroke that's part of no letter is read as "#".
pub fn read_lines(marks: [Mark], size: F64) -> List<Line> {
  unit = size / 14
  ink = marks.flat_map(mark => samples(mark.points.map(at => at / unit)))
  var lines = List<Line>(), next = 0, right = 0.0
  var previous: Sighting? = none
  while next < marks.size {
    mark = marks[next]
    best = if mark.tag == "text" {
      none
    } else {
      best_sighting(ink[next * samples_per_stroke..], previous)
    }

    seen = best else {
      lines.push(Line { text: if mark.tag == "text" { mark.text } else { "#" }, box: mark.box() })
      previous = none
      next += 1
      continue
    }

    box = picture.extent(marks[next..next + seen.glyph.strokes])
    if not (previous is some(earlier)
        and (seen.origin.y - earlier.origin.y).abs() < min_line_spacing) {
      lines.push(Line { text: "", box })
      right = seen.origin.x
    }

    edit line = lines[lines.size - 1]
    if seen.glyph.character < '\u{300}' {
      if seen.origin.x - right > min_space { line.text.add(" ") }
      if seen.origin.x < right { line.text.add("#") }  // It's on top of the last letter.
      right = seen.origin.x + seen.glyph.box.right
    }

    line.text.push_char(seen.glyph.character)
    line.box = picture.box_around(line.box.corners() + box.corners())
    next += seen.glyph.strokes
    previous = seen
  }

  lines.map(line => Line { ..line, text: unicode.nfc(line.text) })
}
