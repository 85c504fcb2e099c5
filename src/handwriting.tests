// Reads crayon writing back from its strokes, by finding the letters that they're most like.
// It knows the alphabet's shapes, and uses none of the code that writes them.
import unicode
import ./alphabet
import ./crayon { Point, point }
import ./picture { Box, Mark }

// Lengths are in the alphabet's units, where a capital is 14 high.
const max_wobble = 2.5
const min_space = 7.0
const min_line_spacing = 16.0

const samples_per_stroke = 7

// Returns evenly spaced points along a stroke, so that it doesn't matter how it was built.
fn samples(stroke: [Point]) -> List<Point> {
  lengths = List.filled_by(stroke.size - 1, i => (stroke[i + 1] - stroke[i]).length())
  List.filled_by(samples_per_stroke, sample => {
    var left = lengths.sum() * F64(sample) / F64(samples_per_stroke - 1)
    for i, length in lengths {
      if left < length { return stroke[i].mix(stroke[i + 1], left / length) }
      left -= length
    }

    stroke[stroke.size - 1]
  })
}

data Glyph { character: Char, strokes: Size, shape: List<Point>, box: Box }

fn glyph(character: Char, written: Str, raised_by: F64 = 0) -> Glyph {
  strokes =
    written.replace("~", "").split(';').map(stroke => picture.pairs(stroke.replace(",", " ")))
  shape = strokes.flat_map(stroke => samples(stroke)).map(at => at - point(0, raised_by))
  Glyph {
    character,
    strokes: strokes.size,
    shape,
    box: picture.box_around(strokes.flat_map(stroke => stroke)),
  }
}

fn all_glyphs() -> List<Glyph> {
  var all = List<Glyph>()
  for code in 33..127 {
    character = Char(u8(code))
    if alphabet.letter_strokes(character) is some(written) { all.push(glyph(character, written)) }
  }

  for accent in "\u{300}\u{301}\u{302}\u{303}\u{308}\u{30c}".chars {
    written = alphabet.accent_strokes(accent) else panic("the alphabet has the common accents")
    all.extend([glyph(accent, written), glyph(accent, written, raised_by: 5)])
  }

  all.push(glyph('i', "0,6 0,14"))  // An accent replaces the dot.
  all
}

const glyphs = all_glyphs()

// `origin` is where the glyph's (0, 0) is, and `error` adds up the squares of how far it strays.
data Sighting { glyph: Glyph, origin: Point, error: F64 }

// `ink` has the samples of the strokes that are still to be read.
fn sighting(glyph: Glyph, ink: [Point]) -> Sighting? {
  size = glyph.shape.size
  if ink.size < size { return none }
  var origin = point(0, 0)
  for i, at in glyph.shape { origin = origin + (ink[i] - at) / F64(size) }

  var error = 0.0
  for i, at in glyph.shape {
    distance = (ink[i] - at - origin).length()
    if distance > max_wobble { return none }
    error += distance * distance
  }

  Sighting { glyph, origin, error }
}

// Returns how far a glyph is above or below the one before it, if they're on the same line.
fn drift(previous: Sighting?, seen: Sighting) -> F64? {
  distance = (seen.origin.y - (try previous).origin.y).abs()
  if distance < min_line_spacing { distance } else { none }
}

// One way to read the strokes so far, which ends with the glyph `last` or with a stray stroke.
data Reading { cost: F64, last: Sighting? }

fn Reading.strokes(self) -> Size { @last?.glyph.strokes else 1 }

// Returns the cheapest reading of the first n strokes, for each n. A c and the stem of an h can
// pass for a d, so glyphs can't be chosen one at a time. Each has a cost, or an i would be a stem
// and a period, and so does drift, since only its height tells a comma from an accent.
fn readings(ink: [Point]) -> List<Reading> {
  strokes = ink.size / samples_per_stroke
  var best = List.filled(strokes + 1, Reading { cost: F64.infinity(), last: none })
  best[0].cost = 0
  for done in 0..strokes {
    so_far = best[done]
    var options: List<Reading> = [Reading { cost: so_far.cost + 1000, last: none }]
    for seen in glyphs.filter_map(glyph => sighting(glyph, ink[done * samples_per_stroke..])) {
      cost = so_far.cost + 8 + seen.error + (drift(so_far.last, seen) else min_line_spacing)
      options.push(Reading { cost, last: seen })
    }

    for option in options {
      if option.cost < best[done + option.strokes()].cost { best[done + option.strokes()] = option }
    }
  }

  best
}

// The first glyph on a line has none before it to give its height, so this goes by the next one.
// With neither, an apostrophe has just the shape of a comma, and is taken for one.
fn reread(first: Sighting, ink: [Point], next: Sighting?) -> Sighting {
  alike = glyphs.filter(glyph => glyph.strokes == first.glyph.strokes)
  options = alike.filter_map(glyph => sighting(glyph, ink))
  options.min_by(seen => {
    tie_break = if seen.glyph.character == '\'' { 1e-6 } else { 0.0 }
    seen.error + (drift(next, seen) else min_line_spacing) + tie_break
  }) else panic("the first reading is among them")
}

// Splits the marks into glyphs. Those that are part of none have no sighting.
fn letters(marks: [Mark], size: F64) -> List<(List<Mark>, Sighting?)> {
  ink = marks.flat_map(mark => samples(mark.points.map(at => at * 14 / size)))
  best = readings(ink)
  var found = List<(List<Mark>, Sighting?)>(), end = marks.size
  while end > 0 {
    start = end - best[end].strokes()
    var sighted = best[end].last
    if sighted is some(seen) and drift(best[start].last, seen) is none {
      sighted = reread(seen, ink[start * samples_per_stroke..], found.last()?.1)
    }

    found.push((copy marks[start..end], sighted))
    end = start
  }

  found.reversed()
}

pub data Line { text: Text, box: Box }

// Reads marks whose capitals are `size` high. A stray stroke is read as "#", and so is a letter
// that's on top of the last one.
pub fn read_lines(marks: [Mark], size: F64) -> List<Line> {
  var lines = List<Line>(), right = 0.0
  var previous: Sighting? = none
  for (strokes, sighted) in letters(marks, size) {
    box = picture.extent(strokes)
    seen = sighted else {
      lines.push(Line { text: if strokes[0].tag == "text" { strokes[0].text } else { "#" }, box })
      previous = none
      continue
    }

    if drift(previous, seen) is none {
      lines.push(Line { text: "", box })
      right = seen.origin.x
    }

    edit line = lines[lines.size - 1]
    is_accent = seen.glyph.character >= '\u{300}'
    if not is_accent {
      if seen.origin.x - right > min_space { line.text.add(" ") }
      if seen.origin.x < right { line.text.add("#") }
      right = seen.origin.x + seen.glyph.box.right
    }

    line.text.push_char(seen.glyph.character)
    line.box = picture.box_around(line.box.corners() + box.corners())
    previous = seen
  }

  lines.map(line => Line { ..line, text: unicode.nfc(line.text) })
}
