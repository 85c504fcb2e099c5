// Reads marks back from a finished SVG, so that tests can judge where the wax is, and not just
// what a group is called.
import ./crayon { Point, point }

pub data Box { left: F64, top: F64, right: F64, bottom: F64 }

pub fn box_around(points: [Point]) -> Box {
  var box = Box { left: points[0].x, top: points[0].y, right: points[0].x, bottom: points[0].y }
  for at in points {
    box = Box {
      left: min(box.left, at.x),
      top: min(box.top, at.y),
      right: max(box.right, at.x),
      bottom: max(box.bottom, at.y),
    }
  }

  box
}

pub fn Box.center(self) -> Point { point(@left + @right, @top + @bottom) / 2 }
pub fn Box.width(self) -> F64 { @right - @left }
pub fn Box.height(self) -> F64 { @bottom - @top }
pub fn Box.corners(self) -> List<Point> { [point(@left, @top), point(@right, @bottom)] }
pub fn Box.has(self, at: Point) -> Bool { @left <= at.x <= @right and @top <= at.y <= @bottom }
pub fn Box.contains(self, inner: Box) -> Bool { inner.corners().all(corner => @has(corner)) }

pub fn Box.grown(self, by: F64) -> Box {
  Box { left: @left - by, top: @top - by, right: @right + by, bottom: @bottom + by }
}

pub fn Box.overlaps(self, other: Box) -> Bool {
  @left < other.right and other.left < @right and @top < other.bottom and other.top < @bottom
}

// A path has the points that it passes through, a line has its two ends, and text has two corners
// of the room that a font takes. `stroke` and `fill` are empty if there's none.
pub data Mark {
  tag: Text,
  points: List<Point>,
  stroke: Text,
  fill: Text,
  thickness: F64,
  text: Text,
}

pub fn Mark.box(self) -> Box { box_around(@points).grown(@thickness / 2) }

pub fn extent(marks: [Mark]) -> Box { box_around(marks.flat_map(mark => mark.box().corners())) }

pub fn between(text: Str, opening: Str, closing: Str) -> Text {
  (_, some(rest)) = text.cut_text(opening) else panic("{opening} is missing")
  rest.cut_text(closing).0
}

fn attribute(element: Str, name: Str) -> Text {
  if element.contains(" {name}=\"") { between(element, " {name}=\"", "\"") } else { "" }
}

fn number(text: Str) -> F64 { text.to_float() else panic("{text} isn't a number") }
fn number_at(element: Str, name: Str) -> F64 { number(attribute(element, name)) }

pub fn pairs(text: Str) -> List<Point> {
  numbers = text.words().map(number)
  List.filled_by(numbers.size / 2, i => point(numbers[2 * i], numbers[2 * i + 1]))
}

// Leaves out a curve's control points.
fn path_points(path: Str) -> List<Point> {
  var points = List<Point>()
  for subpath in path.trim_prefix("M").trim_suffix("Z").split('M') {
    for index, part in subpath.split('C').list() {
      points.extend(pairs(part)[if index == 0 { 0 } else { 2 }..])
    }
  }

  points
}

fn text_corners(element: Str) -> List<Point> {
  at = point(number_at(element, "x"), number_at(element, "y"))
  (width, size) = (number_at(element, "textLength"), number_at(element, "font-size"))
  left = if attribute(element, "text-anchor") == "middle" { -width / 2 } else { 0 }
  [at + point(left, -0.9 * size), at + point(left + width, 0.25 * size)]
}

fn read_mark(element: Str) -> Mark? {
  tag = element.cut(' ').0
  points: List<Point> = match tag {
    "path" => path_points(attribute(element, "d"))
    "line" => [1, 2].map(end => point(number_at(element, "x{end}"), number_at(element, "y{end}")))
    "text" => text_corners(element)
    else => return none
  }

  (stroke, fill) = (attribute(element, "stroke"), attribute(element, "fill"))
  thickness = if stroke.is_empty() { 0.0 } else { number_at(element, "stroke-width") }
  Mark { tag, points, stroke, fill, thickness, text: element.cut('>').1?.trim() else "" }
}

// Returns the marks in the order that they're painted.
pub fn marks_in(source: Str) -> List<Mark> { source.split('<').filter_map(read_mark) }

// `source` stops at the end of the first group inside this one, if there is one.
pub data Group { title: Text, source: Text }

pub fn Group.marks(self) -> List<Mark> { marks_in(@source) }

pub fn groups(svg: Str, class: Str) -> List<Group> {
  svg.split_text("<g class=\"{class}\">").list()[1..].map(part => Group {
    title: between(part, "<title>", "</title>"),
    source: between(part, "</title>", "</g>"),
  })
}

pub fn titles(svg: Str, class: Str) -> List<Text> { groups(svg, class).map(group => group.title) }

// The sky, the grass and the heading are painted before any group.
pub fn scenery_marks(svg: Str) -> List<Mark> { marks_in(between(svg, "</defs>", "<g class=")) }

// A segment's band runs from its lower joint to its upper one, in its color.
pub fn Group.band(self) -> Mark {
  @marks().first_where(mark => mark.tag == "line") else panic("a segment has a band")
}

// Splits an entry of the key into its segment, if it has one, and its words. A segment ends with
// its band and then its outline.
pub fn Group.symbol_and_words(self) -> (List<Mark>, List<Mark>) {
  marks = @marks()
  start = marks.find_where(mark => mark.tag == "line").map(band => band + 2) else 0
  (copy marks[..start], copy marks[start..])
}

// A copy of a drawing that's defined elsewhere. `base` is where its (0, 0) is put.
pub data Stamp { base: Point, scale: F64, wax: Text, box: Box }

// Returns the marks of each drawing that may be copied, by its reference.
pub fn definitions(svg: Str) -> Map<Text, List<Mark>> {
  Map.of(
    svg.split_text("<defs>").list()[1..],
    part => ("#{attribute(part, "id")}", marks_in(part.cut_text("</defs>").0)),
  )
}

pub fn Group.stamps(self, defined: Map<Text, List<Mark>>) -> List<Stamp> {
  @source.split_text("<use").list()[1..].map(element => {
    marks = defined.get(attribute(element, "href")) else panic("what's used is defined")
    base = pairs(between(element, "translate(", ")"))[0]
    turn = number(between(element, "rotate(", ")")).to_radians()
    scale = number(between(element, "scale(", ")"))
    (across, down) = (point(turn.cos(), turn.sin()), point(-turn.sin(), turn.cos()))
    wax = marks.last_where(mark => mark.fill != "") else panic("a drawing is colored in")
    outline = wax.points.map(at => base + (across * at.x + down * at.y) * scale)
    Stamp { base, scale, wax: wax.fill, box: box_around(outline) }
  })
}

// Returns how many full-grown pieces of foliage these come to.
pub fn area(pieces: [Stamp]) -> F64 { pieces.sum(piece => piece.scale * piece.scale) }

pub data Clump { pieces: List<Stamp> = [], twigs: List<Mark> = [] }

// Returns a clump for each of someone's joints. A shrub's joints come up twice, behind its body and
// in front.
pub fn clumps(svg: Str, name: Str, joints: Size) -> List<Clump> {
  defined = definitions(svg)
  var found = List.filled(joints, Clump {})
  for index, group in groups(svg, "foliage").filter(group => group.title.starts_with(name)) {
    edit clump = found[index % joints]
    clump.pieces.append(group.stamps(defined))
    clump.twigs.append(group.marks())
  }

  found
}

// Returns the part of the picture that a viewer shows.
pub fn page_of(svg: Str) -> Box {
  [corner, size] = pairs(attribute(svg, "viewBox")) else panic("a viewBox has four numbers")
  box_around([corner, corner + size])
}

test "a curve's control points aren't part of its mark" {
  marks = marks_in(`<path d="M0 0C90 90 -90 -90 6 12M6 12 8 -2" stroke="red" stroke-width="2"/>`)
  expect marks[0].points == [point(0, 0), point(6, 12), point(6, 12), point(8, -2)]
  expect extent(marks) == Box { left: -1, top: -3, right: 9, bottom: 13 }
}
