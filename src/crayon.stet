// Makes crayon marks in SVG. The wobble and the scribble are real geometry, and a filter adds the
// paper's grain, so a viewer without filters still shows a drawing.
import markup
import math { tau }
import random
import vectors

pub type Point = vectors.Vec2<F64>

pub const paper = "#fffaf0"
pub const ink = "#35302e"

pub fn point(x: F64, y: F64) -> Point { vectors.vec2(x, y) }

// Angles are in radians, clockwise from straight up.
pub fn heading(angle: F64) -> Point { point(angle.sin(), -angle.cos()) }

pub fn oval(center: Point, half_width: F64, half_height: F64) -> List<Point> {
  List.filled_by(12, i => center + heading(tau * F64(i) / 12).times(point(half_width, half_height)))
}

// Places a drawing's points around `origin`. With a `side` of -1, it's mirrored.
pub fn around(origin: Point, side: F64, points: [(F64, F64)]) -> List<Point> {
  points.map(((x, y)) => origin + point(x * side, y))
}

pub fn number(value: F64) -> Text { "{value.round_to(1)}" }
pub fn pair(at: Point) -> Text { "{number(at.x)} {number(at.y)}" }

// Returns path data for a Catmull-Rom curve through all of the points.
fn curve_through(points: [Point]) -> Text {
  var path = "M{pair(points[0])}"
  for i in 1..points.size {
    leaving = (points[i] - points[max(i - 2, 0)]) / 6
    arriving = (points[min(i + 1, points.size - 1)] - points[i - 1]) / 6
    path.add("C{pair(points[i - 1] + leaving)} {pair(points[i] - arriving)} {pair(points[i])}")
  }

  path
}

fn corners(points: [Point]) -> Text { "M{points.map(pair).join(" ")}" }

// Returns the two outermost places where the outline crosses the line `normal.dot(p) == level`.
fn span_at(outline: [Point], normal: Point, level: F64) -> (Point, Point)? {
  var crossings = List<Point>()
  for i, from in outline {
    to = outline[(i + 1) % outline.size]
    (a, b) = (normal.dot(from) - level, normal.dot(to) - level)
    if (a < 0) != (b < 0) { crossings.push(from.mix(to, a / (a - b))) }
  }

  (try crossings.min_by(at => normal.cross(at)), try crossings.max_by(at => normal.cross(at)))
}

// Later marks cover earlier ones.
pub type Sheet { marks: Html = "", hand: random.Rng }

pub fn Sheet.new(seed: u64) -> Sheet { Sheet { hand: random.new(seed) } }

pub fn Sheet.add(edit self, mark: Html) { @marks.add(mark) }

pub fn Sheet.between(edit self, low: F64, high: F64) -> F64 { low + (high - low) * @hand.float() }

pub fn Sheet.near(edit self, at: Point, wobble: F64) -> Point {
  at + point(@between(-wobble, wobble), @between(-wobble, wobble))
}

// Returns the marks that `draw` makes, and leaves them off the sheet.
pub fn Sheet.aside(edit self, draw: fn(edit Sheet)) -> Html {
  earlier = replace(edit @marks, "")
  draw(edit self)
  replace(edit @marks, earlier)
}

// Names the marks that `draw` makes. A browser shows the title when the pointer is over them.
pub fn Sheet.group(edit self, class: Str, title: Str, draw: fn(edit Sheet)) {
  inner = @aside(draw)
  @add("<g class=\"{class}\"><title>{title}</title>\n{inner}</g>\n")
}

fn Sheet.stroke(edit self, path: Str, wax: Str, width: F64) {
  @add("<path d=\"{path}\" stroke=\"{wax}\" stroke-width=\"{number(width)}\"/>\n")
}

// A smooth line that passes close to each point.
pub fn Sheet.curve(edit self, points: [Point], wax: Str, width: F64) {
  wobbly = points.map(at => @near(at, width * 0.22))
  @stroke(curve_through(wobbly), wax, width)
}

// Lines from point to point, as straight as a small hand can make them.
pub fn Sheet.lines(edit self, points: [Point], wax: Str, width: F64) {
  var path = ""
  for i in 1..points.size {
    (from, to) = (points[i - 1], points[i])
    wobble = min((to - from).length() * 0.03, 4)
    middle = [@near(from.mix(to, 0.35), wobble), @near(from.mix(to, 0.7), wobble)]
    path.add(curve_through([from, middle[0], middle[1], to]))
  }

  @stroke(path, wax, width)
}

// Colors a shape in with one back-and-forth stroke, which doesn't quite stay inside the lines.
pub fn Sheet.scribble(edit self, outline: [Point], wax: Str, width: F64) {
  normal = heading(@between(-0.9, -0.5))
  levels = outline.map(at => normal.dot(at))
  var level = (levels.min() else return) + width * 0.3
  var turns = List<Point>()
  while span_at(outline, normal, level) is some((left, right)) {
    turns.push(@near(if turns.size % 2 == 0 { left } else { right }, width * 0.45))
    level += width * @between(0.7, 1.55)
  }

  if turns.size > 1 { @stroke(corners(turns), wax, width) }
}

pub fn Sheet.fill(edit self, outline: [Point], wax: Str, opacity: F64 = 1) {
  @add("<path d=\"{corners(outline)}Z\" fill=\"{wax}\" opacity=\"{opacity.to_fixed(2)}\"/>\n")
}

// Colors a shape in, so that it hides what's behind it.
pub fn Sheet.color_in(edit self, outline: [Point], wax: Str, width: F64) {
  @fill(outline, paper)
  @fill(outline, wax, 0.55)
  @scribble(outline, wax, width)
}

// Goes around a rounded shape, and overshoots the start.
pub fn Sheet.ring(edit self, outline: [Point], wax: Str, width: F64) {
  @curve(outline + outline[..2], wax, width)
}

pub fn Sheet.dot(edit self, at: Point, wax: Str, width: F64) {
  @stroke(corners([at, at + point(0.3, 0.3)]), wax, width)
}

// Returns the whole SVG file.
pub fn Sheet.finish(self, title: Str, width: Int, height: Int) -> Text {
  file: Html = """
    <svg xmlns="http://www.w3.org/2000/svg" viewBox="0 0 {width} {height}">
    <title>{title}</title>
    <filter id="wax" filterUnits="userSpaceOnUse" x="0" y="0" width="{width}" height="{height}">
    <feTurbulence type="fractalNoise" baseFrequency="0.09" numOctaves="2" result="bumps"/>
    <feDisplacementMap in="SourceGraphic" in2="bumps" scale="3" xChannelSelector="R" yChannelSelector="G" result="rough"/>
    <feTurbulence type="fractalNoise" baseFrequency="0.3 0.62" numOctaves="2" seed="7"/>
    <feColorMatrix values="0 0 0 0 0 0 0 0 0 0 0 0 0 0 0 0 0 0 -3.4 2.75"/>
    <feComposite in="rough" operator="in"/>
    </filter>
    <rect width="{width}" height="{height}" fill="{paper}"/>
    <g filter="url(#wax)" fill="none" stroke-linecap="round" stroke-linejoin="round">
    {@marks}</g>
    </svg>

    """
  file.xml()
}
