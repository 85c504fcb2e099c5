// Draws the bark and leaves that sprout from a joint.
import math { pi, tau }
import ./crayon { Point, Sheet, point }
import ./growth { Foliage, leaf_length }
import ./lineup { Figure, Lineup }

// Every clump goes through these in the same order, so a bigger one has all that a smaller one has.
table Piece | wax: Str  | edge: Str {
  leaf      | "#4caf3f" | "#1f6b2a"
  lime_leaf | "#9ccb3b" | "#3f7d20"
  bark      | "#96602f" | "#53321a"
  dark_leaf | "#23843f" | "#14502a"
  pale_leaf | "#6fc454" | "#1f6b2a"
  old_leaf  | "#7c9c2c" | "#44601a"
  ivy_leaf  | "#37a04c" | "#14502a"
}

// A piece is drawn pointing up from (0, 0). Its shape is given in leaf lengths.
fn shape(points: [(F64, F64)]) -> List<Point> { points.map(((x, y)) => point(x, -y) * leaf_length) }

fn draw_leaf(edit sheet: Sheet, piece: Piece) {
  right = shape([(0, 0.1), (0.2, 0.26), (0.26, 0.5), (0.17, 0.77), (0, 1)])
  left = right.map(at => point(-at.x, at.y))
  sheet.color_in(right + left.reversed(), piece.wax, 4)
  sheet.curve(right, piece.edge, 2.4)
  sheet.curve(left, piece.edge, 2.4)
  sheet.curve(shape([(0, 0), (0.02, 0.4), (0, 0.75)]), piece.edge, 2.2)
}

fn draw_bark(edit sheet: Sheet, piece: Piece) {
  slab = shape([
    (-0.07, 0),
    (-0.13, 0.4),
    (-0.34, 0.66),
    (-0.24, 0.74),
    (-0.1, 0.6),
    (-0.08, 0.92),
    (0.02, 0.82),
    (0.12, 0.95),
    (0.16, 0.45),
    (0.08, 0),
  ])
  sheet.color_in(slab, piece.wax, 4)
  sheet.lines(slab, piece.edge, 2.4)
  sheet.curve(shape([(0, 0.15), (0.05, 0.4), (0.01, 0.65)]), piece.edge, 2)
}

// Each kind of piece is drawn once, and clumps refer to it.
pub fn define_pieces(edit sheet: Sheet) {
  for piece in Piece.all {
    marks = sheet.aside((edit inner) => {
      if piece is :bark { draw_bark(edit inner, piece) } else { draw_leaf(edit inner, piece) }
    })

    sheet.add("<defs><g id=\"piece-{Int(piece)}\">{marks}</g></defs>\n")
  }
}

fn place(edit sheet: Sheet, piece: Piece, base: Point, degrees: F64, size: F64) {
  transform = "translate({crayon.pair(base)}) rotate({crayon.number(degrees)}) scale({size})"
  sheet.add("<use href=\"#piece-{Int(piece)}\" transform=\"{transform}\"/>\n")
}

// One leaf, lying on its side, for the key.
pub fn draw_sample(edit sheet: Sheet, base: Point) { place(edit sheet, :leaf, base, 80, 1) }

// Only a shrub has foliage in front, and just one piece in eight, so that its stripes show through.
// They can't always be counted, since its folds can also cover each other.
pub type Layer = behind | in_front

fn layer_of(figure: Figure, piece: Int) -> Layer {
  if figure.posture is :crouching and piece % 8 == 7 { :in_front } else { :behind }
}

// Pieces alternate between the two sides of the body, and the golden ratio spreads them evenly.
fn angle_of(piece: Int, joint: Int) -> F64 {
  side = if (piece + joint) % 2 == 0 { 1.0 } else { -1.0 }
  side * pi * (0.36 + 0.618034 * F64(piece / 2) + 0.23 * F64(piece % 2)).floor_mod(1)
}

// Returns the size of each piece, where 1 is full-grown. The bud's area is the share it has grown.
fn sizes(foliage: Foliage, scale: growth.Scale) -> List<F64> {
  var all = List.filled(Int(foliage.pieces), 1.0)
  if foliage.bud > 0 { all.push((F64(foliage.bud) / F64(scale)).sqrt()) }
  all
}

// A shrub closes in around its eyes. Its joints are close together, so its clumps spread out to
// fill it, or many small ones would hide each other. The smaller a clump, the further it may go.
fn place_in_shrub(figure: Figure, joint: Int, pieces: i128) -> Point {
  room = max(growth.distance(growth.shrub_pieces) - 2 * growth.distance(pieces), 0)

  // Like the golden ratio on a line, these two steps spread any number of places evenly on a disc.
  // The neck's clump is first, and goes straight up, so that the head doesn't poke out of the top.
  place = F64(figure.joints.size - 1 - joint)
  share = (0.5 + 0.754878 * place).floor_mod(1)
  outward = crayon.heading(tau * 0.56984 * place) * room * share.sqrt()
  figure.joints[joint].mix(figure.face(), 0.35) + outward
}

fn draw_clump(edit sheet: Sheet, lineup: Lineup, figure: Figure, joint: Int, layer: Layer) {
  foliage = growth.grow(figure.member.lapses[joint], lineup.scale)
  root = figure.joints[joint]
  is_shrub = figure.posture is :crouching
  drawn_to = if is_shrub { place_in_shrub(figure, joint, foliage.pieces) } else { root }

  // No clump grows down into the ground.
  center = point(drawn_to.x, min(drawn_to.y, lineup.ground - 0.78 * growth.radius(foliage.pieces)))
  for number, size in reverse sizes(foliage, lineup.scale) {
    if layer_of(figure, number) != layer { continue }
    angle = angle_of(number, joint)
    lumpiness = 0.93 + 0.12 * (5 * angle + F64(joint)).sin()
    offset = crayon.heading(angle) * growth.distance(number) * lumpiness
    base = center + offset.times(point(1.1, 0.92))
    has_twig = number % 4 == if is_shrub { 0 } else { 2 }
    if has_twig { sheet.lines([root, base], Piece.bark.edge, 4 * size) }

    piece = Piece.all[number % Piece.all.size]
    turn = (angle + sheet.between(-0.6, 0.6) * min(0.4 + F64(number) / 12, 1.4)).to_degrees()
    place(edit sheet, piece, base, turn, size)
  }
}

pub fn draw(edit sheet: Sheet, lineup: Lineup, figure: Figure, layer: Layer) {
  for joint, lapse in figure.member.lapses {
    title = "{figure.member.name}: nothing for {lapse / 3600} h {lapse / 60 % 60} min"
    sheet.group(
      "foliage",
      title,
      (edit inner) => draw_clump(edit inner, lineup, figure, joint, layer),
    )
  }
}
