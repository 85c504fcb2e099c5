// Draws six legs for everyone but a shrub: two to stand on tiptoe, and four to jostle with.
import math { tau }
import ./body
import ./crayon { Point, Sheet, around, heading, point }
import ./lineup { Figure, Lineup, face_radius }
import ./prize

const limb_wax = "#4a3424"
const limb_width = 5.5

// Returns the point on the figure's spine that's nearest to the height `y`.
fn spine_at(figure: Figure, y: F64) -> Point {
  above = figure.joints.find_where(joint => joint.y <= y) else return figure.neck()
  if above == 0 { return figure.joints[0] }
  (lower, upper) = (figure.joints[above - 1], figure.joints[above])
  lower.mix(upper, (lower.y - y) / (lower.y - upper.y))
}

// Returns the point that's `share` of the way down the body, but at most `limit` below the neck.
fn below_neck(figure: Figure, share: F64, limit: F64) -> Point {
  spine_at(figure, figure.neck().y + min(share * (figure.joints[0].y - figure.neck().y), limit))
}

fn limb(edit sheet: Sheet, root: Point, bend: Point, tip: Point) {
  sheet.lines([root, bend, tip], limb_wax, limb_width)
  sheet.dot(bend, limb_wax, 11)
  forward = (tip.x - bend.x).atan2(bend.y - tip.y)
  for spread in [-0.8, 0.0, 0.8] {
    sheet.lines([tip, tip + heading(forward + spread) * 15], limb_wax, 4)
  }
}

fn stand(edit sheet: Sheet, figure: Figure, side: F64, ground: F64) {
  tail = figure.joints[0]
  hip = spine_at(figure, tail.y - min(0.25 * (tail.y - figure.neck().y), 80))
  knee = sheet.near(point(hip.x + 72 * side, hip.y - 30), 7)
  limb(edit sheet, hip, knee, point(tail.x + 52 * side, ground - 4))
}

fn hand_on_hip(edit sheet: Sheet, figure: Figure, side: F64) {
  root = below_neck(figure, 0.45, 300)
  hip = spine_at(figure, root.y + 90) + point((body.half_width + 12) * side, 0)
  limb(edit sheet, root, sheet.near(root + point(78 * side, 36), 8), hip)
}

// Returns where the hand is.
fn wave(edit sheet: Sheet, shoulder: Point, side: F64) -> Point {
  arm = around(shoulder, side, [(76, -4), (104, -92)]).map(at => sheet.near(at, 6))
  limb(edit sheet, shoulder, arm[0], arm[1])
  arm[1]
}

fn dangle(edit sheet: Sheet, shoulder: Point, side: F64) {
  arm = around(shoulder, side, [(52, 6), (62, 50)]).map(at => sheet.near(at, 4))
  limb(edit sheet, shoulder, arm[0], arm[1])
}

// Digs an elbow into the neighbor's side, with a flash where it lands.
fn elbow(edit sheet: Sheet, root: Point, neighbor: Figure, side: F64) {
  ribs = spine_at(neighbor, max(root.y, neighbor.neck().y) + 34)
  target = ribs - point((body.half_width + 8) * side, 0)
  flash = List.filled_by(
    15,
    i => target + heading(tau * F64(i) / 14) * if i % 2 == 0 { 36.0 } else { 17.0 },
  )
  sheet.color_in(flash, "#ffd21f", 4)
  sheet.lines(flash, "#f0621d", 3)
  limb(edit sheet, root, target, root.mix(target, 0.5) - point(0, 58))
}

// Leans on the neighbor's head.
fn push_down(edit sheet: Sheet, figure: Figure, neighbor: Figure, side: F64) {
  hand = neighbor.face() - point(0, face_radius + 12)
  root = spine_at(figure, hand.y - 20)
  limb(edit sheet, root, point(hand.x - 62 * side, hand.y - 66), hand)
}

// Draws the three limbs on one side, which is -1 for the left. Returns the hand, if it's raised.
fn draw_side(edit sheet: Sheet, lineup: Lineup, seat: Int, side: Int) -> Point? {
  figure = lineup.figures[seat]
  (shoulder, outward) = (below_neck(figure, 0.15, 46), F64(side))
  stand(edit sheet, figure, outward, lineup.ground)

  // The idlest neither jostle nor are jostled, which keeps arms away from their arrows.
  if figure.standing is :idlest {
    hand_on_hip(edit sheet, figure, outward)
    dangle(edit sheet, shoulder, outward)
    return none
  }

  if lineup.figures.get(seat + side) is some(neighbor) and neighbor.standing is not :idlest {
    if neighbor.joints.size > figure.joints.size {
      elbow(edit sheet, shoulder, neighbor, outward)
      hand_on_hip(edit sheet, figure, outward)
      return none
    } else if neighbor.neck().y - figure.neck().y > 190 {
      push_down(edit sheet, figure, neighbor, outward)
    } else {
      elbow(edit sheet, below_neck(figure, 0.55 + 0.1 * outward, 600), neighbor, outward)
    }
  } else {
    hand_on_hip(edit sheet, figure, outward)
  }

  wave(edit sheet, shoulder, outward)
}

pub fn draw(edit sheet: Sheet, lineup: Lineup, seat: Int) {
  figure = lineup.figures[seat]
  if figure.posture is :crouching { return }
  sheet.group("limbs", figure.member.name, (edit inner) => {
    _ = draw_side(edit inner, lineup, seat, -1)
    right_hand = draw_side(edit inner, lineup, seat, 1)
    if figure.standing is :winner {
      hand = right_hand else panic("a winner has nobody taller to elbow")
      inner.group("prize", figure.member.name, (edit trophy) => {
        prize.draw_plunger(edit trophy, hand)
      })
    }
  })
}
