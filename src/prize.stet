// The winner wears a crown, and brandishes the Golden Plunger.
import ./crayon { Point, Sheet, around, point }

const gold = "#ffc400"
const dark_gold = "#a86a00"

fn gild(edit sheet: Sheet, outline: [Point]) {
  sheet.color_in(outline, gold, 4)
  sheet.lines(outline + outline[..1], dark_gold, 3.2)
}

pub fn draw_crown(edit sheet: Sheet, face: Point) {
  crown = [
    (-31.0, -33.0),
    (-45.0, -86.0),
    (-19.0, -63.0),
    (2.0, -98.0),
    (20.0, -62.0),
    (47.0, -82.0),
    (31.0, -32.0),
  ]
  gild(edit sheet, around(face, 1, crown))
  for jewel in around(face, 1, [(-19, -50), (1, -55), (20, -49)]) { sheet.dot(jewel, "#d4198a", 9) }
}

// It's held cup upward, like a torch.
pub fn draw_plunger(edit sheet: Sheet, hand: Point) {
  gild(edit sheet, around(hand, 1, [(-6, 40), (-5, -84), (6, -84), (5, 40)]))
  gild(edit sheet, around(hand, 1, [
    (-11, -80),
    (-13, -92),
    (-28, -103),
    (-35, -126),
    (35, -126),
    (28, -103),
    (13, -92),
    (11, -80),
  ]))
  gild(edit sheet, around(hand, 1, [(-41, -125), (-41, -137), (41, -137), (41, -125)]))

  cup = hand - point(0, 122)
  for angle in [-1.0, -0.5, 0.0, 0.5, 1.0, 1.6] {
    ray = crayon.heading(angle)
    sheet.lines([cup + ray * 54, cup + ray * 78], "#ff9f1a", 4)
  }
}
