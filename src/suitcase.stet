// Puts a suitcase on the grass beside anyone who was away for a day or more.
import ./crayon { Point, Sheet, around, ink, oval, point }
import ./lineup { Figure }

const leather = "#d9502f"
const strap = "#ffe2a8"

// `spot` is the middle of its side. It's lower than any face, and higher than any name.
fn draw_at(edit sheet: Sheet, spot: Point) {
  sheet.curve(around(spot, 1, [(-13, -23), (-10, -36), (10, -36), (13, -23)]), ink, 4.5)
  side = around(spot, 1, [(-35, -24), (35, -24), (35, 24), (-35, 24)])
  sheet.color_in(side, leather, 4.5)
  for x in [-22.0, 22.0] { sheet.lines(around(spot, 1, [(x, -23), (x, 23)]), strap, 6) }
  sheet.color_in(oval(spot, 9, 8), "#9fd3ff", 3)
  sheet.lines(side + side[..1], ink, 3.2)
}

pub fn draw(edit sheet: Sheet, figure: Figure, ground: F64) {
  if figure.member.days_away() == 0 { return }

  // It's just beyond the right foot, or beyond the folds of a crouching body.
  offset = if figure.posture is :crouching { 130.0 } else { 104.0 }
  sheet.group("suitcase", figure.member.name, (edit inner) => {
    draw_at(edit inner, point(figure.column.middle() + offset, ground - 8))
  })
}
