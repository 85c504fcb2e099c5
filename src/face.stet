// Draws faces and antennae.
import ./crayon { Point, Sheet, around, ink, oval, paper, point }
import ./lineup { Figure, face_radius }
import ./prize

const skin = "#e3d56a"
const antenna_tip = "#e5312b"
const head_half_height = face_radius - 4  // The same for all, or it could upset the ranking.

fn eye(edit sheet: Sheet, center: Point, radius: F64, gaze: Point) {
  white = oval(center, radius, radius * 1.1)
  sheet.fill(white, "#ffffff")
  sheet.ring(white, ink, 3)
  sheet.dot(center + gaze * radius * 0.42, ink, radius * 0.85)
}

// The antennae of the idlest have given up, and everyone else's strain upward until they quiver.
// They only wobble sideways, since a chore may be worth less height than a wobble.
pub fn draw_antennae(edit sheet: Sheet, figure: Figure) {
  for side in [-1.0, 1.0] {
    if figure.standing is :idlest {
      droop = around(figure.face(), side, [(14, -24), (30, -70), (62, -78), (82, -44)])
      sheet.curve(droop, ink, 4)
      sheet.dot(droop[3], antenna_tip, 13)
    } else {
      stalk = around(figure.face(), side, [(16, -30), (32, -78), (27, -128), (35, -180)])
        .map(at => at + point(sheet.between(-4, 4), 0))
      sheet.curve(stalk, ink, 4)
      sheet.dot(stalk[3], antenna_tip, 15)
      sheet.curve(around(stalk[3], side, [(14, -5), (18, 7), (14, 19)]), ink, 2)
      sheet.curve(around(stalk[3], side, [(23, -2), (26, 7), (23, 15)]), ink, 2)
    }
  }
}

// The idlest's head has gone leaf green, so in a shrub all that shows is a pair of sleepy eyes.
fn draw_lurker(edit sheet: Sheet, center: Point) {
  sheet.color_in(oval(center, face_radius + 6, head_half_height), "#2f9142", 6)
  for side in [-1.0, 1.0] {
    socket = center + point(26 * side, 0)
    eye(edit sheet, socket, 25, point(-0.7, 0.5))
    lid = around(socket, 1, [(-24, -10), (-15, -22), (0, -27), (15, -22), (24, -10)])
    sheet.color_in(lid, skin, 3)
    sheet.ring(lid, ink, 3)
  }
}

fn draw_grin(edit sheet: Sheet, center: Point) {
  mouth = around(center, 1, [(-23, 9), (0, 13), (23, 9), (15, 25), (0, 31), (-15, 25)])
  sheet.color_in(mouth, "#c2202c", 3)
  sheet.ring(mouth, ink, 3)
}

// Three ways to show how hard it is to be this tall: gritted teeth, a tongue out, and held breath.
fn draw_effort(edit sheet: Sheet, center: Point, side: F64, style: Int) {
  match style % 3 {
    0 => {
      teeth = around(center, side, [(-19, 14), (19, 12), (17, 27), (-17, 27), (-19, 14)])
      sheet.fill(teeth, paper)
      sheet.lines(teeth, ink, 3)
      for x in [-8.0, 0.0, 8.0] { sheet.lines(around(center, 1, [(x, 14), (x, 26)]), ink, 2) }
    }
    1 => {
      tongue = around(center, side, [(2, 21), (16, 17), (21, 28), (15, 35), (7, 32)])
      sheet.color_in(tongue, "#ef4f7a", 3)
      sheet.curve(around(center, side, [(-16, 17), (0, 21), (19, 15)]), ink, 3.5)
    }
    else => {
      pursed = around(center, side, [(-15, 23), (-8, 17), (0, 24), (8, 17), (15, 23)])
      sheet.curve(pursed, ink, 3.5)
    }
  }

  sweat = around(center, -side, [(57, -36), (64, -20), (58, -13), (51, -19)])
  sheet.color_in(sweat, "#3aa6f0", 3)
}

// The winner looks out at us, and everyone else glares up at `rival`.
pub fn draw(edit sheet: Sheet, figure: Figure, rival: Point, seat: Int) {
  center = figure.face()
  if figure.standing is :idlest { return draw_lurker(edit sheet, center) }

  head = oval(center, face_radius - 2, head_half_height)
  sheet.color_in(head, skin, 5)
  sheet.ring(head, ink, 3.5)
  is_winner = figure.standing is :winner
  if is_winner { prize.draw_crown(edit sheet, center) }

  gaze = if is_winner { point(0, 0.2) } else { (rival - center).normalize_or_zero() }
  for side in [-1.0, 1.0] {
    sheet.scribble(oval(center + point(30 * side, 13), 8, 6), "#f47c7c", 3)
    radius = sheet.between(14, 17)
    eye(edit sheet, center + point(19 * side, -12), radius, gaze)
    if not is_winner {
      sheet.lines(around(center, side, [(5, -27), (33, -38)]), ink, 4.5)
    }
  }

  if is_winner {
    draw_grin(edit sheet, center)
  } else {
    draw_effort(edit sheet, center, if gaze.x < 0 { -1 } else { 1 }, seat)
  }
}
