// Draws the sky, the sun, the grass and the heading.
import math { tau }
import time
import ./crayon { Point, Sheet, around, heading, ink, oval, point }
import ./lettering
import ./lineup { Lineup, title_height }
import ./log { Period }

const title_size = 74.0
const sun_room = 230.0
const title_waxes: List<Text> = ["#e5312b", "#f57c12", "#23843f", "#2a6fdb", "#8a3fc4", "#d4198a"]

// Rubs the side of a crayon across the poster, in overlapping patches as wide as a small arm's
// swing.
fn wash(edit sheet: Sheet, width: F64, top: F64, bottom: F64, wax: Str, thickness: F64) {
  var left = -30.0
  while left < width {
    right = left + sheet.between(200, 330)
    patch = [point(left, top), point(right, top), point(right, bottom), point(left, bottom)].map(
      corner => sheet.near(corner, 9)
    )
    sheet.scribble(patch, wax, thickness)
    left = right - 12
  }
}

fn draw_sun(edit sheet: Sheet, center: Point) {
  for ray in 0..13 {
    direction = heading(tau * F64(ray) / 13)
    length = sheet.between(98, 128)
    sheet.lines([center + direction * 76, center + direction * length], "#ffb81f", 7)
  }

  disc = oval(center, 64, 62)
  sheet.color_in(disc, "#ffd21f", 8)
  sheet.ring(disc, "#ff9f1a", 5)
  for eye in around(center, 1, [(-18, -12), (22, -10)]) { sheet.dot(eye, "#a85400", 9) }
  sheet.curve(around(center, 1, [(-28, 14), (-10, 32), (14, 32), (31, 15)]), "#a85400", 4)
}

fn draw_cloud(edit sheet: Sheet, center: Point) {
  var puffs = List<List<Point>>()
  for i in 0..7 {
    (radius, offset) = (sheet.between(28, 38), heading(tau * F64(i) / 7).times(point(66, 22)))
    puffs.push(oval(center + offset, radius, radius))
  }

  // Filling the puffs in afterward leaves only the outermost parts of their rings.
  for puff in puffs { sheet.ring(puff, "#8cc2ee", 10) }
  for puff in puffs { sheet.fill(puff, "#ffffff") }
  sheet.fill(oval(center, 66, 22), "#ffffff")
}

fn draw_grass(edit sheet: Sheet, width: F64, ground: F64) {
  wash(edit sheet, width, ground - 12, ground + 26, "#8fd05e", 8)
  var x = 8.0
  while x < width {
    root = sheet.near(point(x, ground + 8), 8)
    tips = around(root, 1, [(-13, -26), (1, -36), (14, -24)]).map(tip => sheet.near(tip, 5))
    sheet.lines([tips[0], root, tips[1], root, tips[2]], "#3f9d38", 3.5)
    x += sheet.between(40, 90)
  }
}

fn day_in_words(day: time.Date) -> Text { "{day.day} {time.month_names[day.month - 1]} {day.year}" }

fn period_in_words(period: Period) -> Text {
  (first, last) = (period.first_day(), period.last_day())
  if first == last { day_in_words(first) } else { "{day_in_words(first)} to {day_in_words(last)}" }
}

// A long title shrinks to stay clear of the sun.
fn draw_heading(edit sheet: Sheet, width: F64, title: Str, period: Period) {
  room = width - 2 * sun_room
  size = title_size * room / max(lettering.width_of(title, title_size), room)
  lettering.write_in_colors(edit sheet, title, point(width / 2, 150), size, title_waxes)
  lettering.write(edit sheet, period_in_words(period), point(width / 2, title_height - 22), 20, ink)
}

pub fn draw(edit sheet: Sheet, lineup: Lineup, title: Str, period: Period) {
  width = F64(lineup.width)
  wash(edit sheet, width, -10, 44, "#7dbdf2", 9)
  wash(edit sheet, width, title_height + 10, lineup.ground - 30, "#dcecf8", 10)
  draw_sun(edit sheet, point(104, 122))
  draw_cloud(edit sheet, point(width - 120, 140))

  // On a short poster a label may be here, and so may the one over an idler who stands upright.
  is_sky_free = lineup.ground - lineup.idler_label_height > 780
  if is_sky_free {
    draw_cloud(edit sheet, point(width * 0.15, title_height + 110))
  }

  draw_grass(edit sheet, width, lineup.ground)
  draw_heading(edit sheet, width, title, period)
}

expect period_in_words(Period { start: 0, end: 86_400 }) == "1 January 1970"

expect period_in_words(Period { start: -86_400, end: 86_400 })
  == "31 December 1969 to 1 January 1970"
