// Says who everyone is. Each label stays in its owner's column.
import ./crayon { Point, Sheet, heading, ink, point }
import ./lettering
import ./lineup { Figure, Lineup, name_row_height, name_size }

const below_ground = 88.0
const tally_row_height = 32.0
const arrow_wax = "#e5312b"

fn write_name(edit sheet: Sheet, figure: Figure, first_baseline: F64) {
  for index, row in figure.name_rows {
    at = point(figure.column.middle(), first_baseline + F64(index) * name_row_height)
    lettering.write(edit sheet, row, at, name_size, ink)
  }
}

fn wobbly_arrow(edit sheet: Sheet, from: Point, to: Point) {
  swerves = [0.0, 34.0, -12.0, 40.0, 2.0, 20.0, 0.0]
  shaft = List.filled_by(swerves.size, i => from.mix(to, F64(i) / 6) + point(swerves[i], 0))
  sheet.curve(shaft, arrow_wax, 6.5)
  backward = (shaft[5].x - to.x).atan2(to.y - shaft[5].y)
  sheet.lines(
    [to + heading(backward - 0.65) * 34, to, to + heading(backward + 0.65) * 34],
    arrow_wax,
    6.5,
  )
}

fn tally_rows(figure: Figure) -> List<Text> {
  var rows: List<Text> = [figure.member.deeds.size.with_noun("chore", "chores")]
  days = figure.member.days_away()
  if days > 0 { rows.push("away {days.with_noun("day", "days")}") }
  rows
}

// Most names go under their owner's feet. The idlest's hangs over their head, with an arrow.
pub fn draw(edit sheet: Sheet, lineup: Lineup, figure: Figure) {
  (middle, ground) = (figure.column.middle(), lineup.ground)
  rows_height = F64(figure.name_rows.size) * name_row_height
  var tally_baseline = ground + below_ground
  if figure.standing is :idlest {
    last_baseline = ground - lineup.idler_label_height
    write_name(edit sheet, figure, last_baseline - rows_height + name_row_height)
    wobbly_arrow(
      edit sheet,
      point(middle + 50, last_baseline + 28),
      figure.face() + point(14, -118),
    )
  } else {
    write_name(edit sheet, figure, ground + below_ground)
    tally_baseline += rows_height - 12
  }

  for index, row in tally_rows(figure) {
    at = point(middle, tally_baseline + F64(index) * tally_row_height)
    lettering.write(edit sheet, row, at, 20, "#5d524c")
  }
}

// Returns the y where the lowest label ends.
pub fn bottom(lineup: Lineup) -> F64 {
  var height = 0.0
  for figure in lineup.figures {
    name_rows = if figure.standing is :idlest { 0 } else { figure.name_rows.size }
    extra_rows = tally_rows(figure).size - 1
    height = max(height, F64(name_rows) * name_row_height + F64(extra_rows) * tally_row_height)
  }

  lineup.ground + below_ground + height + 22
}
