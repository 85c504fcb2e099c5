// Paints the poster from back to front. Faces and names come last, so that nothing can cover them.
import ./absentees
import ./body
import ./crayon { Sheet }
import ./days
import ./face
import ./foliage
import ./household { Household }
import ./key
import ./kinds { Palette }
import ./labels
import ./limbs
import ./lineup { Lineup }
import ./log { Log }
import ./scenery
import ./suitcase

pub type NothingToDraw = no_days(logged: log.Period) | everyone_away

NothingToDraw is Shown {
  fn text(self) -> LogLine {
    match self {
      :no_days(logged) => "there's nothing to draw, since the log only runs from {logged.first_day()} to {logged.last_day()}"
      :everyone_away => "there's nothing to draw, since everyone was away"
    }
  }
}

// The shrubs come first, or the leaves in front of them could hide a neighbor's stripes.
fn draw_bodies(edit sheet: Sheet, lineup: Lineup, palette: Palette) {
  for figure in lineup.figures {
    if figure.posture is :upright { continue }
    body.draw(edit sheet, figure, lineup.segment, palette)
    foliage.draw(edit sheet, lineup, figure, :in_front)
  }

  for figure in lineup.figures {
    if figure.posture is :upright { body.draw(edit sheet, figure, lineup.segment, palette) }
  }
}

fn draw_faces(edit sheet: Sheet, lineup: Lineup) {
  tallest =
    lineup.figures.max_by(figure => figure.joints.size) else panic("a lineup has somebody in it")
  for seat, figure in lineup.figures {
    sheet.group("face", figure.member.name, (edit inner) => {
      face.draw(edit inner, figure, tallest.face(), seat)
    })
  }
}

// Returns an SVG file. The seed chooses the poses and the wobbles.
pub fn paint(log: Log, title: Str, seed: u64, choice: days.Choice = days.whole_log) -> Text {
  period = choice.within(log.period) else fail NothingToDraw.no_days(log.period)
  family = Household.new(log, period)
  if family.members.is_empty() { fail NothingToDraw.everyone_away }
  lineup = Lineup.new(family, seed)
  palette = Palette.new(log.people.flat_map(person => person.deeds_in(period)))

  var sheet = Sheet.new(seed)
  foliage.define_pieces(edit sheet)
  scenery.draw(edit sheet, lineup, title, period)
  key_top = absentees.draw(edit sheet, family.absent, F64(lineup.width), labels.bottom(lineup))
  bottom = key.draw(edit sheet, palette, F64(lineup.width), key_top)
  for figure in lineup.figures { foliage.draw(edit sheet, lineup, figure, :behind) }
  for seat in 0..lineup.figures.size { limbs.draw(edit sheet, lineup, seat) }
  draw_bodies(edit sheet, lineup, palette)
  for figure in lineup.figures { suitcase.draw(edit sheet, figure, lineup.ground) }
  for figure in lineup.figures { face.draw_antennae(edit sheet, figure) }
  draw_faces(edit sheet, lineup)
  for figure in lineup.figures {
    sheet.group("name", figure.name_rows.join(" "), (edit inner) => {
      labels.draw(edit inner, lineup, figure)
    })
  }

  sheet.finish(title, lineup.width, bottom.ceil().to_int() else panic("a length is finite"))
}
