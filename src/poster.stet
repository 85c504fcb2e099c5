// Paints the poster from back to front. Faces and names come last, so that nothing can cover them.
import ./body
import ./crayon { Sheet, ink, point }
import ./face
import ./foliage
import ./kinds { Palette }
import ./lettering
import ./limbs
import ./lineup { Figure, Lineup, name_row_height, name_size }
import ./log { Log }

const names_below_ground = 78.0

// Writes the name under the figure's feet, and then its number of chores.
fn caption(edit sheet: Sheet, figure: Figure, ground: F64) {
  var at = point(figure.column.middle(), ground + names_below_ground)
  sheet.group("name", figure.member.name, (edit inner) => {
    for row in figure.name_rows {
      lettering.write(edit inner, row, at, name_size, ink)
      at.y += name_row_height
    }

    tally = figure.member.deeds.size.with_noun("chore", "chores")
    lettering.write(edit inner, tally, at - point(0, 14), 19, "#6b5f58")
  })
}

fn draw_faces(edit sheet: Sheet, lineup: Lineup) {
  tallest =
    lineup.figures.max_by(figure => figure.joints.size) else panic("a log has somebody in it")
  for seat, figure in lineup.figures {
    sheet.group("face", figure.member.name, (edit inner) => {
      face.draw(edit inner, figure, tallest.face(), seat)
    })
  }
}

// Returns an SVG file. The seed chooses the poses and the wobbles.
pub fn paint(log: Log, title: Str, seed: u64) -> Text {
  lineup = Lineup.new(log, seed)
  palette = Palette.new(log.people.flat_map(person => person.deeds))
  name_rows =
    lineup.figures.map(figure => figure.name_rows.size).max() else panic("a log has somebody in it")
  bottom = lineup.ground + names_below_ground + F64(name_rows) * name_row_height + 30

  var sheet = Sheet.new(seed)
  foliage.define_pieces(edit sheet)
  for figure in lineup.figures { foliage.draw(edit sheet, lineup, figure, :behind) }
  for seat in 0..lineup.figures.size { limbs.draw(edit sheet, lineup, seat) }
  for figure in lineup.figures { body.draw(edit sheet, figure, lineup.segment, palette) }
  for figure in lineup.figures { foliage.draw(edit sheet, lineup, figure, :in_front) }
  for figure in lineup.figures { face.draw_antennae(edit sheet, figure) }
  draw_faces(edit sheet, lineup)
  for figure in lineup.figures { caption(edit sheet, figure, lineup.ground) }
  sheet.finish(title, lineup.width, bottom.ceil().to_int() else panic("a length is finite"))
}
