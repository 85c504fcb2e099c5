// Draws an insect's body, with one segment for each deed.
import ./crayon { Point, Sheet, ink }
import ./kinds { Crayon, Palette }
import ./lineup { Figure }
import ./log

pub const half_width = 17.0

// Shorter segments than this have no room for an outline each, and are drawn as plain bands.
const min_outlined = 12.0
const chalk = "#e6e0d6"
const undercoat_length = 3.0
const undercoat_overlap = 4.5  // More than the length, to reach past a fold in the next stroke.

// A segment is pinched at each end, like bamboo.
fn outline(lower: Point, upper: Point) -> List<Point> {
  along = upper - lower
  across = crayon.point(-along.y, along.x) * (half_width / along.length())
  profile = [(0.0, 0.62), (0.2, 0.95), (0.5, 1.0), (0.8, 0.95), (1.0, 0.62)]
  profile.map(((t, bulge)) => lower + along * t + across * bulge)
    + profile.reversed().map(((t, bulge)) => lower + along * t - across * bulge)
}

// This is the one mark that doesn't wobble. It runs exactly from joint to joint.
fn band(edit sheet: Sheet, lower: Point, upper: Point, wax: Str, width: F64) {
  sheet.add("""
    <line x1="{lower.x.to_fixed(5)}" y1="{lower.y.to_fixed(5)}" x2="{upper.x.to_fixed(5)}" y2="{upper.y.to_fixed(5)}"
     stroke="{wax}" stroke-width="{crayon.number(width)}" stroke-linecap="butt"/>

    """)
}

// Ink doesn't show on black, so a run of black segments would be one pole.
fn outline_wax(color: Crayon) -> Str {
  if color is :black { chalk } else { ink }
}

pub fn draw_segment(edit sheet: Sheet, lower: Point, upper: Point, color: Crayon) {
  shape = outline(lower, upper)
  sheet.color_in(shape, color.wax, 4.5)
  band(edit sheet, lower, upper, color.wax, 7)
  sheet.curve(shape + shape[..1], outline_wax(color), 2.8)
}

// A viewer fades or drops a band that's thinner than a pixel. So bands lie on longer strokes, which
// overlap, and each of those has the color of the band that it starts at.
fn draw_undercoat(edit sheet: Sheet, figure: Figure, segment: F64, palette: Palette) {
  deeds = figure.member.deeds
  stride = (undercoat_length / segment).ceil().to_int() else panic("a segment has a length")
  for first in 0..deeds.size by stride {
    (lower, upper) = (figure.joints[first], figure.joints[min(first + stride, deeds.size)])
    beyond = upper + (upper - lower).normalize_or_zero() * undercoat_overlap
    band(edit sheet, lower, beyond, palette.crayon_for(deeds[first]).wax, 2 * half_width - 5)
  }
}

pub fn draw(edit sheet: Sheet, figure: Figure, segment: F64, palette: Palette) {
  if segment < min_outlined {
    sheet.group("undercoat", figure.member.name, (edit inner) => {
      draw_undercoat(edit inner, figure, segment, palette)
    })
  }

  for index, deed in figure.member.deeds {
    (lower, upper) = (figure.joints[index], figure.joints[index + 1])
    color = palette.crayon_for(deed)
    job = if deed.job.is_empty() { deed.kind } else { deed.job }
    sheet.group("segment", "{figure.member.name}, {log.date_of(deed.at)}: {job}", (edit inner) => {
      if segment < min_outlined {
        band(edit inner, lower, upper, color.wax, 2 * half_width + inner.between(-5, 1))
      } else {
        draw_segment(edit inner, lower, upper, color)
      }
    })
  }
}
