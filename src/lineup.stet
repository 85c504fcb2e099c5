// Lines the household up for its portrait: who stands where, in what pose, and with how much room.
// Lengths are in the poster's units, with y running down.
import random
import unicode/wrapping
import ./casting { Cast, Role, should_crouch }
import ./columns { Column }
import ./crayon { Point, point }
import ./growth
import ./household { Household, Member, Standing }
import ./lettering
import ./posing { crouch_passes_for, is_modest, is_neck_height, tail_clearance }
import ./spine { Posture }

pub const name_size = 34.0
pub const name_row_height = 54.0
pub const face_radius = 44.0
pub const title_height = 240.0

const name_wrap_width = 260.0
const headroom = 270.0  // For a face, its antennae and the prize.
const shrub_label_height = 520.0
const arrow_room = 320.0  // From an upright neck to the label over it.
const min_poster_width = 1100
const side_margin = 140   // For the foliage and the prize, which reach out of their columns.
const prize_room = 150.0  // For a plunger's last ray, and an accent that sticks out of a label.

// `joints` run from the tail to the neck.
pub data Figure {
  member: Member,
  standing: Standing,
  posture: Posture,
  column: Column,
  name_rows: List<Text>,
  joints: List<Point>,
}

// The figures are in order from left to right, and `segment` is the length of every segment.
// `idler_label_height` is how far above the ground the "(we think)" labels start.
pub data Lineup {
  figures: List<Figure>,
  scale: growth.Scale,
  segment: F64,
  width: Int,
  ground: F64,
  idler_label_height: F64,
}

pub fn Figure.neck(self) -> Point { @joints[@joints.size - 1] }
pub fn Figure.face(self) -> Point { @neck() - point(0, face_radius * 0.9) }

fn name_rows(name: Str, standing: Standing) -> List<Text> {
  var rows = wrapping.at_spaces(name, name_wrap_width, word => lettering.width_of(word, name_size))
  if standing is :idlest {
    is_short = rows.size == 1 and lettering.width_of(name, name_size) < name_wrap_width / 2
    if is_short { rows[0].add(" (we think)") } else { rows.push("(we think)") }
  }

  rows
}

// How far above the ground the labels over the idlest start. Their bodies are all the same length.
// The scenery keeps its cloud clear of this height, so even a poster with no idlest has one.
fn idler_label_height_of(cast: Cast) -> F64 {
  idler = cast.roles.first_where(role => role.standing is :idlest) else return shrub_label_height
  if cast.may_crouch { return shrub_label_height }
  tail_clearance + F64(idler.member.deeds.size) * cast.segment + arrow_room
}

// How far above the ground the label over one of the idlest ends.
fn idler_label_top(member: Member, idler_label_height: F64) -> F64 {
  idler_label_height + F64(name_rows(member.name, :idlest).size) * name_row_height
}

// The ground is low enough for the tallest insect and every label to fit under the title.
fn ground_level(cast: Cast, idler_label_height: F64) -> F64 {
  claim if posing.min_proved_segment <= cast.segment <= posing.max_segment and result <= 1e9 {
    result >= 100
  }

  var height = headroom + F64(casting.most_chores(cast.roles)) * cast.segment + tail_clearance
  for role in cast.roles {
    invariant if posing.min_proved_segment <= cast.segment <= posing.max_segment {
      not (height < 0)
    }

    if role.standing is :idlest {
      height = max(height, idler_label_top(role.member, idler_label_height))
    }
  }

  title_height + height
}

// A prize reaches into the next column on the right. It's held above its winner's neck, which
// swaying lowers by less than a segment.
fn is_prize_near_idler_label(cast: Cast, seat: Int, idler_label_height: F64) -> Bool {
  own = cast.roles[seat]
  neighbor = cast.roles.get(seat - 1) else return false
  if own.standing is not :idlest or neighbor.standing is not :winner { return false }
  lowest_neck = tail_clearance + F64(neighbor.member.deeds.size - 1) * cast.segment
  lowest_neck < idler_label_top(own.member, idler_label_height)
}

// The width that an insect needs for the foliage of a long lapse, a suitcase or a shrub.
fn insect_width(role: Role, scale: growth.Scale) -> F64 {
  longest_lapse = role.member.lapses.max() else panic("everyone has a lapse")
  var width = max(200, 1.6 * growth.radius(growth.grow(longest_lapse, scale).pieces))
  if role.member.days_away() > 0 { width = max(width, 300) }
  if role.standing is :idlest { width = max(width, 340) }
  width
}

// The room on each side of a name. Over an upright head, it's as high as a neighbor's foliage.
fn name_margin(cast: Cast, role: Role) -> F64 {
  if role.standing is :idlest and cast.posture(role) is :upright { F64(side_margin) } else { 22.0 }
}

fn name_width(role: Role) -> F64 {
  rows = name_rows(role.member.name, role.standing)
  rows.map(row => lettering.width_of(row, name_size)).max() else panic("a name has a row")
}

// Beside a prize, a column gains enough to bring its name's margins up to `prize_room`. The gain is
// the same for any name, or an invisible character in a short one could move the insects.
fn room_for_prize(cast: Cast, seat: Int, idler_label_height: F64) -> F64 {
  if not is_prize_near_idler_label(cast, seat, idler_label_height) { return 0 }
  2 * (prize_room - name_margin(cast, cast.roles[seat]))
}

fn column_width(cast: Cast, seat: Int, idler_label_height: F64) -> Size {
  role = cast.roles[seat]
  own = max(insect_width(role, cast.scale), name_width(role) + 2 * name_margin(cast, role))
  posing.whole(own + room_for_prize(cast, seat, idler_label_height))
}

spec fn role_of(figure: Figure) -> Role {
  Role { member: figure.member, standing: figure.standing }
}

spec fn chores(figure: Figure) -> Int { figure.member.deeds.size }

// Whoever did more has their neck higher up the poster.
spec fn is_ranked(figures: [Figure]) -> Bool {
  opaque
  every figure in figures {
    every other in figures {
      if chores(figure) > chores(other) { figure.neck().y < other.neck().y }
    }
  }
}

// A figure has its role's chores, and holds its neck about as high as that role passes for.
spec fn plays(figure: Figure, role: Role, cast: Cast, ground: F64) -> Bool {
  chores(figure) == casting.chores(role)
    and figure.joints.size > 0
    and if is_modest(chores(figure), cast.segment, ground) and cast.passes_for(role) returns count {
      is_neck_height(figure.neck().y, chores(figure), count, cast.segment, ground)
    }
}

proof fn poses_keep_the_ranking(figures: [Figure], cast: Cast, ground: F64) {
  require casting.keeps_ranking(cast), figures.size == cast.roles.size
  require every i, figure in figures { plays(figure, cast.roles[i], cast, ground) }

  claim if every figure in figures { is_modest(chores(figure), cast.segment, ground) } {
    is_ranked(figures)
  }

  prove every i, figure in figures {
    every j, other in figures {
      if chores(figure) > chores(other) and is_modest(chores(figure), cast.segment, ground) {
        figure.neck().y < other.neck().y
      }
    }
  } by {
    posing.a_longer_body_is_taller(
      figure.neck().y,
      chores(figure),
      cast.passes_for(cast.roles[i]),
      other.neck().y,
      chores(other),
      cast.passes_for(cast.roles[j]),
      cast.segment,
      ground,
    )
  }
}

// Stands each of the cast on the ground, in the middle of their column.
fn figures_of(cast: Cast, strips: [Column], ground: F64, seed: u64) -> List<Figure> {
  require strips.size == cast.roles.size
  proved require casting.keeps_ranking(cast)

  claim result.map(role_of) == cast.roles
  claim every i, figure in result {
    figure.column == strips[i]
      and figure.posture == cast.posture(cast.roles[i])
      and figure.joints.size == figure.member.deeds.size + 1
  }

  claim if every figure in result { is_modest(chores(figure), cast.segment, ground) } {
    is_ranked(result)
  }

  var dice = random.new(seed), figures = List<Figure>()
  for seat, role in cast.roles {
    invariant figures.size == seat

    // This is what `pose` promises, and all that the ranking needs to know of a figure.
    invariant every i, figure in figures { plays(figure, cast.roles[i], cast, ground) }

    (posture, column) = (cast.posture(role), strips[seat])
    spot = point(column.middle(), ground)
    figures.push(Figure {
      member: role.member,
      standing: role.standing,
      posture,
      column,
      name_rows: name_rows(role.member.name, role.standing),
      joints: posing.pose(role.member.deeds.size, posture, cast.segment, spot, edit dice),
    })
  }

  proof poses_keep_the_ranking(figures, cast, ground)
  figures
}

pub fn Lineup.new(family: Household, seed: u64) -> Lineup {
  spec roles = result.figures.map(role_of)

  // Every member is there once, with their own record and one segment for each deed.
  claim is_permutation(result.figures.map(figure => figure.member), family.members)
  claim every figure in result.figures { figure.joints.size == chores(figure) + 1 }

  claim casting.has_right_winners(roles)
  claim casting.has_right_idlest(roles, family.period)
  claim casting.is_never_bare(roles, result.scale)
  claim every figure in result.figures {
    (figure.posture == :crouching)
      == (figure.standing == :idlest
        and should_crouch(
          chores(figure),
          crouch_passes_for(chores(figure), result.segment),
          roles,
          result.scale,
        ))
  }

  // The limits keep rounding small.
  claim if result.ground <= 1e9 and every figure in result.figures { chores(figure) <= 1_000_000 } {
    is_ranked(result.figures)
  }

  // Each has a column of their own on the poster.
  claim every i, figure in result.figures {
    0 <= figure.column.left <= figure.column.right <= result.width
      and every j in 0..i { result.figures[j].column.right <= figure.column.left }
  }

  cast = Cast.new(family)
  idler_label_height = idler_label_height_of(cast)
  ground = ground_level(cast, idler_label_height)
  widths = List.filled_by(cast.roles.size, seat => column_width(cast, seat, idler_label_height))
  width = max(widths.sum() + 2 * side_margin, min_poster_width)
  figures = figures_of(cast, columns.lay_out(widths, width), ground, seed)

  // These carry what the cast claims of its roles over to the figures.
  prove figures.map(figure => figure.member) == cast.roles.map(role => role.member)
  prove every i, figure in figures { role_of(figure) == cast.roles[i] }
  prove if ground <= 1e9 and every figure in figures { chores(figure) <= 1_000_000 } {
    every figure in figures { is_modest(chores(figure), cast.segment, ground) }
  }

  Lineup { figures, scale: cast.scale, segment: cast.segment, width, ground, idler_label_height }
}
