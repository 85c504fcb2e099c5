// Lines the household up for its portrait: who stands where, in what pose, and with how much room.
// Lengths are in the poster's units, with y running down.
import random
import unicode/wrapping
import ./columns { Column }
import ./crayon { Point, point }
import ./growth
import ./household { Household, Member, Standing }
import ./lettering
import ./log { Period }
import ./posing { crouch_passes_for, is_modest, is_neck_height, max_segment, tail_clearance }
import ./spine { Posture }

pub const name_size = 34.0
pub const name_row_height = 54.0
pub const face_radius = 44.0
pub const title_height = 240.0

const name_wrap_width = 260.0
const headroom = 270.0  // For a face, its antennae and the prize.
const shrub_guess_height = 520.0
const arrow_room = 320.0  // From an upright neck to the label over it.
const min_poster_width = 1100
const side_margin = 140   // For the foliage and the prize, which reach out of their columns.
const prize_room = 150.0  // For a plunger's last ray, and an accent that sticks out of a label.

// `joints` run from the tail to the neck.
pub data Figure {
  member: Member,
  standing: Standing,
  posture: Posture,
  column: Column,
  name_rows: List<Text>,
  joints: List<Point>,
}

// The figures are in order from left to right, and `segment` is the length of every segment.
// `guess_height` is how far above the ground the idlest's labels are.
pub data Lineup {
  figures: List<Figure>,
  scale: growth.Scale,
  segment: F64,
  width: Int,
  ground: F64,
  guess_height: F64,
}

pub fn Figure.neck(self) -> Point { @joints[@joints.size - 1] }
pub fn Figure.face(self) -> Point { @neck() - point(0, face_radius * 0.9) }

// The keenest get the middle, and the others fall in on alternate sides.
fn seating(members: [Member]) -> List<Member> {
  claim is_permutation(result, members)

  ranked = members.sorted_by(member => -member.deeds.size)
  var seats = Deque<Member>()
  for place, member in ranked {
    invariant is_permutation(seats.items(), ranked[..place])

    if (members.size - place) % 2 == 1 { seats.push_back(member) } else { seats.push_front(member) }
  }

  seats.map(member => member)
}

fn name_rows(name: Str, standing: Standing) -> List<Text> {
  var rows = wrapping.at_spaces(name, name_wrap_width, word => lettering.width_of(word, name_size))
  if standing is :idlest {
    is_short = rows.size == 1 and lettering.width_of(name, name_size) < name_wrap_width / 2
    if is_short { rows[0].add(" (we think)") } else { rows.push("(we think)") }
  }

  rows
}

// How far above the ground the label over one of the idlest ends.
fn guess_top(member: Member, guess_height: F64) -> F64 {
  claim if guess_height >= 0 { result >= 0 }

  guess_height + F64(name_rows(member.name, :idlest).size) * name_row_height
}

// A prize reaches into the next column on the right. It's held above its winner's neck, which
// swaying lowers by less than a segment.
fn is_prize_near_guess(
  members: [Member],
  standings: [Standing],
  seat: Int,
  segment: F64,
  guess_height: F64,
) -> Bool {
  if standings[seat] is not :idlest or standings.get(seat - 1) is not some(:winner) { return false }
  lowest_neck = tail_clearance + F64(members[seat - 1].deeds.size - 1) * segment
  lowest_neck < guess_top(members[seat], guess_height)
}

// A column widens for a long name, for a suitcase, for the foliage of a long lapse, and to keep a
// label clear of the prize next door.
fn column_width(
  member: Member,
  standing: Standing,
  posture: Posture,
  scale: growth.Scale,
  is_by_prize: Bool,
) -> Size {
  longest_lapse = member.lapses.max() else panic("everyone has a lapse")
  var width = max(200, 1.6 * growth.radius(growth.grow(longest_lapse, scale).pieces))
  if member.days_away() > 0 { width = max(width, 300) }
  if standing is :idlest { width = max(width, 340) }

  // The label over an upright head is as high as a neighbor's foliage.
  spare = if standing is :idlest and posture is :upright { 2 * F64(side_margin) } else { 44.0 }
  for row in name_rows(member.name, standing) {
    width = max(width, lettering.width_of(row, name_size) + spare)
  }

  if is_by_prize { width += 2 * prize_room - spare }
  posing.whole(width)
}

// The idlest all have the same posture, and bodies of the same length.
fn guess_height_of(may_crouch: Bool, body: F64) -> F64 {
  if may_crouch { shrub_guess_height } else { tail_clearance + body + arrow_room }
}

spec fn chores(figure: Figure) -> Int { figure.member.deeds.size }

spec fn is_excused(figure: Figure, period: Period) -> Bool {
  figure.member.seconds_away > period.end - period.start - figure.member.seconds_away
}

pub fn Lineup.new(family: Household, seed: u64) -> Lineup {
  // Every member is there once, with their own record and one segment for each deed.
  claim is_permutation(result.figures.map(figure => figure.member), family.members)
  claim every figure in result.figures { figure.joints.size == chores(figure) + 1 }

  // Each is judged against all of the others.
  claim every figure in result.figures {
    (figure.standing == :winner)
      == (chores(figure) > 0 and every other in result.figures { chores(other) <= chores(figure) })
  }

  claim every figure in result.figures {
    (figure.standing == :idlest)
      == (figure.standing != :winner
        and not is_excused(figure, family.period)
        and every other in result.figures {
          is_excused(other, family.period) or chores(other) >= chores(figure)
        })
  }

  // No poster is bare: if anyone has a lapse, somebody has at least half a shrub's worth.
  claim if any figure in result.figures { growth.idleness(figure.member.lapses) > 0 } {
    any figure in result.figures { 2 * growth.idleness(figure.member.lapses) >= result.scale }
  }

  // Only the idlest crouch, and just when each of them has at least half a shrub, and a crouch is
  // still taller than all who did less.
  claim every figure in result.figures {
    (figure.posture == :crouching)
      == (figure.standing == :idlest
        and every other in result.figures {
          other.standing != :idlest or 2 * growth.idleness(other.member.lapses) >= result.scale
        }
        and every other in result.figures {
          chores(other) >= chores(figure)
            or chores(other) < crouch_passes_for(chores(figure), result.segment)
        })
  }

  // Whoever did more has their neck higher up the poster. The limits keep rounding small.
  claim if result.ground <= 1e9 and every figure in result.figures { chores(figure) <= 1_000_000 } {
    every figure in result.figures {
      every other in result.figures {
        if chores(figure) > chores(other) { figure.neck().y < other.neck().y }
      }
    }
  }

  // Each has a column of their own on the poster.
  claim every i, figure in result.figures {
    0 <= figure.column.left <= figure.column.right <= result.width
      and every j in 0..i { result.figures[j].column.right <= figure.column.left }
  }

  members = seating(family.members)
  counts: List<Size> = members.map(member => member.deeds.size)
  efforts = members.map(member => member.effort(family.period))
  standings = efforts.map(effort => household.standing(effort, efforts))
  idleness = members.map(member => growth.idleness(member.lapses))
  var of_idlest = List<i128>()
  for i, standing in standings {
    invariant every j in 0..i { standings[j] != :idlest or of_idlest.has(idleness[j]) }
    invariant every own in of_idlest {
      any j in 0..i { standings[j] == :idlest and idleness[j] == own }
    }

    if standing is :idlest { of_idlest.push(idleness[i]) }
  }

  scale = growth.choose_scale(family.period.end - family.period.start, idleness, of_idlest)
  has_cover = growth.gives_cover(scale, of_idlest)
  prove has_cover == every j in 0..members.size {
    standings[j] != :idlest or 2 * growth.idleness(members[j].lapses) >= scale
  }

  most = F64(counts.max() else panic("somebody is at home"))
  segment = min(max_segment, posing.max_body / max(most, 1))

  // A crouch could put the idlest below someone excused who did less.
  idle_count: Size = if standings.find(:idlest) is some(seat) { counts[seat] } else { 0 }
  passes_for = crouch_passes_for(idle_count, segment)
  may_crouch = has_cover and spine.keeps_rank(idle_count, passes_for, efforts)
  prove every j in 0..members.size { standings[j] != :idlest or counts[j] == idle_count }
  prove may_crouch
    == (has_cover
      and every j in 0..members.size { counts[j] >= idle_count or counts[j] < passes_for })

  postures = standings.map(standing => spine.posture_of(standing, may_crouch))

  guess_height = guess_height_of(may_crouch, F64(idle_count) * segment)
  widths = List.filled_by(members.size, i => {
    is_by_prize = is_prize_near_guess(members, standings, i, segment, guess_height)
    column_width(members[i], standings[i], postures[i], scale, is_by_prize)
  })

  width = max(widths.sum() + 2 * side_margin, min_poster_width)
  prove if most <= 1e6 {
    0 <= F64(idle_count) <= most and posing.min_proved_segment <= segment <= max_segment
  }

  prove if most <= 1e6 { guess_height >= 0 }
  var height = headroom + most * segment + tail_clearance
  for i, standing in standings {
    invariant if most <= 1e6 { height >= 0 }

    if standing is not :idlest { continue }
    height = max(height, guess_top(members[i], guess_height))
  }

  ground = title_height + height
  prove if most <= 1e6 { ground >= 100 }

  var dice = random.new(seed), figures = List<Figure>()
  spec is_in_limits = ground <= 1e9 and every count in counts { count <= 1_000_000 }
  prove if is_in_limits {
    posing.min_proved_segment <= segment <= max_segment and ground >= 100
  }

  spec seeming = range_list(0, members.size)
    .map(i => if postures[i] == :upright { counts[i] } else { passes_for })
  strips = columns.lay_out(widths, width)
  for i, column in strips {
    invariant figures.size == i
    invariant every j, figure in figures {
      figure.member == members[j]
        and figure.standing == standings[j]
        and figure.posture == postures[j]
        and figure.column == strips[j]
        and figure.joints.size == counts[j] + 1
    }

    invariant every j, figure in figures {
      if is_modest(counts[j], segment, ground) {
        is_neck_height(figure.joints[counts[j]].y, counts[j], seeming[j], segment, ground)
      }
    }

    figures.push(Figure {
      member: members[i],
      standing: standings[i],
      posture: postures[i],
      column,
      name_rows: name_rows(members[i].name, standings[i]),
      joints: posing.pose(
        counts[i],
        postures[i],
        segment,
        point(column.middle(), ground),
        edit dice,
      ),
    })
  }

  prove figures.map(figure => figure.member) == members
  prove every j in 0..members.size { growth.idleness(figures[j].member.lapses) == idleness[j] }
  prove (every figure in figures { growth.idleness(figure.member.lapses) <= 0 })
    or any j in 0..members.size { 2 * idleness[j] >= scale }

  // These restate the standings and the postures in terms of the figures, as the claims do.
  prove every j, effort in efforts {
    effort.deeds == chores(figures[j])
      and effort.is_excused == is_excused(figures[j], family.period)
  }

  prove every figure in figures {
    if figure.standing == :keen and not is_excused(figure, family.period) {
      any j in 0..figures.size {
        not efforts[j].is_excused and efforts[j].deeds < chores(figure)
      }
    }
  }

  prove every figure in figures {
    if figure.standing == :idlest {
      chores(figure) == idle_count and crouch_passes_for(chores(figure), segment) == passes_for
    }
  }

  prove may_crouch
    == (has_cover
      and every other in figures { chores(other) >= idle_count or chores(other) < passes_for })
  prove has_cover == every other in figures {
    other.standing != :idlest or 2 * growth.idleness(other.member.lapses) >= scale
  }

  prove every figure in figures {
    (figure.posture == :crouching) == (figure.standing == :idlest and may_crouch)
  }

  prove every figure in figures {
    if figure.standing == :idlest {
      may_crouch
        == (has_cover and every other in figures {
          chores(other) >= chores(figure)
            or chores(other) < crouch_passes_for(chores(figure), segment)
        })
    }
  }

  prove every i in 0..figures.size {
    every j in 0..figures.size {
      if is_in_limits and counts[i] > counts[j] {
        figures[i].joints[counts[i]].y < figures[j].joints[counts[j]].y
      }
    }
  } by {
    posing.a_longer_body_is_taller(
      figures[i].joints[counts[i]].y,
      counts[i],
      seeming[i],
      figures[j].joints[counts[j]].y,
      counts[j],
      seeming[j],
      segment,
      ground,
    )
  }

  Lineup { figures, scale, segment, width, ground, guess_height }
}
