// Poses one insect's body, and says how high that holds its neck. Lengths are in the poster's
// units, with y running down.
import math { pi }
import random
import ./crayon { Point, point }
import ./spine { Posture, Spine, segment_length }

pub const max_segment = 96.0
pub const max_body = 940.0
pub const tail_clearance = 62.0

const max_sway = 46.0
const crouch_height = 110.0
const crouch_reach = 74.0

// These three are only for claims. Heights are proved for up to a million chores, and a millionth
// of `max_body` is a little more than this.
pub const min_proved_segment = 9e-4

// The share of a segment that a pose may cost in height. That's `spine.max_sway_loss`, and one more
// of a spine's units for rounding how far a tail sinks, which come to 881 in 1105.
const max_share_lost = 0.8

// This is more than floats can be off by on a poster that's a billion units tall. Twice as much is
// still less than what a pose leaves of the shortest segment, so it can't change the ranking.
const rounding_error = 2e-5

// Returns the x of each joint above the tail, in an S-curve that costs about half a segment.
fn swaying(count: Size, segment: F64, edit dice: random.Rng) -> List<F64> {
  claim result.size == count

  body = F64(count) * segment
  turn = pi * (1.4 + 0.9 * dice.float())
  side = if dice.chance(0.5) { 1.0 } else { -1.0 }
  sway = min(min((2 * body * segment).sqrt(), body * 0.4) / turn, max_sway - 6)
  List.filled_by(count, i => side * sway * (turn * F64(i + 1) / F64(count)).sin())
}

// The same for someone who folds up like a carpenter's rule to fit in a shrub.
fn crouching(count: Size, segment: F64) -> List<F64> {
  claim result.size == count

  rise = min(crouch_height / F64(max(count, 1)), segment * 0.9)
  var stride = (segment * segment - rise * rise).sqrt(), x = 0.0
  var aims = List<F64>()
  for _ in 0..count {
    if (x + stride).abs() > crouch_reach - 6 and x * stride > 0 { stride = -stride }
    x = (x + stride).clamp(6 - crouch_reach, crouch_reach - 6)
    aims.push(x)
  }

  aims
}

// How high the tail is held. A shrub sinks to the ground, unless that would bury its eyes.
fn clearance(posture: Posture, body: F64) -> F64 {
  if posture is :crouching { (100 - body).clamp(24, tail_clearance) } else { tail_clearance }
}

pub fn whole(length: F64) -> Int { length.round().to_int() else panic("a length is finite") }

// `aims` and `reach` are in the poster's units, and the result is in a spine's.
fn spine_of(aims: [F64], reach: F64, posture: Posture, segment: F64) -> Spine {
  claim result.joints.size == aims.size + 1 and 0 <= result.height() <= aims.size * segment_length
  claim if posture == :upright {
    result.height() >= aims.size * segment_length - spine.max_sway_loss
  }

  unit = segment / F64(segment_length)
  Spine.new(aims.map(x => whole(x / unit)), whole(reach / unit), posture)
}

// How much lower a tail is for being only `held` above the ground, in a spine's units.
fn sinking(held: F64, segment: F64) -> Size {
  claim if 24 <= held <= tail_clearance and min_proved_segment <= segment <= max_segment {
    F64(result) * segment >= (tail_clearance - held) * F64(segment_length) - segment
  }

  whole((tail_clearance - held) / (segment / F64(segment_length)))
}

// Returns how many upright segments a crouching body of `count` passes for.
pub fn crouch_passes_for(count: Size, segment: F64) -> Int {
  sunk = sinking(clearance(:crouching, F64(count) * segment), segment)
  spine_of(crouching(count, segment), crouch_reach, :crouching, segment).passes_for(sunk)
}

// Within these limits, rounding costs far less than a segment.
pub spec fn is_modest(count: Size, segment: F64, ground: F64) -> Bool {
  count <= 1_000_000 and min_proved_segment <= segment <= max_segment and 100 <= ground <= 1e9
}

// A neck is no higher than `count` segments reach, and less than a segment below `seeming` of them.
pub spec fn is_neck_height(y: F64, count: Size, seeming: Int, segment: F64, ground: F64) -> Bool {
  opaque
  tail = ground - tail_clearance
  y >= tail - F64(count) * segment - rounding_error
    and seeming <= count
    and (seeming <= 0
      or y <= tail - F64(seeming) * segment + max_share_lost * segment + rounding_error)
}

// This takes a spine's height from whole numbers to the poster, where its tail is `held` up.
proof fn scaling_keeps_height(
  count: Size,
  seeming: Int,
  height: Int,
  held: F64,
  sunk: Int,
  segment: F64,
  ground: F64,
) {
  require is_modest(count, segment, ground), 24 <= held <= tail_clearance
  require 0 <= height <= count * segment_length, 0 <= sunk
  require F64(sunk) * segment >= (tail_clearance - held) * F64(segment_length) - segment
  require seeming * segment_length <= height - sunk + spine.max_sway_loss

  claim is_neck_height(
    (ground - held) + -F64(height) * (segment / F64(segment_length)),
    count,
    seeming,
    segment,
    ground,
  )
}

pub proof fn a_longer_body_is_taller(
  y: F64,
  count: Size,
  seeming: Int,
  other_y: F64,
  other_count: Size,
  other_seeming: Int,
  segment: F64,
  ground: F64,
) {
  claim if seeming > other_count
      and is_modest(count, segment, ground)
      and is_neck_height(y, count, seeming, segment, ground)
      and is_neck_height(other_y, other_count, other_seeming, segment, ground) {
    y < other_y
  }
}

// Returns the joints of an insect that stands on the ground at `spot`.
pub fn pose(
  count: Size,
  posture: Posture,
  segment: F64,
  spot: Point,
  edit dice: random.Rng,
) -> List<Point> {
  claim result.size == count + 1
  claim if is_modest(count, segment, spot.y) and posture == :upright {
    is_neck_height(result[count].y, count, count, segment, spot.y)
  }

  claim if is_modest(count, segment, spot.y)
      and posture == :crouching
      and crouch_passes_for(count, segment) returns seeming {
    is_neck_height(result[count].y, count, seeming, segment, spot.y)
  }

  held = clearance(posture, F64(count) * segment)
  tail = point(spot.x, spot.y - held)
  (aims, reach) = match posture {
    :crouching => (crouching(count, segment), crouch_reach)
    :upright => (swaying(count, segment, edit dice), max_sway)
  }

  unit = segment / F64(segment_length)
  posed = spine_of(aims, reach, posture, segment)
  spec neck = tail.y + -F64(posed.height()) * unit
  prove if is_modest(count, segment, spot.y) and posture == :upright {
    is_neck_height(neck, count, count, segment, spot.y)
  } by {
    scaling_keeps_height(count, count, posed.height(), held, 0, segment, spot.y)
  }

  prove if is_modest(count, segment, spot.y)
      and posture == :crouching
      and crouch_passes_for(count, segment) returns seeming {
    is_neck_height(neck, count, seeming, segment, spot.y)
  } by {
    scaling_keeps_height(
      count,
      crouch_passes_for(count, segment),
      posed.height(),
      held,
      sinking(held, segment),
      segment,
      spot.y,
    )
  }

  posed.joints.map(joint => tail + point(F64(joint.x), -F64(joint.y)) * unit)
}
