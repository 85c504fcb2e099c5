// Stands an insect's segments on end. A pose only proposes where the joints go, and this module
// follows it as far as it can without stretching a segment or changing the ranking.
import ./household { Effort, Standing }

// Spines have their own whole-number units. This length is the hypotenuse of many right triangles
// with whole sides, so a segment can tilt in many ways and still be exactly as long.
pub const segment_length = 1105

// `y` is the height above the tail.
pub data Joint { x: Int, y: Int }

data Step { across: Int, up: Int }
  where 0 <= across <= segment_length
    and 0 < up <= segment_length
    and across * across + up * up == segment_length * segment_length

const short_sides = [47, 105, 169, 264, 272, 425, 468, 520, 561, 576, 663, 700, 744]
const steps = all_steps()

fn all_steps() -> List<Step> {
  var all: List<Step> = [Step { across: 0, up: segment_length }]
  for short in short_sides {
    long = (segment_length * segment_length - short * short).isqrt()
    all.push(Step { across: short, up: long })
    all.push(Step { across: long, up: short })
  }

  all
}

// Returns the joint that's one segment above `from`, and closest to the line x = `aim`.
fn step_toward(from: Joint, aim: Int) -> Joint {
  claim is_one_segment(from, result)

  gap = (aim - from.x).abs()
  step = steps.min_by(step => (step.across - gap).abs()) else panic("there are steps")
  x = if aim < from.x { from.x - step.across } else { from.x + step.across }
  Joint { x, y: from.y + step.up }
}

spec fn is_one_segment(lower: Joint, upper: Joint) -> Bool {
  across = upper.x - lower.x
  up = upper.y - lower.y
  across * across + up * up == segment_length * segment_length and 0 < up <= segment_length
}

// The joints run from the tail to the neck.
pub type Spine { pub readonly joints: List<Joint> }
  claim @joints.size >= 1 and @joints[0] == Joint { x: 0, y: 0 }
  claim every i in 1..@joints.size { is_one_segment(@joints[i - 1], @joints[i]) }

pub fn Spine.height(self) -> Int { @joints[@joints.size - 1].y }

pub type Posture = upright | crouching

// Only the idlest ever crouch.
pub fn posture_of(standing: Standing, may_crouch: Bool) -> Posture {
  if standing is :idlest and may_crouch { :crouching } else { :upright }
}

// Swaying may cost this much height in all. It's less than a segment, so no place is lost by it.
pub const max_sway_loss = 880

// Builds one segment for each of `aims`, which is the x that the pose wants for its upper joint.
// No joint strays more than `reach` to either side.
pub fn Spine.new(aims: [Int], reach: Size, posture: Posture) -> Spine {
  claim result.joints.size == aims.size + 1
  claim every joint in result.joints { -reach <= joint.x <= reach }
  claim 0 <= result.height() <= aims.size * segment_length
  claim if posture == :upright {
    result.height() >= aims.size * segment_length - max_sway_loss
  }

  var top = Joint { x: 0, y: 0 }
  var joints: List<Joint> = [top]
  for index, aim in aims {
    invariant joints.size == index + 1 and joints[index] == top
    invariant joints[0] == Joint { x: 0, y: 0 }
    invariant every i in 1..joints.size { is_one_segment(joints[i - 1], joints[i]) }
    invariant every joint in joints { -reach <= joint.x <= reach }
    invariant 0 <= top.y <= index * segment_length
    invariant posture == :crouching or top.y >= index * segment_length - max_sway_loss

    posed = step_toward(top, aim)
    loss = (index + 1) * segment_length - posed.y
    is_allowed = posed.x.abs() <= reach and (posture == :crouching or loss <= max_sway_loss)
    top = if is_allowed { posed } else { Joint { x: top.x, y: top.y + segment_length } }
    joints.push(top)
  }

  Spine { joints }
}

// Returns the most segments that an upright insect can have, and sway to no taller than this spine,
// whose tail is `sunk` lower.
pub fn Spine.passes_for(self, sunk: Size) -> Int {
  (@height() - sunk + max_sway_loss).floor_div(segment_length)
}

// Whether a body of `count` segments, which only passes for so many, is still above all who did
// less.
pub fn keeps_rank(count: Size, passes_for: Int, everyone: [Effort]) -> Bool {
  everyone.all(other => other.deeds >= count or other.deeds < passes_for)
}

// Whoever did more stands taller, whatever poses the two of them strike.
pub proof fn ranking_survives_posing(
  mine: Effort,
  yours: Effort,
  my_aims: [Int],
  your_aims: [Int],
  my_reach: Size,
  your_reach: Size,
  sunk: Size,
  everyone: [Effort],
  may_crouch: Bool,
) {
  require everyone.has(mine), everyone.has(yours), mine.deeds > yours.deeds
  require my_aims.size == mine.deeds, your_aims.size == yours.deeds

  // A lineup only lets the idlest crouch if that keeps their rank.
  claim if not may_crouch
      or household.standing(mine, everyone) != :idlest
      or keeps_rank(
        mine.deeds,
        Spine.new(my_aims, my_reach, :crouching).passes_for(sunk),
        everyone,
      ) {
    Spine.new(my_aims, my_reach, posture_of(household.standing(mine, everyone), may_crouch))
        .height()
      > Spine.new(
        your_aims,
        your_reach,
        posture_of(household.standing(yours, everyone), may_crouch),
      ).height()
  }
}
