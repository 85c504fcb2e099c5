fn points(spine: Spine) -> List<(Int, Int)> { spine.joints.map(joint => (joint.x, joint.y)) }

expect points(Spine.new([], 0, :crouching)) == [(0, 0)]

test "a gentle pose is followed" {
  expect points(Spine.new([100, 0, -260], 5000, :upright))
    == [(0, 0), (105, 1100), (0, 2200), (-264, 3273)]
}

test "a segment that would stray out of reach stands upright" {
  expect points(Spine.new([100, 400], 200, :upright)) == [(0, 0), (105, 1100), (105, 2205)]
}

test "only the idlest may fold up" {
  expect Spine.new([1104, 0], 5000, posture_of(:idlest, true)).height() == 94
  expect Spine.new([1104, 0], 5000, posture_of(:idlest, false)).height() == 2210
  expect Spine.new([1104, 0], 5000, posture_of(:winner, true)).height() == 2210
}
