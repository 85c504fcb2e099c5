fn points(spine: Spine) -> List<(Int, Int)> { spine.joints.map(joint => (joint.x, joint.y)) }

expect points(Spine.new([], 0, :idlest)) == [(0, 0)]

test "a gentle pose is followed" {
  expect points(Spine.new([100, 0, -260], 5000, :keen))
    == [(0, 0), (105, 1100), (0, 2200), (-264, 3273)]
}

test "a segment that would stray out of reach stands upright" {
  expect points(Spine.new([100, 400], 200, :keen)) == [(0, 0), (105, 1100), (105, 2205)]
}

test "only the idlest may fold up" {
  expect Spine.new([1104, 0], 5000, :idlest).height() == 94
  expect Spine.new([1104, 0], 5000, :winner).height() == 2210
}
