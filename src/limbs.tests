import ./families { Family, Portrait, TravelingFamily, each_awkward_portrait }
import ./household { Household }
import ./parser
import ./picture

fn line_up(counts: [Size]) -> Lineup {
  var text = "when,who,what\n"
  for who, count in counts { text.add("2027-01-04,{who},dishes\n".repeat(count)) }
  parsed = parser.parse(text)
  Lineup.new(Household.new(parsed, parsed.period), 1)
}

fn limbs_of(lineup: Lineup, seat: Int) -> Text {
  var sheet = Sheet.new(1)
  draw(edit sheet, lineup, seat)
  sheet.finish("", 1, 1)
}

test "a point on the spine is found at any height, and stops at the ends" {
  figure = line_up([5]).figures[0]
  expect spine_at(figure, 1e6) == figure.joints[0]
  expect spine_at(figure, -1e6) == figure.neck()
  expect (spine_at(figure, figure.joints[2].y) - figure.joints[2]).length() < 1e-9
}

test "an insect has six legs, whoever its neighbors are" {
  lineup = line_up([each(1, 7, 8), each(2, 8, 300), 8])
  for seat, figure in lineup.figures {
    legs = limbs_of(lineup, seat).count("stroke-width=\"{limb_width}\"")
    expect legs == if figure.posture is :crouching { 0 } else { 6 }
  }
}

test "the runner-up elbows the winner, and nobody elbows a shrub" {
  expect limbs_of(line_up([9, 5, 1]), 0).contains("#ffd21f")
  expect not limbs_of(line_up([9, 1]), 0).contains("#ffd21f")
}

fn check_legs(portrait: Portrait) {
  ground = portrait.ground()
  for sitter in portrait.sitters.filter(sitter => not portrait.is_shrub(sitter)) {
    marks = portrait.marks(sitter, "limbs")
    legs = marks.filter(mark => mark.thickness == limb_width)
    body = picture.box_around(portrait.joints_or_neck(sitter)).grown(0.1)
    feet = legs.filter_map(leg => leg.points.last())
    expect legs.size == 6 and legs.all(leg => body.has(leg.points[0]))
    expect feet.count(foot => (foot.y - ground).abs() < 10) >= 2
    expect picture.page_of(portrait.svg).contains(picture.extent(marks))
  }
}

test "legs grow from their owner's body, and two of them reach the ground" (family: Family) {
  check_legs(family.portrait())
}

test "legs grow from the body and reach the ground in awkward households" {
  check_legs(each_awkward_portrait())
}

test "the excused have six legs, even with no chores" (family: TravelingFamily) {
  check_legs(family.portrait())
}

test "no elbow is painted over a segment" (family: Family) {
  (_, later) = family.portrait().svg.cut_text("<g class=\"segment\">")
  expect picture.groups(later else "", "limbs").is_empty()
}
