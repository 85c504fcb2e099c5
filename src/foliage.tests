// These tests look for the leaves and bark in the finished SVG.
import ./families { Family, Portrait, Sitter, TravelingFamily, each_awkward_portrait }
import ./picture { Clump, Stamp, area, box_around, definitions, groups, page_of, titles }
import ./sample_logs { date_from_2026, paint_log }

fn reach(pieces: [Stamp]) -> picture.Box {
  box_around(pieces.flat_map(piece => piece.box.corners()))
}

fn clumps_of(portrait: Portrait, sitter: Sitter) -> List<Clump> {
  picture.clumps(portrait.svg, sitter.name, sitter.chores() + 1)
}

// A clump is centered on its joint, except that a shrub's leans toward its eyes and may be carried
// `spread` further, and one that would be underground rests on the grass. Its twigs start at the
// joint in any case.
fn check_clump(clump: Clump, joint: Point, leans_to: Point, spread: F64, ground: F64) {
  bases = clump.pieces.map(piece => piece.base)
  center = point(bases.sum(at => at.x), bases.sum(at => at.y)) / F64(bases.size)
  allowed = box_around([joint, leans_to]).grown(13 + spread)
  expect allowed.left < center.x < allowed.right and center.y < allowed.bottom
  expect center.y > allowed.top or reach(clump.pieces).bottom > ground - 55
  expect reach(clump.pieces).bottom < ground + 45

  expect (clump.pieces.size < 3 and spread == 0) or clump.twigs.size > 0
  for twig in clump.twigs {
    expect (twig.points[0] - joint).length() < 0.1
    expect clump.pieces.any(piece => twig.points.last() == piece.base)
  }
}

fn check_places(portrait: Portrait) {
  (page, ground) = (page_of(portrait.svg), portrait.ground())
  for sitter in portrait.sitters {
    (head, joints, is_shrub) =
      (portrait.head(sitter), portrait.joints_or_neck(sitter), portrait.is_shrub(sitter))
    for index, clump in clumps_of(portrait, sitter) {
      if clump.pieces.is_empty() { continue }
      expect page.contains(reach(clump.pieces))

      joint = joints[index]
      leans_to = if is_shrub { joint.mix(head.center(), 0.4) } else { joint }

      // Only a small clump may be carried, and no further than a whole shrub's outer leaves.
      spread = if is_shrub and clump.pieces.size <= 37 { 93.0 } else { 0.0 }
      check_clump(clump, joint, leans_to, spread, ground)
    }
  }
}

test "foliage sprouts from the joint where the record went quiet" (family: Family) {
  check_places(family.portrait())
}

test "a big clump at the end of the line isn't cut off" {
  people: List<(families.Chores, families.Habit)> = [(1, :steady), (2, :holiday), (1, :slowing)]
  check_places(Family { people, first_name: 3, seed: 0 }.portrait())
}

test "foliage is in its place in awkward households" { check_places(each_awkward_portrait()) }

fn check_amounts(portrait: Portrait) {
  var grown = List<(Int, F64)>()
  for sitter in portrait.sitters {
    lapses = sitter.lapses()
    for joint, clump in clumps_of(portrait, sitter) {
      grown.push((lapses[joint], area(clump.pieces)))
    }
  }

  grown.sort_by(((lapse, _)) => lapse)
  expect (grown[0].1 > 0) == (grown[0].0 > 0)
  for i in 1..grown.size {
    ((shorter, less), (longer, more)) = (grown[i - 1], grown[i])
    expect if longer > shorter { more > less } else { more.is_near(less, 1e-9) }
  }
}

test "a longer lapse has more foliage, and equal ones have the same" (family: Family) {
  check_amounts(family.portrait())
}

test "a longer lapse has more foliage in awkward households" {
  check_amounts(each_awkward_portrait())
}

fn check_leafiest(portrait: Portrait) {
  squares = portrait.sitters.map(sitter => sitter.lapses().sum(lapse => lapse * lapse))
  most_squares = squares.max() else panic("somebody is at home")
  if most_squares == 0 { return }
  areas =
    portrait.sitters.map(sitter => clumps_of(portrait, sitter).sum(clump => area(clump.pieces)))
  most = areas.max() else panic("somebody is at home")
  expect most > 85 - 1e-9

  // With no idlest, they only have more if a shrub is a lapse of the whole month.
  if portrait.sitters.any(sitter => portrait.did_least(sitter)) { return }
  by_month = 170 * F64(most_squares) / F64(families.month * families.month)
  expect most.is_near(max(by_month, 85), 1e-9)
}

test "if anyone has a lapse, somebody has half a shrub" (family: TravelingFamily) {
  check_leafiest(family.portrait())
}

test "somebody has half a shrub even if everyone ties" (family: Family) {
  people = family.people.map(((_, habit)) => (family.people[0].0, habit))
  check_leafiest(Family { ..family, people }.portrait())
}

test "somebody has half a shrub in awkward households that have a lapse" {
  check_leafiest(each_awkward_portrait())
}

test "one more second shows in the file, in a day or in 10,000 years" {
  (first, last) = each(("2027-01-04", "2027-01-04"), ("0000-01-01", "9999-12-31"))
  text = "when,who,what\n{first} 00:00:01,Al,a\n{first} 00:00:02,Bo,a\n{last},Cy,\n"
  svg = paint_log(text)
  [al, bo] = ["Al", "Bo"].map(name => {
    clumps = groups(svg, "foliage").filter(clump => clump.title.starts_with(name))
    clumps.map(clump => area(clump.stamps(definitions(svg))))
  }) else panic("there are two names")

  expect 0 < al[0] < bo[0] and bo[1] < al[1]
}

test "someone who did nothing is a shrub of leaves and bark, with eyes in the middle" (
  family: Family,
) {
  portrait = Family { ..family, people: [(0, :steady)] + family.people.first_items(5) }.portrait()
  pieces = clumps_of(portrait, portrait.sitters[0])[0].pieces
  expect area(pieces).is_near(170, 1e-9)
  expect reach(pieces).contains(portrait.head(portrait.sitters[0]).grown(40))
  expect pieces.any(piece => piece.wax == Piece.bark.wax)
  expect pieces.any(piece => piece.wax == Piece.leaf.wax)
}

// A shrub has enough foliage, and it's spread around the eyes and not heaped behind them.
fn check_shrub(portrait: Portrait, sitter: Sitter) {
  pieces = clumps_of(portrait, sitter).flat_map(clump => clump.pieces)
  expect area(pieces) > 169.999
  expect reach(pieces).contains(portrait.head(sitter))
  expect reach(pieces).width() > 170 and reach(pieces).height() > 170
}

test "one chore for every dozen of Mum's doesn't save Dad from being a shrub" {
  portrait =
    families.BusyFamily { most: 700, others: [(19, :steady), (110, :steady)], seed: 0 }.portrait()
  expect portrait.sitters[1].chores() == 52
  check_shrub(portrait, portrait.sitters[1])
}

test "the head doesn't poke out of the top of its shrub" {
  check_shrubs(families.steady_portrait([19, 21, 18], 1))
}

// Nobody is idler than the idlest if all of them spread their chores evenly.
fn check_shrubs(portrait: Portrait) {
  for sitter in portrait.sitters {
    if portrait.did_least(sitter) { check_shrub(portrait, sitter) }
  }
}

test "among steady workers the idlest is a shrub" (family: Family) {
  people = family.people.map(((chores, _)) => (chores, families.Habit.steady))
  check_shrubs(Family { ..family, people }.portrait())
}

test "among steady workers the idlest is a shrub, even in a long log" (
  most: families.ManyChores,
  shares: [u8; 2],
) {
  others = [(shares[0], families.Habit.steady), (shares[1], families.Habit.steady)]
  check_shrubs(families.BusyFamily { most, others, seed: 0 }.portrait())
}

fn check_postures(portrait: Portrait) {
  idlest = portrait.sitters.filter(sitter => portrait.did_least(sitter))
  has_cover =
    idlest.all(idler => clumps_of(portrait, idler).sum(clump => area(clump.pieces)) > 85 - 1e-9)
  for sitter in portrait.sitters {
    expect portrait.has_cover(sitter) == (has_cover and portrait.did_least(sitter))
    expect portrait.marks(sitter, "limbs").is_empty() == portrait.is_shrub(sitter)

    joints = portrait.joints(sitter)
    if joints.is_empty() { continue }
    (height, segment) = (joints[0].y - joints[sitter.chores()].y, (joints[1] - joints[0]).length())
    if portrait.is_shrub(sitter) {
      expect height < 270
    } else {
      expect height > F64(sitter.chores() - 1) * segment
    }
  }
}

test "the idlest crouch if each has half a shrub, and everyone else stands" (family: Family) {
  check_postures(family.portrait())
}

test "only the idlest with half a shrub crouch in awkward households" {
  check_postures(each_awkward_portrait())
}

// The shrub's own segments may be partly hidden, but most of its leaves are behind them.
fn check_layers(portrait: Portrait) {
  for sitter in portrait.sitters {
    (_, some(later)) =
      portrait.svg.cut_text("<g class=\"segment\"><title>{sitter.name}") else continue
    in_front = groups(later, "foliage")
    if portrait.is_shrub(sitter) {
      own = in_front.filter(clump => clump.title.starts_with(sitter.name))
      expect own.sum(clump => clump.source.count("<use ")) * 8
        <= clumps_of(portrait, sitter).sum(clump => clump.pieces.size)
    } else {
      expect in_front.is_empty()
    }
  }
}

test "no leaf is in front of anyone's stripes but a shrub's" (family: Family) {
  check_layers(family.portrait())
}

test "leaves only cover a shrub's stripes in awkward households" {
  check_layers(each_awkward_portrait())
}

test "time away grows no foliage, and the rest is in its place" (family: TravelingFamily) {
  portrait = family.portrait()
  check_amounts(portrait)
  check_places(portrait)
  check_postures(portrait)
  check_layers(portrait)
}

// Returns a line for each of these days, which count from 1 January 2026.
fn daily(days: [Int], rest: Str) -> Text {
  days.map(day => "{date_from_2026(day)} {rest}\n").join("")
}

fn days_from(first: Int, last: Int) -> List<Int> {
  List.filled_by(last + 1 - first, i => first + i)
}

// Returns the pieces of each clump whose title starts this way.
fn pieces_of(svg: Str, title: Str) -> List<Stamp> {
  defined = definitions(svg)
  groups(svg, "foliage")
    .filter(clump => clump.title.starts_with(title))
    .flat_map(clump => clump.stamps(defined))
}

fn tallies(svg: Str, names: [Str]) -> List<Int> {
  names.map(name => groups(svg, "segment").count(segment => segment.title.starts_with(name)))
}

test "a four-day lapse shows on a whole year's poster with no idlest" {
  text = "when,who,what\n"
    + daily(days_from(0, 149) + days_from(153, 364), "18:00,Mum,cooked")
    + daily(days_from(0, 119), "18:00,Ella,washing up")
    + "2026-04-30 19:00,Ella,away\n"
  svg = paint_log(text)
  expect tallies(svg, ["Mum", "Ella"]) == [362, 120]
  expect titles(svg, "prize") == ["Mum"]
  expect titles(svg, "name").sorted() == ["Ella", "Mum"]
  expect area(pieces_of(svg, "Mum")).is_near(85, 1e-9)

  clump = pieces_of(svg, "Mum: nothing for 96 h")
  expect clump.size == 4 and clump.count(piece => piece.scale == 1) == 3
}

test "of two who tie, the leafier has half a shrub's worth" {
  text = "when,who,what\n"
    + daily(days_from(365, 374) + days_from(378, 395), "18:00,Mum,cooked")
    + daily(days_from(366, 393), "19:00,Jo,washing up")
  svg = paint_log(text)
  expect tallies(svg, ["Mum", "Jo"]) == [28, 28]
  expect titles(svg, "prize").sorted() == ["Jo", "Mum"]
  expect area(pieces_of(svg, "Mum")).is_near(85, 1e-9)
  expect 0 < area(pieces_of(svg, "Jo")) < 84
}
