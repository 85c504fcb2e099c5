import ./log { Deed, Entry, Log, Period, Person }

fn person(name: Str, count: Size) -> Person {
  Person {
    name,
    entries: List.filled_by(count, i => Entry.deed(Deed { at: i * i, job: "dishes" })),
  }
}

fn line_up(people: [Person], seed: u64 = 1) -> Lineup {
  period = Period { start: 0, end: 86_400 }
  Lineup.new(Household.new(Log { people, period }, period), seed)
}

test "the keenest stands in the middle, and the idlest on the right" {
  people = [person("a", 1), person("b", 9), person("c", 0), person("d", 5), person("e", 3)]
  expect line_up(people).figures.map(figure => figure.member.name) == ["a", "d", "b", "e", "c"]
  expect line_up(people[1..3]).figures.map(figure => figure.member.name) == ["b", "c"]
}

test "the idlest crouches low enough for a shrub" {
  lineup = line_up([person("a", 40), person("b", each(1..20))])
  expect lineup.ground - lineup.figures[1].face().y < 330
}

test "whatever the pose, segments are equal and more deeds stand taller" (
  counts: [u8; 4],
  seed: u64,
) {
  lineup = line_up(counts.map(count => person("a", count)), seed)
  for figure in lineup.figures {
    joints = figure.joints
    expect joints.size == figure.member.deeds.size + 1
    for i in 1..joints.size {
      expect (joints[i] - joints[i - 1]).length().is_near(lineup.segment, 1e-9)
    }

    for other in lineup.figures {
      if joints.size > other.joints.size { expect figure.face().y < other.face().y }
    }
  }
}

test "faces and names stay in their own columns" (people: [(Text, u8); 4], seed: u64) {
  for figure in line_up(people.map(((name, count)) => person(name, count)), seed).figures {
    (left, right) = (F64(figure.column.left), F64(figure.column.right))
    expect left < figure.face().x - face_radius and figure.face().x + face_radius < right
    expect figure.name_rows.all(row => lettering.width_of(row, name_size) < right - left)
  }
}

test "the idlest's label fits below the title, however long the name" {
  lineup = line_up([person("a", 1), person("Maximilian ".repeat(each(1, 30)), 0)])
  rows = lineup.figures[1].name_rows
  expect rows.last() == "(we think)"
  expect lineup.ground - lineup.idler_label_height - F64(rows.size) * name_row_height
    >= title_height
}

test "the idlest's eyes are above the ground, and well below the label" {
  lineup = line_up([person("a", each(10, 12, 40, 290)), person("b", each(0..10))])
  expect 60 < lineup.ground - lineup.figures[1].face().y < lineup.idler_label_height - 180
}

fn bins(at: Int) -> Entry { :deed(Deed { at, job: "bins" }) }

fn steady(name: Str, count: Size) -> Person {
  Person { name, entries: List.filled_by(count, i => bins(86_400 * (i + 1) / (count + 1))) }
}

// Ella does her chores at midnight, and leaves a second later.
fn with_ella_away(mum: Size, sam: Size, ella: Size, seed: u64 = 1) -> Lineup {
  leaver = Person { name: "Ella", entries: List.filled(ella, bins(0)) + [Entry.away(1)] }
  line_up([steady("Mum", mum), steady("Sam", sam), leaver], seed)
}

fn Lineup.figure(self, name: Str) -> Figure {
  @figures.first_where(figure => figure.member.name == name) else panic("they're in the lineup")
}

test "the idlest is a shrub beside someone excused, unless a crouch would be too low" {
  (mum, sam, ella, posture) = each(
    (3, 1, 0, Posture.crouching),
    (3, 1, 1, Posture.crouching),
    (5, 4, 0, Posture.crouching),
    (5, 4, 1, Posture.upright),
    (40, 10, 2, Posture.crouching),
    (40, 10, 3, Posture.upright),
  )

  expect with_ella_away(mum, sam, ella).figure("Sam").posture == posture
}

type Few = Int where 0 <= it <= 40

test "the idlest only gives up a crouch that wouldn't clear someone excused" (
  ella: Few,
  sam_leads_by: Few,
  mum_leads_by: u8,
  seed: u64,
) {
  sam = ella + sam_leads_by + 1
  mum = sam + Int(mum_leads_by) + 1
  lineup = with_ella_away(mum, sam, ella, seed)
  expect lineup.figure("Ella").neck().y - lineup.figure("Sam").neck().y > lineup.segment / 5

  // If Ella had done as much as he did, nothing would stop Sam from crouching.
  tied = with_ella_away(mum, sam, sam, seed)
  expect tied.figure("Sam").posture == :crouching
  crouch = tied.ground - tied.figure("Sam").neck().y
  ella_straight = lineup.ground - lineup.figure("Ella").joints[0].y + F64(ella) * lineup.segment
  lead = (crouch - ella_straight) / lineup.segment
  expect if lineup.figure("Sam").posture is :crouching { lead > 0.2 } else { lead < 0.21 }
}
