// These tests read the names and the tallies from the strokes in the finished SVG.
import ./families { Family, Portrait, Sitter, TravelingFamily, each_awkward_portrait }
import ./handwriting { Line, read_lines }
import ./picture { Mark, extent, groups, page_of }
import ./sample_logs { paint_log }

data Label { name: List<Line>, tally: List<Line>, arrow: List<Mark> }

fn label_of(portrait: Portrait, sitter: Sitter) -> Label {
  marks = portrait.marks(sitter, "name")
  is_name = marks.group_by(mark => mark.stroke == ink or mark.fill == ink)
  others = is_name.get(false) else panic("there's a tally")
  Label {
    name: read_lines(is_name.get(true) else panic("there's a name"), 34),
    tally: read_lines(others.filter(mark => mark.stroke != arrow_wax), 20),
    arrow: others.filter(mark => mark.stroke == arrow_wax),
  }
}

fn check_words(portrait: Portrait, sitter: Sitter, label: Label) {
  doubt = if portrait.did_least(sitter) { " (we think)" } else { "" }
  expect label.name.map(line => line.text).join(" ") == sitter.name + doubt

  noun = if sitter.chores() == 1 { "chore" } else { "chores" }
  trip: List<Text> = match sitter.days_away() {
    0 => []
    1 => ["away 1 day"]
    days => ["away {days} days"]
  }

  expect label.tally.map(line => line.text) == ["{sitter.chores()} {noun}"] + trip
}

// A label reads from top to bottom, in line with its owner's tail. Only the idlest's is overhead.
fn check_place(portrait: Portrait, sitter: Sitter, label: Label) {
  head = portrait.head(sitter)
  tail = portrait.joints(sitter).first() else point(head.center().x, head.bottom)
  for line in label.name + label.tally { expect (line.box.center().x - tail.x).abs() < 8 }

  // The tail of a g may reach down among the next row's brackets, but no further.
  for row in 1..label.name.size {
    expect label.name[row].box.top > label.name[row - 1].box.bottom - 6
  }

  expect label.tally[0].box.top > max(tail.y, label.name[label.name.size - 1].box.bottom)
  if label.tally is [chores, trip] { expect trip.box.top > chores.box.bottom }
  if portrait.did_least(sitter) {
    expect label.name[0].box.top > lineup.title_height
    shaft = label.arrow[0].points
    last_row = label.name[label.name.size - 1].box
    expect last_row.grown(30).has(shaft[0])
    expect last_row.bottom < shaft[0].y < shaft[shaft.size - 1].y - 100
    expect head.grown(90).has(shaft[shaft.size - 1])
    expect extent(label.arrow).bottom < head.top
  } else {
    expect tail.y < label.name[0].box.top < tail.y + 150
    expect label.arrow.is_empty()
  }
}

fn check_labels(portrait: Portrait) {
  // These are what a label has to keep clear of. A crown is part of a face, and rays of a prize.
  var taken = ["face", "prize", "key", "suitcase", "absent"]
    .flat_map(class => groups(portrait.svg, class))
    .map(group => extent(group.marks()))

  for sitter in portrait.sitters {
    label = label_of(portrait, sitter)
    check_words(portrait, sitter, label)
    check_place(portrait, sitter, label)
    var boxes = (label.name + label.tally).map(line => line.box)
    if portrait.did_least(sitter) { boxes.push(extent(label.arrow)) }
    for box in boxes {
      expect page_of(portrait.svg).contains(box)
      expect not taken.any(other => other.overlaps(box))
    }

    taken.extend(boxes)
  }
}

test "each name and tally reads right, is with its owner, and has room to itself" (family: Family) {
  check_labels(family.portrait())
}

test "labels read right and have room to themselves in awkward households" {
  check_labels(each_awkward_portrait())
}

test "travelers' labels read right and have room, and the absent are named once" (
  family: TravelingFamily,
) {
  portrait = family.portrait()
  check_labels(portrait)
  expect groups(portrait.svg, "name").size == portrait.sitters.size
  expect groups(portrait.svg, "absent")
      .flat_map(list => list.title.trim_prefix("Away: ").split_text(", ").map(name => "{name}"))
    == portrait.absent
}

// A short winner holds the prize about as high as the idlest's label.
type FewChores = Int where 0 <= it <= 6
type FewPeople = List<(FewChores, families.Habit)> where 2 <= it.size <= 5

test "labels and arrows are clear of a short winner's prize" (
  people: FewPeople,
  first_name: u8,
  seed: u64,
) {
  check_labels(
    Family { people: people.map(((chores, habit)) => (chores, habit)), first_name, seed }.portrait()
  )
}

// A longer name has more rows, and so reaches a taller winner's prize. If the winner's chores all
// come early, the idlest may have too little foliage to crouch.
test "the idlest's label clears any winner's prize, with any name and posture" {
  (most, first_name) = (each(1..=10), each(0, 2, 3, 5))
  people: List<(families.Chores, families.Habit)> =
    each([(most, :steady), (0, :steady)], [(most, :early), (most - 1, :steady)])
  check_labels(Family { people, first_name: u8(first_name), seed: u64(most) }.portrait())
}

test "Dad's label and arrow are clear of Mum's plunger" {
  text = """
    when,who,what
    2027-01-04,Dad,
    2027-01-09 12:00,Mum,cooked
    2027-01-10 12:00,Mum,bins
    2027-01-10 17:00,Mum,ironing
    """
  svg = paint_log(text, seed: 2, title: "Our Family")
  [mum, dad] = groups(svg, "name") else panic("there are two labels")
  [prize] = groups(svg, "prize") else panic("there's one prize")
  expect (mum.title, dad.title, prize.title) == ("Mum", "Dad (we think)", "Mum")
  expect groups(svg, "segment").size == 3
  expect not dad.marks().any(mark => mark.box().overlaps(extent(prize.marks())))
}
