// These tests measure the bodies in the finished SVG.
import ./families { BusyFamily, Family, Portrait, TravelingFamily, each_awkward_portrait }
import ./picture { Mark, extent, groups, page_of }
import ./sample_logs { paint_log }

const dishes_wax = "#2a6fdb"

// The other tests measure a segment by its band, so its other marks have to agree with that.
fn check_segment(marks: [Mark]) {
  [band] = marks.filter(mark => mark.tag == "line") else panic("a segment has one band")
  along = band.points[1] - band.points[0]
  expect band.stroke == dishes_wax

  shape = marks.last_where(mark => mark.fill != "") else {
    expect marks.size == 1 and along.length() < 12 and band.thickness > 25
    return
  }

  expect shape.fill == dishes_wax
  expect marks.all(mark => ["", ink, dishes_wax].has(mark.stroke))
  for mark in marks {
    // Here y runs along the band from its lower end, and x across it.
    box = picture.box_around(mark.points.map(at => {
      offset = at - band.points[0]
      crayon.point(along.cross(offset), along.dot(offset)) / along.length()
    }))

    exact = picture.Box { left: -17, top: 0, right: 17, bottom: along.length() }
    expect exact.grown(3).contains(box)
    if mark.fill != "" or mark.stroke == ink { expect box.grown(1).contains(exact) }
  }
}

fn check_bodies(portrait: Portrait) {
  (page, ground) = (page_of(portrait.svg), portrait.ground())
  var taken = List<picture.Box>(), lengths = List<F64>()
  for sitter in portrait.sitters {
    segments = portrait.parts(sitter, "segment").map(segment => segment.marks())
    expect segments.size == sitter.chores()
    for marks in segments { check_segment(marks) }
    if segments.is_empty() { continue }

    body = extent(segments.flat_map(marks => marks))
    expect page.contains(body) and not taken.any(other => other.overlaps(body))
    taken.push(body)

    joints = portrait.joints(sitter)
    expect ground - 70 < joints[0].y < ground - 16
    for i in 1..joints.size { lengths.push((joints[i] - joints[i - 1]).length()) }
  }

  expect lengths.all(length => length.is_near(lengths[0], 1e-4))
}

test "each segment is colored in from joint to joint, and bodies stand apart" (family: Family) {
  check_bodies(family.portrait())
}

test "segments are colored in and bodies stand apart in awkward households" {
  check_bodies(each_awkward_portrait())
}

// From 0 for black to 255 for white.
fn brightness(wax: Str) -> F64 {
  rgb = [1, 3, 5].map(at => F64(wax[at..at + 2].parse_digits(16) else panic("a wax is in hex")))
  0.3 * rgb[0] + 0.59 * rgb[1] + 0.11 * rgb[2]
}

// Returns how much a segment's outline, which is its last mark, stands out from its color.
fn contrast(segment: picture.Group) -> F64 {
  marks = segment.marks()
  (brightness(marks[marks.size - 1].stroke) - brightness(marks[1].fill)).abs()
}

test "the joints in a run of bins stand out as well as those of dishes, cooking or pets" {
  jobs = ["bins", "bins", "bins", "dishes", "cooking", "pets"]
  text = "when,who,what\n" + jobs.map(job => "2027-01-04,Al,{job}\n").join("")
  contrasts = groups(paint_log(text), "segment").map(contrast)
  expect contrasts.size == 6
  expect contrasts[..3].all(bins => contrasts[3..].all(other => bins >= other))
}

// A viewer blends away a mark that's thinner than a pixel, so a joint only shows if it's well
// inside a longer one.
fn is_solid_at(band: Mark, at: Point) -> Bool {
  along = band.points[1] - band.points[0]
  (length, offset) = (along.length(), at - band.points[0])
  (up, across) = (along.dot(offset) / length, along.cross(offset) / length)
  1 < up < length - 1 and across.abs() < band.thickness / 2 - 1
}

fn check_solid(portrait: Portrait) {
  bands =
    picture.marks_in(portrait.svg).filter(mark => mark.tag == "line" and mark.stroke == dishes_wax)
  for sitter in portrait.sitters {
    joints = portrait.joints(sitter)
    for i in 0..joints.size by 7 {
      is_at_an_end = [0, joints.size - 1].any(end => (joints[end] - joints[i]).length() < 4)
      expect is_at_an_end or bands.any(band => is_solid_at(band, joints[i]))
    }
  }
}

test "a body is solid wax, however thin its segments are" (family: BusyFamily) {
  check_solid(family.portrait())
}

test "a crouching body is solid wax at the corners where it folds" {
  check_solid(families.steady_portrait([314, 163], 0))
}

fn check_ranking(portrait: Portrait) {
  heights = portrait.sitters.map(sitter => (sitter.chores(), portrait.head(sitter)))
  for (chores, head) in heights {
    for (fewer, lower) in heights {
      if chores > fewer {
        expect head.top < lower.top and head.center().y < lower.center().y
      }
    }
  }
}

test "whoever did more holds their head higher" (family: Family) {
  check_ranking(family.portrait())
}

test "more chores hold a head higher in awkward households" {
  check_ranking(each_awkward_portrait())
}

test "with trips and excuses, more chores hold a head higher and bodies stand apart" (
  family: TravelingFamily,
) {
  portrait = family.portrait()
  check_ranking(portrait)
  check_bodies(portrait)
}

// Returns the y of the highest antenna's tip.
fn tip_of(portrait: Portrait, sitter: families.Sitter) -> F64 {
  head = portrait.head(sitter)
  dots = picture.marks_in(portrait.svg)
    .filter(mark => mark.stroke == "#e5312b" and mark.points.size == 2)
  tips = dots.filter(dot => (dot.points[0].x - head.center().x).abs() < 90 and dot.thickness > 12)
  expect tips.size == 2
  min(tips[0].box().top, tips[1].box().top)
}

test "straining antennae don't overturn a close race" {
  portrait = families.steady_portrait([400, 399, 0], 11)
  expect tip_of(portrait, portrait.sitters[0]) < tip_of(portrait, portrait.sitters[1])
}

test "a shrub's head isn't above that of someone who did one chore" {
  check_ranking(families.steady_portrait([700, 1, 0], 0))
}

test "one more chore raises both the head and the antennae, at any size" (
  most: families.ManyChores,
  few: families.Chores,
  seed: u64,
) {
  portrait = families.steady_portrait([most, most - 1, few + 1, few], seed)
  check_ranking(portrait)
  tips = portrait.sitters.map(sitter => tip_of(portrait, sitter))
  for i in 1..tips.size { expect tips[i - 1] < tips[i] }
}
