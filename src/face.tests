// These tests look for the faces in the finished SVG.
import ./families { Family, Portrait, TravelingFamily, each_awkward_portrait }
import ./picture { Mark, extent, page_of }

// An eye is a white with a pupil in it, and no later mark is filled in over the pupil.
fn open_eyes(marks: [Mark]) -> List<picture.Box> {
  var eyes = List<picture.Box>()
  for index, white in marks {
    if white.fill != "#ffffff" { continue }
    later = marks[index + 1..]
    pupil = later.first_where(mark => mark.stroke == ink and white.box().contains(mark.box()))
      else continue
    if not later.any(mark => mark.fill != "" and mark.box().has(pupil.box().center())) {
      eyes.push(white.box())
    }
  }

  eyes
}

fn check_faces(portrait: Portrait) {
  faces = portrait.sitters.map(sitter => portrait.marks(sitter, "face"))
  for index, sitter in portrait.sitters {
    head = portrait.head(sitter)
    expect page_of(portrait.svg).contains(extent(faces[index]))
    expect head.width() >= 80 and head.height() >= 76
    if portrait.joints(sitter).last() is some(neck) {
      expect (point(head.center().x, head.bottom) - neck).length() < 5
    }

    eyes = open_eyes(faces[index])
    expect eyes.size == 2
    expect eyes.all(eye => eye.width() >= 24 and head.grown(2).contains(eye))
    expect not eyes[0].overlaps(eyes[1])
    for eye in eyes {
      has_lid = faces[index].any(mark => mark.fill == skin and eye.grown(2).contains(mark.box()))
      expect has_lid == portrait.did_least(sitter)
    }

    for other, marks in faces {
      if other != index { expect not extent(marks).overlaps(head) }
    }
  }
}

test "each face is on the poster and on its neck, with two eyes and room to itself" (
  family: Family,
) {
  check_faces(family.portrait())
}

test "each face is whole, on its neck and clear of the others in awkward households" {
  check_faces(each_awkward_portrait())
}

fn check_antennae(portrait: Portrait) {
  marks = picture.marks_in(portrait.svg)
  for sitter in portrait.sitters {
    head = portrait.head(sitter)
    stalks =
      marks.filter(mark => mark.stroke == ink and mark.thickness == 4 and head.has(mark.points[0]))
    expect stalks.size == 2
    for stalk in stalks {
      expect page_of(portrait.svg).contains(stalk.box())
      expect (stalk.points[3].y < head.top - 100) == not portrait.did_least(sitter)
    }
  }
}

test "each head has two antennae, which only the idlest lets droop" (family: Family) {
  check_antennae(family.portrait())
}

test "the excused have a worker's face and antennae" (family: TravelingFamily) {
  portrait = family.portrait()
  check_faces(portrait)
  check_antennae(portrait)
}
