// These tests look for the suitcases in the finished SVG.
import ./families { Portrait, TravelingFamily, each_awkward_portrait }
import ./picture { extent, groups, page_of }
import ./sample_logs { paint_log }

test "a suitcase takes 24 hours away, in one trip or several" {
  (back, suitcases) = each(("11:59:59", 0), ("12:00", 1))
  text = """
    when,who,what
    2027-01-04 12:00,Al,home
    2027-01-06 00:00,Al,away
    2027-01-06 {back},Al,back
    2027-01-04,Mum,bins
    2027-01-07,Mum,bins
    """
  expect groups(paint_log(text), "suitcase").size == suitcases
}

fn check_suitcases(portrait: Portrait) {
  var taken = ["face", "segment", "key", "absent"]
    .flat_map(class => groups(portrait.svg, class))
    .map(group => extent(group.marks()))
  taken.append(groups(portrait.svg, "name").flat_map(name => name.marks()).map(mark => mark.box()))

  tail_of = portrait.sitters.map(
    sitter => (portrait.joints(sitter).first() else portrait.head(sitter).center()).x
  )
  for index, sitter in portrait.sitters {
    found = portrait.parts(sitter, "suitcase")
    expect found.size == min(sitter.days_away(), 1)
    for suitcase in found {
      box = extent(suitcase.marks())
      expect box.width() > 60 and box.top < portrait.ground() < box.bottom
      expect page_of(portrait.svg).contains(box) and not taken.any(other => other.overlaps(box))
      expect (box.center().x - tail_of[index]).abs() < 135
      expect tail_of.find_min_by(x => (box.center().x - x).abs()) == index
      taken.push(box)
    }
  }

  (_, later) = portrait.svg.cut_text("<g class=\"suitcase\">")
  expect groups(later else "", "foliage").is_empty()
}

test "a suitcase is at its owner's feet, in front of the leaves, and hides nothing else" (
  family: TravelingFamily,
) {
  check_suitcases(family.portrait())
}

test "a suitcase is at its owner's feet and hides nothing in awkward households" {
  check_suitcases(each_awkward_portrait())
}
