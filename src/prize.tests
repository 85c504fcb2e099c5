// These tests look for gold in the finished SVG.
import ./families { Family, Portrait, TravelingFamily, each_awkward_portrait }
import ./picture { extent, page_of }

fn check_prizes(portrait: Portrait) {
  page = page_of(portrait.svg)
  for sitter in portrait.sitters {
    crown = portrait.marks(sitter, "face").filter(mark => mark.fill == gold)
    plunger = portrait.marks(sitter, "prize")
    if not portrait.did_most(sitter) {
      expect crown.is_empty() and plunger.is_empty()
      continue
    }

    head = portrait.head(sitter)
    expect head.grown(10).has(point(extent(crown).center().x, extent(crown).bottom))
    expect extent(crown).top < head.top - 40

    // The plunger's handle is in a hand of the winner's own.
    handle = plunger.first_where(mark => mark.fill == gold) else panic("the plunger is golden")
    limbs = portrait.marks(sitter, "limbs")
    expect limbs.any(limb => handle.box().has(limb.points[limb.points.size - 1]))
    expect page.contains(extent(plunger)) and extent(plunger).height() > 150
  }
}

test "those who did the most wear a crown and hold the plunger, and nobody else" (family: Family) {
  check_prizes(family.portrait())
}

test "only those who did the most have the crown and plunger in awkward households" {
  check_prizes(each_awkward_portrait())
}

test "time away makes no difference to the prize" (family: TravelingFamily) {
  check_prizes(family.portrait())
}
