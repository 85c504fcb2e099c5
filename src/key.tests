import unicode
import ./log { Deed }

test "every entry is in one row, in order, and no row is too wide" (jobs: List<Text>) {
  all = entries(Palette.new(jobs.map(job => Deed { at: 0, job })))
  filled = rows(all, 980)
  expect filled.flat_map(row => row) == all
  expect filled.all(row => row.sum(entry => entry.width()) <= 980)
}

test "two school projects have different labels" {
  jobs = ["volcanoes", "romans"].map(topic => "helped with the school project on {topic}")
  labels = entries(Palette.new(jobs.map(job => Deed { at: 0, job }))).map(entry => entry.label)
  expect labels[..2] == jobs
}

test "a long job is cut short" {
  palette = Palette.new([Deed { at: 0, job: "looked everywhere for the television remote" }])
  expect entries(palette).map(entry => entry.label)
    == ["looked everywhere for the...", "doing nothing"]
}

test "a kind is spelled as the log first has it, in small letters" {
  deeds = ["Fußboden", "FUSSBODEN", "Καθαρισμός"].map(job => Deed { at: 0, job })
  expect entries(Palette.new(deeds)).map(entry => entry.label)
    == ["fußboden", "καθαρισμός", "doing nothing"]
}

test "the key changes no small letter, in any alphabet" {
  for code in u32(0x80)..0x2000 {
    letter = Char.of(code) else panic("these are all characters")
    if not unicode.is_lower(letter) { continue }
    deed = Deed { at: 0, job: "{letter}" }
    for given in [deed, Deed { ..deed, kind: deed.job }] {
      expect entries(Palette.new([given]))[0].label == deed.job
    }
  }
}
