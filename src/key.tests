import unicode
import ./handwriting { read_lines }
import ./log { Deed }
import ./picture { extent, groups, page_of }
import ./sample_logs { paint_log }

fn labels_of(deeds: [Deed]) -> List<Text> {
  entries(Palette.new(deeds), 980).map(entry => entry.label)
}

test "every entry is in one row, in order, and no row is too wide" (jobs: List<Text>) {
  all = entries(Palette.new(jobs.map(job => Deed { at: 0, job })), 980)
  filled = rows(all, 980)
  expect filled.flat_map(row => row) == all
  expect filled.all(row => row.sum(entry => entry.width()) <= 980)
}

test "two school projects have different labels" {
  jobs = ["volcanoes", "romans"].map(topic => "helped with the school project on {topic}")
  expect labels_of(jobs.map(job => Deed { at: 0, job }))[..2] == jobs
}

test "a job of more than 80 characters is cut short" {
  letter = each("a", "掃", "e\u{301}")
  expect labels_of([Deed { at: 0, job: letter.repeat(80) }])[0] == letter.repeat(80)
  expect labels_of([Deed { at: 0, job: letter.repeat(each(81, 500)) }])
    == ["{letter.repeat(80)}...", "doing nothing"]
}

test "a kind is spelled as the log first has it, in small letters" {
  deeds = ["Fußboden", "FUSSBODEN", "Καθαρισμός"].map(job => Deed { at: 0, job })
  expect labels_of(deeds) == ["fußboden", "καθαρισμός", "doing nothing"]
}

test "the key changes no small letter, in any alphabet" {
  for code in u32(0x80)..0x2000 {
    letter = Char.of(code) else panic("these are all characters")
    if not unicode.is_lower(letter) { continue }
    deed = Deed { at: 0, job: "{letter}" }
    for given in [deed, Deed { ..deed, kind: deed.job }] {
      expect labels_of([given])[0] == deed.job
    }
  }
}

// Reads the key from the strokes in the finished SVG. A line may end at a space or inside a word,
// so the lines have to spell out the kind with or without one between them.
fn check_key(kinds: [Text]) {
  text = "when,who,what,kind\n" + kinds.map(kind => "2027-01-04,Al,,{kind}\n").join("")
  svg = paint_log(text)
  commonest_first = Set.of(kinds).keys().sorted_by(kind => -kinds.count(other => other == kind))
  expected: List<Text> = commonest_first + ["doing nothing"]
  expect groups(svg, "key").size == expected.size

  var taken = groups(svg, "name").map(name => extent(name.marks()))
  for index, entry in groups(svg, "key") {
    (_, words) = entry.symbol_and_words()
    var unread = expected[index][..], bottom = 0.0
    for line in read_lines(words, 20) {
      expect unread.starts_with(line.text) and line.box.top > bottom
      (unread, bottom) = (unread[line.text.size..].trim_start(), line.box.bottom)
    }

    expect unread == ""
    box = extent(entry.marks())
    expect page_of(svg).contains(box) and not taken.any(other => other.overlaps(box))
    taken.push(box)
  }
}

table Piece | written: Str {
  word      | "volcanoes "
  phrase    | "helped with the "
  accented  | "zoë "
  wide      | "wwwwwwwwww"
  kanji     | "掃除"
  cyrillic  | "уборка "
}

type Pieces = List<Piece> where 1 <= it.size <= 6
type Spare = Int where 0 <= it < 80
type Kinds = List<(Pieces, Spare)> where 1 <= it.size <= 3

test "a kind of up to 80 characters is on the poster in full, with room to itself" (kinds: Kinds) {
  check_key(kinds.map(((pieces, spare)) => {
    endless = pieces.map(piece => piece.written).join("").repeat(40)
    "{unicode.first_graphemes(endless, 80 - spare).trim()}"
  }))
}

test "the key has the widest kinds in full, and those that differ only at the end" {
  check_key(["w", "掃", "é"].flat_map(letter => [letter.repeat(80), letter.repeat(79) + "a"]))
}

test "the key has all of a single character that's wider than the poster" {
  check_key(["क्".repeat(100)])
}
