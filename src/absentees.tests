// These tests read the list from the strokes in the finished SVG.
import ./handwriting { Line, read_lines }
import ./picture { extent, groups, page_of, titles }
import ./sample_logs { paint_log }

// Mum is at home, and everyone else has moved out, the last of them first.
fn poster_without(names: [Text]) -> Text {
  var text = "when,who,what\n"
  for name in names { text.add(",{name},\n") }
  text.add("2027-01-04,Mum,bins\n")
  for name in reverse names { text.add("2027-01-01,{name},away\n") }
  paint_log(text)
}

fn list_on(svg: Str) -> List<Line> {
  groups(svg, "absent").flat_map(list => read_lines(list.marks(), text_size))
}

test "the absent are named in the log's order, and have no insect" {
  svg = poster_without(["Gran", "Chen"])
  expect list_on(svg).map(line => line.text) == ["Away: Gran, Chen"]
  expect titles(svg, "face") == ["Mum"]
  expect titles(svg, "name") == ["Mum"]
}

expect not poster_without([]).contains("Away")

test "a long list breaks between names" {
  names = List.filled_by(12, n => "Great Aunt {n}")
  written = list_on(poster_without(names)).map(line => line.text)
  expect written.size > 1 and written[..written.size - 1].all(line => line.ends_with(","))
  expect written.join(" ") == "Away: {names.join(", ")}"
}

test "a name that just fills a line leaves its comma for the next" {
  long = "Élodie{"W".repeat(15)}美咲{"W".repeat(15)}Élodie1"
  expect list_on(poster_without([long, "Élodie2"])).map(line => line.text)
    == ["Away:", long, ", Élodie2"]

  other = "美咲Élodie{"W".repeat(15)}Élodie{"W".repeat(15)}1"
  expect list_on(poster_without([other, "美咲2"])).map(line => line.text)
    == ["Away:", other, ",", "美咲2"]
}

table Syllable | written: Str {
  plain        | "Gran"
  spaced       | "Aunt Peggy "
  accented     | "Élodie"
  wide         | "WWWWWWWWWWWWWWW"
  kanji        | "美咲"
  arabic       | "مريم"
}

type Name = List<Syllable> where 1 <= it.size <= 5
type Names = List<Name> where 1 <= it.size <= 6

test "any names are there in full, between the labels and the key" (syllables: Names) {
  names =
    List.filled_by(syllables.size, n => syllables[n].map(part => part.written).join("") + "{n + 1}")
  svg = poster_without(names)
  written = list_on(svg)
  expect written.map(line => line.text).join("").replace(" ", "")
    == "Away:{names.join(",")}".replace(" ", "")

  above = extent(groups(svg, "name").flat_map(name => name.marks()))
  below = extent(groups(svg, "key").flat_map(entry => entry.marks()))
  for index, line in written {
    expect page_of(svg).contains(line.box)
    expect above.bottom < line.box.top and line.box.bottom < below.top
    expect not written[..index].any(earlier => earlier.box.overlaps(line.box))
  }
}
