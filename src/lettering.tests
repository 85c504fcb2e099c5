import ./handwriting
import ./picture

fn written(text: Str, size: F64 = 28, seed: u64 = 0) -> Text {
  var sheet = Sheet.new(seed)
  write(edit sheet, text, point(100, 100), size, crayon.ink)
  sheet.finish("", 200, 200)
}

test "every letter stays between the lines" {
  letters = spell("{Char(u8(each(32..127)))}") else return
  for stroke in letters[0].strokes {
    expect stroke.points.all(at => 0 <= at.x <= letters[0].width and -1 <= at.y <= 19)
  }
}

expect spell("The quick brown fox jumps over the lazy dog 0123456789") is not none
expect spell("THE QUICK BROWN FOX JUMPS OVER THE LAZY DOG (we think)") is not none
expect width_of("Dad", 14).is_near(10 + 8 + 7 + 3 * letter_gap, 1e-9)

test "accents are drawn by hand, and take no more room" {
  expect not written("Zoë Íñigo").contains("<text")
  expect width_of("Zoë", 28) == width_of("Zoe", 28)
}

test "other scripts are left to a font" {
  name = each("美咲", "Søren", "Аня", "\u{301}")
  expect written(name).contains(">{name}</text>")
}

test "any text can be written" (text: Text) { expect written(text).ends_with("</svg>\n") }

const samples: List<Text> = [
  "The quick brown fox jumps over the lazy dog",
  "THE QUICK BROWN FOX JUMPS OVER THE LAZY DOG",
  "0123456789 + 1,000 (we think)",
  "Mr. O'Neil-Day & Co: \"him/her\"? Yes!",
  "Zoë Íñigo Noël Müller Šárka Benoît Hélène",
  "美咲",
]

test "writing can be read back, and is centered in the room that was promised" (seed: u64) {
  for text in samples {
    for size in [20.0, 34.0, 74.0] {
      lines = handwriting.read_lines(picture.marks_in(written(text, size, seed)), size)
      expect lines.map(line => line.text) == [text]

      half = width_of(text, size) / 2
      expect (lines[0].box.left - (100 - half)).abs() < size / 4
      expect (lines[0].box.right - (100 + half)).abs() < size / 4
      expect 100 - 1.7 * size < lines[0].box.top < 100 - size
      expect 100 < lines[0].box.bottom < 100 + 0.6 * size
    }
  }
}

expect wrap("aa  aa ", 20, width_of("aa", 20)) == ["aa", "aa"]
