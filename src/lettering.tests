fn written(text: Str) -> Text {
  var sheet = Sheet.new(0)
  write(edit sheet, text, point(100, 100), 28, crayon.ink)
  sheet.finish("", 200, 200)
}

test "every letter stays between the lines" {
  letters = spell("{Char(u8(each(32..127)))}") else return
  for stroke in letters[0].strokes {
    expect stroke.points.all(at => 0 <= at.x <= letters[0].width and -1 <= at.y <= 19)
  }
}

expect spell("The quick brown fox jumps over the lazy dog 0123456789") is not none
expect spell("THE QUICK BROWN FOX JUMPS OVER THE LAZY DOG (we think)") is not none
expect width_of("Dad", 14).is_near(10 + 8 + 7 + 3 * letter_gap, 1e-9)

test "accents are drawn by hand, and take no more room" {
  expect not written("Zoë Íñigo").contains("<text")
  expect width_of("Zoë", 28) == width_of("Zoe", 28)
}

test "other scripts are left to a font" {
  name = each("美咲", "Søren", "Аня", "\u{301}")
  expect written(name).contains(">{name}</text>")
}

test "any text can be written" (text: Text) { expect written(text).ends_with("</svg>\n") }
