const square = [point(0, 0), point(100, 0), point(100, 100), point(0, 100)]

fn scribbled(seed: u64) -> Text {
  var sheet = Sheet.new(seed)
  sheet.scribble(square, ink, 5)
  sheet.marks.text()
}

expect curve_through([point(0, 0), point(6, 12)]) == "M0 0C1 2 5 10 6 12"
expect span_at(square, point(0, 1), 25) == (point(100, 25), point(0, 25))
expect span_at(square, point(0, 1), 101) is none
expect scribbled(1) == scribbled(1) and scribbled(1) != scribbled(2)

test "a scribble covers its shape, and strays less than the crayon's width" (seed: u64) {
  path = scribbled(seed).split('"').get(1) else panic("a path starts with its data")
  numbers = path.trim_prefix("M").words().filter_map(word => word.to_float())

  // It goes from corner to corner, which is at least 135 across its strokes, in steps of up to
  // 7.75.
  [x, y] = numbers.last_items(2) else panic("a scribble has an end")
  expect (point(x, y) - point(numbers[0], numbers[1])).length() > 120
  expect numbers.size / 2 >= 18
  expect numbers.all(value => -5 < value < 105)
}

test "groups keep their place among other marks, and titles are escaped" {
  var sheet = Sheet.new(0)
  sheet.add("<a/>")
  sheet.group("face", "Tom & <Jerry>", (edit inner) => inner.add("<b/>"))
  expect sheet.finish("", 10, 10)
    .contains("<a/><g class=\"face\"><title>Tom &amp; &lt;Jerry&gt;</title>\n<b/></g>")
}
