// Sums up a finished poster in words, for a test to compare with an example that's written out.
import ./crayon
import ./handwriting { read_lines }
import ./picture { groups, titles }

pub fn days_on(svg: Str) -> Text {
  scenery = picture.scenery_marks(svg)
  read_lines(scenery.filter(mark => mark.stroke == crayon.ink), 20)[0].text
}

// Describes each insect by its name, what's written under that, and the hours of its lapses.
pub fn insects(svg: Str) -> List<Text> {
  groups(svg, "name").sorted_by(label => label.title[..]).map(label => {
    name = label.title.trim_suffix(" (we think)")
    small_print = read_lines(label.marks().filter(mark => mark.stroke == "#5d524c"), 20)
    joints = titles(svg, "segment").count(title => title.starts_with(name)) + 1
    hours = titles(svg, "foliage")
      .filter_map(title => title.strip_prefix("{name}: nothing for ")?.trim_suffix(" h 0 min"))
    "{label.title}: {small_print.map(line => line.text).join(", ")} ({hours[..joints].join(", ")})"
  })
}

// Returns the labels in alphabetical order, and then who has a prize.
pub fn verdict(svg: Str) -> (List<Text>, List<Text>) {
  (titles(svg, "name").sorted(), titles(svg, "prize"))
}
