// These tests read the finished SVG, and compare it with the log's own lines.
import time
import unicode
import ./crayon { Point, ink }
import ./handwriting { read_lines }
import ./picture { Mark, between, groups, page_of, titles }
import ./sample_logs { date_from_2026, paint_log }

table Who | spelled: Str {
  mum     | "Mum"
  dad     | "Dad"
  zoe     | "Zoë"
  misaki  | "美咲"
}

table Job | wax: Str {
  dishes  | "#2a6fdb"
  cooking | "#e5312b"
  laundry | "#8a3fc4"
}

type Day = Int where 1 <= it <= 28
data Row { day: Day, who: Who, job: Job }

fn date(day: Day) -> Text { "2027-02-{day.zero_pad(2)}" }

// Everyone is in the log, which always covers the whole of February.
fn poster_of(rows: [Row], seed: u64 = 1) -> Text {
  var text = "when,who,what\n"
  for who in Who.all {
    text.add("{date(1)},{who.spelled},\n{date(28)},{who.spelled},\n")
  }

  for row in rows {
    text.add("{date(row.day)},{row.who.spelled},{row.job.name}\n")
  }

  paint_log(text, seed)
}

fn length_of(band: Mark) -> F64 { (band.points[1] - band.points[0]).length() }

fn check_segments(rows: [Row], seed: u64) {
  all = groups(poster_of(rows, seed), "segment")
  expect all.size == rows.size
  lengths = all.map(segment => length_of(segment.band()))
  for length in lengths { expect length.is_near(lengths[0], 1e-4) }

  for who in Who.all {
    drawn = all.filter(segment => segment.title.starts_with(who.spelled))
    done = rows.filter(row => row.who == who).sorted_by(row => row.day)
    expect drawn.map(segment => segment.title)
      == done.map(row => "{who.spelled}, {date(row.day)}: {row.job.name}")
    bands = drawn.map(segment => segment.band())
    for i, band in bands {
      expect band.stroke == done[i].job.wax
      expect band.points[1].y < band.points[0].y
      if i > 0 { expect band.points[0] == bands[i - 1].points[1] }
    }
  }
}

test "segments match the log from tail to head, and are equally long" (rows: List<Row>, seed: u64) {
  check_segments(rows, seed)
}

test "the thin bands of a long log match it from tail to head, and are equally long" {
  rows =
    List.filled_by(400, i => Row { day: 1 + i % 28, who: Who.all[i % 7 % 4], job: Job.all[i % 3] })
  check_segments(rows, 1)
}

test "a longer lapse is drawn with more foliage, whoever it belongs to" (rows: List<Row>) {
  svg = poster_of(rows)
  var joints = List<(Int, F64)>()
  for who in Who.all {
    noons = rows.filter(row => row.who == who).map(row => row.day * 24 - 12).sorted()
    hours: List<Int> = [0] + noons + [28 * 24]
    for i, clump in picture.clumps(svg, who.spelled, noons.size + 1) {
      joints.push((hours[i + 1] - hours[i], picture.area(clump.pieces)))
    }
  }

  for (lapse, area) in joints {
    expect (area > 0) == (lapse > 0)
    for (other_lapse, other_area) in joints {
      if lapse > other_lapse { expect area > other_area }
    }
  }
}

test "everyone has a face and a name, and nothing is painted after them" (rows: List<Row>) {
  svg = poster_of(rows)
  everyone = Who.all.map(who => "{who.spelled}").sorted()
  expect titles(svg, "face").sorted() == everyone
  expect groups(svg, "name").map(name => "{name.title.trim_suffix(" (we think)")}").sorted()
    == everyone

  rest = between(svg, "<g class=\"face\">", "</svg>")
  for part in rest.split_text("</g>\n").list()[1..] {
    expect part == ""
      or part.starts_with("<g class=\"face\">")
      or part.starts_with("<g class=\"name\">")
  }
}

fn tally(rows: [Row], who: Who) -> Int { rows.count(row => row.who == who) }

fn is_winner(rows: [Row], who: Who) -> Bool {
  rows.size > 0 and Who.all.all(other => tally(rows, other) <= tally(rows, who))
}

test "everyone who did the most gets a prize, and nobody else" (rows: List<Row>) {
  expect titles(poster_of(rows), "prize").sorted()
    == Who.all.filter(who => is_winner(rows, who)).map(who => "{who.spelled}").sorted()
}

test "only those who did the least are labeled (we think)" (rows: List<Row>) {
  labels = titles(poster_of(rows), "name")
  for who in Who.all {
    did_least = Who.all.all(other => tally(rows, other) >= tally(rows, who))
    expect labels.has("{who.spelled} (we think)") == (did_least and not is_winner(rows, who))
  }
}

test "the key has each kind of job in the log, in its segments' color" (rows: List<Row>) {
  entries = groups(poster_of(rows), "key")
  for job in Job.all {
    expect entries.count(entry => entry.title == job.name and entry.source.contains(job.wax))
      == min(rows.count(row => row.job == job), 1)
  }
}

test "each entry in the key is on the poster, and its words are beside its color" (
  rows: List<Row>,
) {
  svg = poster_of(rows)
  for entry in groups(svg, "key") {
    expect page_of(svg).contains(picture.extent(entry.marks()))

    (symbol, strokes) = entry.symbol_and_words()
    words = read_lines(strokes, 20)
    expect words.map(line => line.text) == [entry.title]
    if not symbol.is_empty() {
      expect 0 < words[0].box.left - picture.extent(symbol).right < 20
    }
  }
}

test "the heading gives the title and the log's days" {
  svg = poster_of([])
  sky = picture.scenery_marks(svg).filter(mark => mark.box().bottom < 240)
  headings =
    read_lines(sky.filter(mark => mark.stroke != ink), 74).filter(line => line.text == "Us")
  dates = read_lines(sky.filter(mark => mark.stroke == ink), 20)
  expect headings.size == 1
  expect dates.map(line => line.text) == ["1 February 2027 to 28 February 2027"]
  expect (headings + dates).all(line => page_of(svg).contains(line.box))
}

test "a kind that the log gives has one color, which the key names and no other kind has" {
  kinds = each(1, 14, 15, 20)
  var text = "when,who,what,kind\n"
  for kind in 0..kinds {
    text.add("2027-02-01,Al,dishes {kind},Kind {kind}\n".repeat(kinds - kind))
  }

  svg = paint_log(text)
  colors = Map.of(
    groups(svg, "key").filter(entry => entry.title != "doing nothing"),
    entry => (entry.title, entry.band().stroke),
  )
  expect Set.of(colors.values()).size == min(kinds, 15)
  for segment in groups(svg, "segment") {
    kind = segment.title.cut_last(' ').1?.to_int() else panic("the job ends with its kind's number")
    expect colors.get(if kind < 14 { "kind {kind}" } else { "odd jobs" }) == segment.band().stroke
  }
}

// Returns the joints and the color of every segment, which show whose each is and what kind.
fn stripes(text: Str) -> List<(Point, Text)> {
  groups(paint_log(text), "segment")
    .map(segment => segment.band())
    .map(band => (band.points[1], band.stroke))
}

test "an invisible character changes no insect, wherever it is in the log" (
  position: u8,
  choice: u16,
) {
  text = """
    when,who,what,kind
    2027-02-01 09:30,Mary Jo,washing up,
    2027-02-02,Mary Jo,homework,
    2027-02-03,Al,homework,
    2027-02-04,Al,cooked the books,admin
    2027-02-05,Al,filing,admin
    """
  invisible = List
    .filled_by(0x2100, code => Char.of(u32(code)) else panic("these are all characters"))
    .filter(unicode.is_default_ignorable)
  at = Int(position) % (text.size + 1)
  expect stripes("{text[..at]}{invisible[Int(choice) % invisible.size]}{text[at..]}")
    == stripes(text)
}

// U+115F needs a font, where it takes enough room to make the name wider than "(we think)".
test "an invisible character in the name of a shrub beside the prize moves no insect" {
  chores = ",a\n2027-02-02,Mary Jo,a\n2027-02-03,Al,a\n2027-02-04,Al,a\n2027-02-05,Al,a\n"
  start = "when,who,what\n2027-02-01 09:30,"
  expect stripes("{start}\u{115f}Mary Jo{chores}") == stripes("{start}Mary Jo{chores}")
}

test "Dad isn't folded into a box when Gran has all of the foliage" {
  var text = "when,who,what\n"
  for week in 0..52 { text.add("{date_from_2026(7 * week)},Dad,bins\n") }

  for day in 1..=30 {
    for clock in ["09:00", "18:00"] { text.add("2026-01-{day.zero_pad(2)} {clock},Gran,cooked\n") }
  }

  svg = paint_log(text)
  dad = groups(svg, "segment").filter(segment => segment.title.starts_with("Dad"))
  expect dad.size == 52 and dad[0].title == "Dad, 2026-01-01: bins"
  expect dad[0].band().points[0].y - dad[51].band().points[1].y > 51 * length_of(dad[0].band())
  expect titles(svg, "name") == ["Gran", "Dad (we think)"]
}

test "a poster can have no lapse at all" {
  var text = "when,who,what\n"
  for name in ["Al", "Al", "Bo"] {
    text.add(["home", "bins", "away"].map(job => "2027-01-04,{name},{job}\n").join(""))
  }

  svg = paint_log(text)
  expect groups(svg, "foliage").all(clump => clump.source.is_blank())
  expect titles(svg, "name") == ["Al", "Bo"]
}

// Returns the title of each segment on the poster for these days.
fn segments_on(text: Str, choice: days.Choice) -> List<Text> {
  svg = paint_log(text, choice: choice) catch :everyone_away { return [] }
  titles(svg, "segment")
}

fn february(day: Int) -> time.Date { time.Date { year: 2027, month: 2, day } }

table Clock | written: Str {
  first     | "00:00"
  noon      | "12:00"
  last      | "23:59:59"
}

type Word = bins | away | back
type Cut = Int where 1 <= it <= 27

test "however the days are split among posters, each chore is on just one" (
  lines: List<(Day, Clock, Who, Word)>,
  cut: Cut,
) {
  var text = "when,who,what\n{date(1)},Mum,\n{date(28)},Mum,\n", chores = List<Text>()
  for (day, clock, who, word) in lines {
    text.add("{date(day)} {clock.written},{who.spelled},{word.name}\n")
    if word is :bins { chores.push("{who.spelled}, {date(day)}: bins") }
  }

  halves: List<days.Choice> = [:between(none, february(cut)), :between(february(cut + 1), none)]
  weeks = [1, 10, 21, 22].map(day => days.Choice.week(:holding(february(day))))
  for split in [halves, weeks] {
    expect split.flat_map(choice => segments_on(text, choice)).sorted() == chores.sorted()
  }
}
