// These tests run the real main on a simulated machine.
import server/scenarios { CommandResult, read_file, run_command, write_file }
import ./crayon
import ./handwriting { read_lines }
import ./picture { groups, titles }
import ./sample_logs { LineBreak, both_ways }

const chores = "when,who,what\n2027-01-04,Mum,bins\n,Dad,\n"
const a_log = "--out is a chore log, which would be lost"
const not_a_picture = "--out isn't an earlier picture, and would be lost"

fn with_tool(scene: fn()) {
  scenarios.run(main, autostart: false, files: [("log.csv", chores)], scene)
}

fn refusal(message: Str) -> CommandResult {
  CommandResult { exit_code: 1, stderr: "stick-portrait: {message}\n" }
}

test "the same poster is printed or saved, from a file or standard input" with scenarios {
  with_tool(() => {
    printed = run_command("log.csv")
    expect printed.exit_code == 0 and printed.stdout.starts_with("<svg ")
    expect run_command("-", input: chores) == printed
    expect run_command("log.csv -o poster.svg") == CommandResult {}
    expect read_file("poster.svg") == printed.stdout
  })
}

test "the title and the seed can be chosen" with scenarios {
  with_tool(() => {
    expect run_command("log.csv --title Us").stdout.contains("<title>Us</title>")
    expect run_command("log.csv --seed 2").stdout != run_command("log.csv").stdout
  })
}

test "the log is never overwritten" with scenarios {
  with_tool(() => {
    expect run_command("log.csv -o ./log.csv") == refusal("--out is the log itself")
    expect read_file("log.csv") == chores
  })
}

test "no chore log is overwritten, wherever the poster's own log comes from" with scenarios {
  other = each(
    chores,
    "\u{feff}\"Who\";Notes;What;When\r\n",
    "<svg>,when,who,what\n",
    "\nwhen, who, what\nsoon, Dad\n",
    "when, who, what\rsoon, Dad\r",
    chores + "2027-01-05,Zoë,bins\n".repeat(5000),
  )

  source = each("log.csv", "-")
  with_tool(() => {
    write_file("other.csv", other)
    expect run_command("{source} -o other.csv", input: chores) == refusal(a_log)
    expect read_file("other.csv") == other
  })
}

test "a log at --out is reported before a flawed line, and any other file after it" with scenarios {
  flawed = "when,who,what\n2027-01-04,Mum,cooked\n2027-01-05,,bins\n"
  (earlier, reason) = each(
    ("when,who,what\n2027-01-04,Mum,cooked\n", a_log),
    ("Buy crayons.\n", "line 3: it doesn't say who"),
  )

  with_tool(() => {
    write_file("log.csv", flawed)
    write_file("earlier", earlier)
    expect run_command("log.csv -o earlier") == refusal(reason)
    expect read_file("earlier") == earlier and read_file("log.csv") == flawed
  })
}

test "a log with a title above its header isn't overwritten" with scenarios {
  with_tool(() => {
    write_file("log.csv", "Our chores\n{chores}")
    expect run_command("- -o log.csv", input: chores) == refusal(not_a_picture)
    expect read_file("log.csv") == "Our chores\n{chores}"
  })
}

// Returns the outcome of saving over a file, and what the file then holds.
fn save_over(earlier: [u8]) -> (CommandResult, List<u8>?) {
  write_file("earlier", earlier)
  outcome = run_command("- -o earlier", input: chores)
  (outcome, scenarios.read_file_bytes("earlier"))
}

type PartOfTag = Int where 0 <= it <= 3

test "a file that isn't a picture keeps every byte" (part: PartOfTag, rest: List<u8>)
    with scenarios {
  earlier = concat(["<svg"[..part], rest])
  if earlier.is_empty() or earlier.starts_with("<svg") { return }
  reason = if parser.has_header(earlier.utf8_lossy()) { a_log } else { not_a_picture }
  with_tool(() => {
    expect save_over(earlier) == (refusal(reason), some(earlier))
  })
}

test "so does one that's nearly a picture, or in UTF-16" with scenarios {
  earlier = concat([each("<sv", "\n", " <svg>", "<SVG>", "<?xml?><svg>", "w\0h\0e\0n\0")])
  with_tool(() => {
    expect save_over(earlier) == (refusal(not_a_picture), some(earlier))
  })
}

test "an empty file or an earlier picture is replaced" with scenarios {
  earlier = each(
    "",
    "<svg",
    "<svg viewBox=\"0 0 10 10\">\n</svg>\n",
    "<svg>\n<title>when,who,what</title>\n",
  )
  with_tool(() => {
    write_file("poster.svg", earlier)
    expect run_command("- -o poster.svg", input: chores) == CommandResult {}
    expect read_file("poster.svg") == run_command("log.csv").stdout
  })
}

test "a bad log is explained, and last week's poster is kept" with scenarios {
  with_tool(() => {
    write_file("poster.svg", "<svg>last week</svg>")
    expect run_command("- -o poster.svg", input: chores + "soon,Dad,bins\n")
      == refusal("line 4: expected a time like 2027-01-04 or 2027-01-04 18:30, not soon")
    expect read_file("poster.svg") == "<svg>last week</svg>"

    expect run_command("-", input: "when,name,what\n")
      == refusal("the first line must name the columns when,who,what, but has no who")
    expect run_command("-", input: chores + "2027-01-05,Dad\n")
      == refusal("line 4: a row has a different number of cells than the header")
    expect run_command("absent.csv") == refusal("\"absent.csv\": no such file or folder")
    write_file("latin.csv", [0xe9])
    expect run_command("latin.csv") == refusal("line 1: the log isn't UTF-8 text")
  })
}

// The rest of these tests choose days from a running log.

const running_log = """
  when,who,what
  2026-12-30,Mum,mowed
  2027-01-03 23:59:59,Dad,ironing
  2027-01-04 00:00,Mum,cooked
  2027-01-06,Theo,bins
  2027-01-10 23:00,Mum,washing up
  2027-01-11 00:00,Dad,hoovered
  2027-01-12,Dad,bins
  """

fn saved_poster(text: Str, options: Str) -> Text {
  write_file("log.csv", text)
  expect run_command("log.csv {options} -o poster.svg") == CommandResult {}
  read_file("poster.svg") else panic("the poster was saved")
}

fn days_of(svg: Str) -> Text {
  scenery = picture.scenery_marks(svg)
  read_lines(scenery.filter(mark => mark.stroke == crayon.ink), 20)[0].text
}

// Describes each insect by its name, what's written under that, and the hours of its lapses.
fn insects(svg: Str) -> List<Text> {
  groups(svg, "name").sorted_by(label => label.title[..]).map(label => {
    name = label.title.trim_suffix(" (we think)")
    small_print = read_lines(label.marks().filter(mark => mark.stroke == "#5d524c"), 20)
    joints = titles(svg, "segment").count(title => title.starts_with(name)) + 1
    hours = titles(svg, "foliage")
      .filter_map(title => title.strip_prefix("{name}: nothing for ")?.trim_suffix(" h 0 min"))
    "{label.title}: {small_print.map(line => line.text).join(", ")} ({hours[..joints].join(", ")})"
  })
}

test "a week has everyone, but only its own chores" with scenarios {
  with_tool(() => {
    svg = saved_poster(running_log, "--week 2027-01-10")
    expect days_of(svg) == "4 January 2027 to 10 January 2027"
    expect insects(svg)
      == ["Dad (we think): 0 chores (168)", "Mum: 2 chores (0, 167, 1)", "Theo: 1 chore (60, 108)"]
    expect titles(svg, "prize") == ["Mum"]
    expect titles(svg, "key") == ["cooking", "dishes", "bins", "doing nothing"]
    expect saved_poster(running_log, "--from 2027-01-04 --to 2027-01-10") == svg
  })
}

test "the latest week stops at the log's last day" with scenarios {
  with_tool(() => {
    svg = saved_poster(running_log, "--week latest")
    expect days_of(svg) == "11 January 2027 to 12 January 2027"
    expect insects(svg) == [
      "Dad: 2 chores (0, 36, 12)",
      "Mum (we think): 0 chores (48)",
      "Theo (we think): 0 chores (48)",
    ]
    expect titles(svg, "prize") == ["Dad"]
  })
}

test "a month, one day or an open end can be chosen" with scenarios {
  (options, covered) = each(
    ("--month 2026-12", "30 December 2026 to 31 December 2026"),
    ("--month latest", "1 January 2027 to 12 January 2027"),
    ("--from 2027-01-08 --to 2027-01-08", "8 January 2027"),
    ("--from 2027-01-08", "8 January 2027 to 12 January 2027"),
    ("--to 2027-01-08", "30 December 2026 to 8 January 2027"),
  )

  with_tool(() => {
    expect days_of(saved_poster(running_log, options)) == covered
  })
}

test "days outside the log have nothing to draw" with scenarios {
  options = each("--month 2027-02", "--week 2026-12-27", "--from 2027-01-13", "--to 2026-12-29")
  with_tool(() => {
    expect run_command("- {options} -o poster.svg", input: running_log)
      == refusal("there's nothing to draw, since the log only runs from 2026-12-30 to 2027-01-12")
    expect read_file("poster.svg") is none
  })
}

test "a wrong choice of days exits with 2" with scenarios {
  options = each(
    "--from 2027-01-10 --to 2027-01-04",
    "--week 2027-02-29",
    "--week 2027-01",
    "--week 2027-01-06T10:00",
    "--month 2027-13",
    "--month 2027-01-06",
    "--from latest",
    "--from 4/1/2027",
    "--to 2027-01-06T00:00",
    "--week latest --month latest",
    "--week latest --from 2027-01-04",
    "--week latest --to 2027-01-04",
    "--month latest --from 2027-01-04",
    "--month latest --to 2027-01-04",
  )

  with_tool(() => {
    outcome = run_command("- {options}", input: running_log)
    expect outcome.exit_code == 2 and outcome.stdout == ""
  })
}

test "a repeated option replaces the earlier one, as with --seed" with scenarios {
  with_tool(() => {
    expect saved_poster(running_log, "--week {each("2027-01-04", "soon")} --week latest")
      == saved_poster(running_log, "--week latest")
  })
}

test "a flawed line outside the chosen days still stops the poster" with scenarios {
  text = "when,who,what\n2027-01-04,Mum,cooked\n2026-11-31,Dad,bins\n"
  with_tool(() => {
    expect run_command("- --week 2027-01-04", input: text)
      == refusal("line 3: expected a time like 2027-01-04 or 2027-01-04 18:30, not 2026-11-31")
  })
}

test "there's nothing to draw if everyone was away" with scenarios {
  text = "when,who,what\n2027-01-01,Mum,bins\n2027-01-02,Mum,away\n2027-01-20,Dad,home\n2027-01-21,Dad,bins\n"
  with_tool(() => {
    expect run_command("- --week 2027-01-04", input: text)
      == refusal("there's nothing to draw, since everyone was away")
  })
}

test "holidays, a newcomer and someone who moved out" with scenarios {
  text = """
    when,who,what
    2026-12-28,Gran,away
    2027-01-01,Mum,cooked
    2027-01-06,Ella,Back
    2027-01-02,Ella,away
    2027-01-07,Ella,put toys away
    2027-01-04,Dad,bins
    2027-01-05,Dad,away
    2027-01-06,Dad,away
    2027-01-08,Dad,cooked
    2027-01-09,Chen,home
    2027-01-09,Mum,back
    2027-01-11,Mum,bins
    """
  with_tool(() => {
    svg = saved_poster(text, "--from 2027-01-04 --to 2027-01-10")
    expect days_of(svg) == "4 January 2027 to 10 January 2027"
    expect insects(svg) == [
      "Chen: 0 chores, away 5 days (36)",
      "Dad: 2 chores, away 3 days (12, 24, 60)",
      "Ella: 1 chore, away 2 days (24, 84)",
      "Mum (we think): 0 chores (168)",
    ]
    expect titles(svg, "prize") == ["Dad"]
    expect titles(svg, "suitcase").sorted() == ["Chen", "Dad", "Ella"]
    expect titles(svg, "limbs").sorted() == ["Chen", "Dad", "Ella"]
    expect titles(svg, "absent") == ["Away: Gran"]
  })
}

test "a holiday can be written ahead, and a day out needs no suitcase" with scenarios {
  text = """
    when,who,what
    2027-01-04,Mum,cooked
    2027-01-04,Mum,away
    2027-01-20,Mum,back
    2027-01-04 09:00,Theo,away
    2027-01-04 15:00,Theo,home
    2027-01-05,Theo,bins
    """
  with_tool(() => {
    svg = saved_poster(text, "")
    expect days_of(svg) == "4 January 2027 to 5 January 2027"
    expect insects(svg) == ["Mum: 1 chore, away 1 day (12, 0)", "Theo: 1 chore (30, 12)"]
    expect titles(svg, "prize").sorted() == ["Mum", "Theo"]
    expect titles(svg, "suitcase") == ["Mum"]
  })
}

test "someone who only came home for a chore stands, with no foliage" with scenarios {
  text = """
    when,who,what
    2026-12-20,Sam,away
    2026-12-31,Mum,cooked
    2027-01-01,Mum,cooked
    2027-01-02,Sam,bins
    2027-01-02,Sam,away
    2027-01-03,Mum,ironing
    """
  with_tool(() => {
    svg = saved_poster(text, "--month 2027-01")
    expect days_of(svg) == "1 January 2027 to 3 January 2027"
    expect insects(svg) == ["Mum: 2 chores (12, 48, 12)", "Sam: 1 chore, away 3 days (0, 0)"]
    expect titles(svg, "prize") == ["Mum"]
    expect titles(svg, "limbs").has("Sam")
    expect groups(svg, "foliage")
      .all(clump => clump.title.starts_with("Mum") or clump.source.is_blank())
  })
}

// The rest are about who is excused.

// Returns the labels in alphabetical order, and then who has a prize.
fn verdict(svg: Str) -> (List<Text>, List<Text>) {
  (titles(svg, "name").sorted(), titles(svg, "prize"))
}

test "Ella is excused in the week of her camp, but not in the next" with scenarios {
  text = """
    when,who,what
    2027-01-04,Mum,cooked
    2027-01-05,Ella,away
    2027-01-06,Mum,washing up
    2027-01-07,Sam,bins
    2027-01-09,Mum,ironing
    2027-01-10 09:00,Ella,back
    2027-01-10 18:00,Ella,fed the cat
    2027-01-12,Mum,cooked
    2027-01-14,Sam,bins
    2027-01-17,Mum,hoovered
    """
  with_tool(() => {
    svg = saved_poster(text, "--week 2027-01-04")
    expect insects(svg) == [
      "Ella: 1 chore, away 4 days (45, 6)",
      "Mum: 3 chores (12, 48, 72, 36)",
      "Sam (we think): 1 chore (84, 84)",
    ]
    expect titles(svg, "prize") == ["Mum"] and titles(svg, "suitcase") == ["Ella"]
    expect titles(svg, "limbs").sorted() == ["Ella", "Mum"]
    expect verdict(saved_poster(text, "--week latest"))
      == (["Ella (we think)", "Mum", "Sam"], ["Mum"])
  })
}

test "trips that add up to exactly half are no excuse, but a second more is" with scenarios {
  (back, ella) = each(("12:00:00", "Ella (we think)"), ("12:00:01", "Ella"))
  text = """
    when,who,what
    2027-01-04,Mum,cooked
    2027-01-04 00:00,Ella,away
    2027-01-06 00:00,Ella,back
    2027-01-08 00:00,Ella,away
    2027-01-09 {back},Ella,back
    2027-01-10,Mum,bins
    ,Dad,
    """
  with_tool(() => {
    expect verdict(saved_poster(text, "")) == (["Dad (we think)", ella, "Mum"], ["Mum"])
  })
}

test "someone who is excused can win" with scenarios {
  text = """
    when,who,what
    2027-01-04 08:00,Mum,cooked
    2027-01-04 09:00,Mum,washing up
    2027-01-04 10:00,Mum,ironing
    2027-01-05,Mum,away
    2027-01-06,Sam,hoovered
    2027-01-07,Dad,bins
    2027-01-10,Sam,mowed
    """
  with_tool(() => {
    expect verdict(saved_poster(text, "")) == (["Dad (we think)", "Mum", "Sam"], ["Mum"])
  })
}

test "nobody is the idlest if all but the winner are excused" with scenarios {
  text = """
    when,who,what
    2027-01-04,Mum,cooked
    2026-12-28,Gran,away
    2027-01-09,Ella,home
    2027-01-10,Mum,bins
    """
  with_tool(() => {
    svg = saved_poster(text, "")
    expect verdict(svg) == (["Ella", "Mum"], ["Mum"])
    expect titles(svg, "absent") == ["Away: Gran"]
  })
}

test "the idlest may have done more than someone who is excused" with scenarios {
  text = """
    when,who,what
    2027-01-04 01:00,Mum,cooked
    2027-01-04 02:00,Mum,washing up
    2027-01-04 03:00,Mum,ironing
    2027-01-04 04:00,Mum,hoovered
    2027-01-04 05:00,Mum,mowed
    2027-01-04 18:00,Ella,fed the cat
    2027-01-05,Ella,away
    2027-01-05 10:00,Sam,bins
    2027-01-06 19:00,Sam,cooked
    2027-01-08 07:00,Sam,washing up
    2027-01-09 15:00,Sam,bins
    2027-01-10,Sam,
    """
  with_tool(() => {
    expect verdict(saved_poster(text, "")) == (["Ella", "Mum", "Sam (we think)"], ["Mum"])
  })
}

// A range of hours looks just like a clock with an offset.

const one_time_each = "a move takes one time, not a range, so write separate away and back lines"

test "a day out that's written as a range is refused, even outside the chosen days" with scenarios {
  day_out = """
    when,who,what
    2027-01-04,Mum,cooked
    2027-01-06,Sam,bins
    2027-01-10,Mum,bins
    2027-01-04 09:00-17:00,Dad,away
    """
  return_trip = """
    when,who,what
    2027-01-04,Mum,cooked
    2026-12-20 09:00-11:00,Dad,Back
    2027-01-10,Mum,bins
    """
  with_tool(() => {
    expect run_command("-", input: day_out) == refusal("line 5: {one_time_each}")
    expect run_command("- --week 2027-01-04", input: return_trip)
      == refusal("line 3: {one_time_each}")
  })
}

test "a chore's range counts at its start, and a move may still have an offset" with scenarios {
  text = """
    when,who,what
    2027-01-04 09:00-11:00,Mum,mowed
    2027-01-06,Sam,bins
    2027-01-10,Mum,bins
    2027-01-04T09:00-08:00,Dad,away
    2027-01-04 17:00:00-08:00,Dad,back
    """
  with_tool(() => {
    svg = saved_poster(text, "")
    expect insects(svg)
      == ["Dad (we think): 0 chores (160)", "Mum: 2 chores (9, 147, 12)", "Sam: 1 chore (60, 108)"]
    expect titles(svg, "prize") == ["Mum"] and titles(svg, "suitcase").is_empty()
  })
}

// A log may end each line in its own way.

test "nobody vanishes from a log with a blank first line and mixed line ends" with scenarios {
  text =
    "\nwhen,who,what,note\r2027-01-04,Mum,cooked,\n2027-01-05,Sam,bins,\r2027-01-06,Dad,mowed,\n"
  with_tool(() => {
    svg = saved_poster(text, "")
    expect insects(svg)
      == ["Dad: 1 chore (60, 12)", "Mum: 1 chore (12, 60)", "Sam: 1 chore (36, 36)"]
    expect titles(svg, "prize").sorted() == ["Dad", "Mum", "Sam"]
  })
}

test "a CR in a quoted cell counts as a line end" with scenarios {
  text = "when,who,what\r2027-01-04,Mum,\"cooked\rand served\"\r\n2027-01-05,Sam,bins\n2027-01-66,Dad,mowed\r"
  with_tool(() => {
    expect run_command("-", input: text)
      == refusal("line 5: expected a time like 2027-01-04 or 2027-01-04 18:30, not 2027-01-66")
  })
}

// A spreadsheet may save a log in another encoding.

fn outcome_for(contents: [u8]) -> CommandResult {
  write_file("log.csv", contents)
  run_command("log.csv")
}

test "a Windows apostrophe is reported with its line" with scenarios {
  start = "when,who,what\n2027-01-04,Mum,cooked\n2027-01-05,Sam,made Dad"
  with_tool(() => {
    expect outcome_for(concat([start, [0x92], "s tea\n"]))
      == refusal("line 3: the log isn't UTF-8 text")
  })
}

// A stray byte, a character that's cut short, one that's too long, and half of a UTF-16 pair.
const bad_bytes: List<List<u8>> = [[0x92], [0xff], [0xe2, 0x80], [0xc0, 0xaf], [0xed, 0xa0, 0x80]]

// Some of these are flawed, or leave a quote open.
table Words | written: Str {
  header    | "when,who,what"
  chore     | "2027-01-04,Zoë,made Dad’s tea"
  opening   | "2027-01-05,美咲,\"cooked"
  mistyped  | "soon,Al"
  spaces    | " "
  empty     | ""
}

test "the first bad byte's line is named, whatever else is wrong with the log" (
  above: List<(Words, LineBreak)>,
  beside: Words?,
  choice: u8,
  is_last: Bool,
) with scenarios {
  (start, _) = both_ways(above.map(((words, end)) => (words.written, end)))
  bad = bad_bytes[Int(choice) % bad_bytes.size]
  rest: List<u8> = if is_last { [] } else { concat(["\r\nand another ", bad, "\n"]) }
  with_tool(() => {
    expect outcome_for(concat([start, beside?.written else "", bad, rest]))
      == refusal("line {above.size + 1}: the log isn't UTF-8 text")
  })
}
