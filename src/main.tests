// These tests run the real main on a simulated machine, to check what it draws, where that goes and
// what it may replace. Tests of other subjects run it with the helpers here.
import server/scenarios { CommandResult, read_file, run_command, write_file }
import ./picture { titles }
import ./summary { insects }

const chores = "when,who,what\n2027-01-04,Mum,bins\n,Dad,\n"
const a_log = "--out is a chore log, which would be lost"
const not_a_picture = "--out isn't an earlier picture, and would be lost"

pub fn with_tool(scene: fn()) {
  scenarios.run(main, autostart: false, files: [("log.csv", chores)], scene)
}

pub fn refusal(message: Str) -> CommandResult {
  CommandResult { exit_code: 1, stderr: "stick-portrait: {message}\n" }
}

pub fn saved_poster(text: Str, options: Str) -> Text {
  write_file("log.csv", text)
  expect run_command("log.csv {options} -o poster.svg") == CommandResult {}
  read_file("poster.svg") else panic("the poster was saved")
}

test "the same poster is printed or saved, from a file or standard input" with scenarios {
  with_tool(() => {
    printed = run_command("log.csv")
    expect printed.exit_code == 0 and printed.stdout.starts_with("<svg ")
    expect run_command("-", input: chores) == printed
    expect run_command("log.csv -o poster.svg") == CommandResult {}
    expect read_file("poster.svg") == printed.stdout
  })
}

test "the title and the seed can be chosen" with scenarios {
  with_tool(() => {
    expect run_command("log.csv --title Us").stdout.contains("<title>Us</title>")
    expect run_command("log.csv --seed 2").stdout != run_command("log.csv").stdout
  })
}

test "a tab-separated log is drawn under its title, with its kinds in small letters"
    with scenarios {
  text = "Who\tKind\tWhat\tNotes\tWhen\n"
    + "Zoë\tDIY\tput up a shelf\tat last\t2027-01-04 09:00\n"
    + "Al\t\twashing up\t\t2027-01-04\n"
    + "ZOË\tdiy\tcleaned the gutters\t\t2027-01-05 18:00\n"
  with_tool(() => {
    svg = saved_poster(text, "--title 'The Patels' --seed 7")
    expect svg.contains("<title>The Patels</title>")
    expect insects(svg) == ["Al (we think): 1 chore (12, 36)", "Zoë: 2 chores (9, 33, 6)"]
    expect titles(svg, "prize") == ["Zoë"]
    expect titles(svg, "key") == ["diy", "dishes", "doing nothing"]
  })
}

test "a log with no chores makes everyone the idlest, and has no prize" with scenarios {
  text = "when,who,what\n2027-01-04,Mum,\n2027-01-10,Dad,\n"
  with_tool(() => {
    expect run_command("- -o poster.svg", input: text) == CommandResult {}
    svg = read_file("poster.svg") else panic("the poster was saved")
    expect insects(svg) == ["Dad (we think): 0 chores (168)", "Mum (we think): 0 chores (168)"]
    expect titles(svg, "prize").is_empty() and titles(svg, "key") == ["doing nothing"]
  })
}

test "the log is never overwritten" with scenarios {
  with_tool(() => {
    expect run_command("log.csv -o ./log.csv") == refusal("--out is the log itself")
    expect read_file("log.csv") == chores
  })
}

test "no chore log is overwritten, wherever the poster's own log comes from" with scenarios {
  other = each(
    chores,
    "\u{feff}\"Who\";Notes;What;When\r\n",
    "<svg>,when,who,what\n",
    "\nwhen, who, what\nsoon, Dad\n",
    "when, who, what\rsoon, Dad\r",
    chores + "2027-01-05,Zoë,bins\n".repeat(5000),
  )

  source = each("log.csv", "-")
  with_tool(() => {
    write_file("other.csv", other)
    expect run_command("{source} -o other.csv", input: chores) == refusal(a_log)
    expect read_file("other.csv") == other
  })
}

test "a log at --out is reported before a flawed line, and any other file after it" with scenarios {
  flawed = "when,who,what\n2027-01-04,Mum,cooked\n2027-01-05,,bins\n"
  (earlier, reason) = each(
    ("when,who,what\n2027-01-04,Mum,cooked\n", a_log),
    ("Buy crayons.\n", "line 3: it doesn't say who"),
  )

  with_tool(() => {
    write_file("log.csv", flawed)
    write_file("earlier", earlier)
    expect run_command("log.csv -o earlier") == refusal(reason)
    expect read_file("earlier") == earlier and read_file("log.csv") == flawed
  })
}

test "a log with a title above its header isn't overwritten" with scenarios {
  with_tool(() => {
    write_file("log.csv", "Our chores\n{chores}")
    expect run_command("- -o log.csv", input: chores) == refusal(not_a_picture)
    expect read_file("log.csv") == "Our chores\n{chores}"
  })
}

// Returns the outcome of saving over a file, and what the file then holds.
fn save_over(earlier: [u8]) -> (CommandResult, List<u8>?) {
  write_file("earlier", earlier)
  outcome = run_command("- -o earlier", input: chores)
  (outcome, scenarios.read_file_bytes("earlier"))
}

type PartOfTag = Int where 0 <= it <= 3

test "a file that isn't a picture keeps every byte" (part: PartOfTag, rest: List<u8>)
    with scenarios {
  earlier = concat(["<svg"[..part], rest])
  if earlier.is_empty() or earlier.starts_with("<svg") { return }
  reason = if parser.has_header(earlier.utf8_lossy()) { a_log } else { not_a_picture }
  with_tool(() => {
    expect save_over(earlier) == (refusal(reason), some(earlier))
  })
}

test "a file that's nearly a picture, or in UTF-16, keeps every byte" with scenarios {
  earlier = concat([each("<sv", "\n", " <svg>", "<SVG>", "<?xml?><svg>", "w\0h\0e\0n\0")])
  with_tool(() => {
    expect save_over(earlier) == (refusal(not_a_picture), some(earlier))
  })
}

test "an empty file or an earlier picture is replaced" with scenarios {
  earlier = each(
    "",
    "<svg",
    "<svg viewBox=\"0 0 10 10\">\n</svg>\n",
    "<svg>\n<title>when,who,what</title>\n",
  )
  with_tool(() => {
    write_file("poster.svg", earlier)
    expect run_command("- -o poster.svg", input: chores) == CommandResult {}
    expect read_file("poster.svg") == run_command("log.csv").stdout
  })
}

test "a bad log is explained, and last week's poster is kept" with scenarios {
  with_tool(() => {
    write_file("poster.svg", "<svg>last week</svg>")
    expect run_command("- -o poster.svg", input: chores + "soon,Dad,bins\n")
      == refusal("line 4: expected a time like 2027-01-04 or 2027-01-04 18:30, not soon")
    expect read_file("poster.svg") == "<svg>last week</svg>"

    expect run_command("-", input: "when,name,what\n")
      == refusal("the first line must name the columns when,who,what, but has no who")
    expect run_command("-", input: chores + "2027-01-05,Dad\n")
      == refusal("line 4: a row has a different number of cells than the header")
    expect run_command("absent.csv") == refusal("\"absent.csv\": no such file or folder")
    write_file("latin.csv", [0xe9])
    expect run_command("latin.csv") == refusal("line 1: the log isn't UTF-8 text")
  })
}
