// A spreadsheet may save a log in another encoding. These tests run the command on such files.
import server/scenarios { CommandResult, run_command, write_file }
import ./main { refusal, with_tool }
import ./sample_logs { LineBreak, both_ways }

fn outcome_for(contents: [u8]) -> CommandResult {
  write_file("log.csv", contents)
  run_command("log.csv")
}

test "a Windows apostrophe is reported with its line" with scenarios {
  start = "when,who,what\n2027-01-04,Mum,cooked\n2027-01-05,Sam,made Dad"
  with_tool(() => {
    expect outcome_for(concat([start, [0x92], "s tea\n"]))
      == refusal("line 3: the log isn't UTF-8 text")
  })
}

// A stray byte, a character that's cut short, one that's too long, and half of a UTF-16 pair.
const bad_bytes: List<List<u8>> = [[0x92], [0xff], [0xe2, 0x80], [0xc0, 0xaf], [0xed, 0xa0, 0x80]]

// Some of these are flawed, or leave a quote open.
table Words | written: Str {
  header    | "when,who,what"
  chore     | "2027-01-04,Zoë,made Dad’s tea"
  opening   | "2027-01-05,美咲,\"cooked"
  mistyped  | "soon,Al"
  spaces    | " "
  empty     | ""
}

test "the first bad byte's line is named, whatever else is wrong with the log" (
  above: List<(Words, LineBreak)>,
  beside: Words?,
  choice: u8,
  is_last: Bool,
) with scenarios {
  (start, _) = both_ways(above.map(((words, end)) => (words.written, end)))
  bad = bad_bytes[Int(choice) % bad_bytes.size]
  rest: List<u8> = if is_last { [] } else { concat(["\r\nand another ", bad, "\n"]) }
  with_tool(() => {
    expect outcome_for(concat([start, beside?.written else "", bad, rest]))
      == refusal("line {above.size + 1}: the log isn't UTF-8 text")
  })
}
