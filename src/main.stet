import cli
import io
import time
import ./days
import ./parser
import ./poster

const max_header_bytes = 65_536
const picture_start = "<svg"
const standard_streams = ["/dev/stdout", "/dev/fd/1", "/dev/stderr", "/dev/fd/2"]

// All that's ever written is one poster, and only once the whole log has been accepted.
claim never uses files except [files.read, io.save_or_print]
claim never uses Stdout except [io.save_or_print, cli.read, cli.report]  // cli prints the help.
claim before io.save_or_print(_, _) { parser.parse returned _ and not io.save_or_print called }

// Draws a chore log as a crayon portrait of stick insects, in SVG.
//
// LOG is CSV with the columns when,who,what. A line such as ",Dad," adds someone who did nothing.
// A job that's just away, back or home says when someone left or returned.
data Options {
  log: cli.FileOrDash,         // the chore log, or - for standard input
  out: cli.File?,              // save the poster here, and don't print it
  title: Text = "Our Family",  // the poster's heading
  seed: u64 = 1,               // another number gives other poses
  week: days.Week?,            // draw the Monday to Sunday that holds this date, or the latest
  month: days.Month?,          // draw this month, such as 2027-01, or the latest
  from: time.Date?,            // the first day to draw, such as 2027-01-04
  to: time.Date?,              // the last day to draw
}
  where week is none or (month is none and from is none and to is none),
    "--week can't go with --month, --from or --to",
    month is none or (from is none and to is none), "--month can't go with --from or --to",
    not (from is some(first) and to is some(last) and first > last), "--from is after --to"

Options is cli.Cli {
  log as "LOG",
  out as "-o --out FILE",
  title as "--title TEXT",
  seed as "--seed N",
  week as "--week DATE|latest",
  month as "--month MONTH|latest",
  from as "--from DATE",
  to as "--to DATE"
}

fn Options.choice(self) -> days.Choice {
  if @week is some(week) { return :week(week) }
  if @month is some(month) { return :month(month) }
  :between(@from, @to)
}

type Failure = out_is_the_log | out_is_a_log | out_is_not_a_picture

Failure is Shown {
  fn text(self) -> LogLine {
    match self {
      :out_is_the_log => "--out is the log itself"
      :out_is_a_log => "--out is a chore log, which would be lost"
      :out_is_not_a_picture => "--out isn't an earlier picture, and would be lost"
    }
  }
}

// Nothing can be lost from a missing or empty file, and reading a device or a pipe could hang.
fn is_file_with_contents(path: Path) -> Bool {
  stat = io.stat(path) else return false
  stat.kind is :file and stat.size > 0
}

// A log mustn't be written to at all, even if it begins like a picture. So standard streams aren't
// let through here: `-o /dev/stdout >> log.csv` replaces nothing, but would spoil the log. This
// goes by what's in the file, since a log that's piped in can't be traced to it.
fn holds_a_log(path: Path) -> Bool {
  if not is_file_with_contents(path) { return false }
  var start = List<u8>()
  io.open(path).read_with(max_bytes: max_header_bytes, chunk => start.extend(chunk))
  parser.has_header(start.utf8_lossy())
}

// Any other file may be added to, but only an earlier picture may be replaced. A standard stream is
// just added to, even if the shell has sent it to a file.
fn would_replace_a_non_picture(path: Path) -> Bool {
  if standard_streams.has(path.display()) or not is_file_with_contents(path) { return false }
  start = io.open(path).read_exact(0, picture_start.size) else return true
  start != picture_start.bytes
}

fn run(options: Options) {
  // A file is only saved once it's known not to be the named log.
  claim before io.save_or_print(target, _) {
    if target is some(saved) and options.log.path() is some(input) {
      io.is_same_file(input, saved) returned false
    }
  }

  // Nor is it any other chore log, or anything else but an earlier picture.
  claim before io.save_or_print(target, _) {
    if target is some(saved) {
      holds_a_log(saved) returned false and would_replace_a_non_picture(saved) returned false
    }
  }

  (source, out) = (options.log.path(), options.out?.path())

  // A log at --out is reported before any flaw in the log that's read.
  if out is some(path) {
    if source is some(named) and io.is_same_file(named, path) { fail Failure.out_is_the_log }
    if holds_a_log(path) { fail Failure.out_is_a_log }
  }

  contents = io.reader_or_stdin(source).read_all()
  text = parser.decode(contents)
  svg = poster.paint(parser.parse(text), options.title, options.seed, options.choice())

  // This comes last, since a file may be written while we wait for the log. So a flaw in the log
  // is reported first.
  if out is some(path) and would_replace_a_non_picture(path) { fail Failure.out_is_not_a_picture }
  io.save_or_print(out, add => add(svg))
}

fn main() -> u8 {
  options = cli.read<Options>("stick-portrait") catch e { return cli.report(e) }
  run(options) catch e { return io.report(1, "stick-portrait: {e}") }
  0
}
