import cli
import io
import ./log
import ./poster

// Draws a chore log as a crayon portrait of stick insects, in SVG.
//
// LOG is CSV with the columns when,who,what. A line such as ",Dad," adds someone who did nothing.
data Options {
  log: cli.FileOrDash,         // the chore log, or - for standard input
  out: cli.File?,              // save the poster here, and don't print it
  title: Text = "Our Family",  // the poster's heading
  seed: u64 = 1,               // another number gives other poses
}

Options is cli.Cli {
  log as "LOG", out as "-o --out FILE", title as "--title TEXT", seed as "--seed N"
}

type Failure = not_utf8 | would_overwrite_log

Failure is Shown {
  fn text(self) -> LogLine {
    match self {
      :not_utf8 => "the log isn't UTF-8 text"
      :would_overwrite_log => "--out is the log itself"
    }
  }
}

fn run(options: Options) {
  if options.log.path() is some(input) and options.out is some(out) {
    if io.is_same_file(input, out.path()) { fail Failure.would_overwrite_log }
  }

  contents = io.reader_or_stdin(options.log.path()).read_all()
  text = contents.utf8() else fail Failure.not_utf8
  svg = poster.paint(log.parse(text), options.title, options.seed)
  io.save_or_print(options.out?.path(), add => add(svg))
}

fn main() -> u8 {
  options = cli.read<Options>("stick-portrait") catch e { return cli.report(e) }
  run(options) catch e { return io.report(1, "stick-portrait: {e}") }
  0
}
