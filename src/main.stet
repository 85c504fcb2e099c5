import cli
import io
import ./log
import ./poster

// All that's ever written is one poster, and only once the whole log has been accepted.
claim never uses files except [files.read, io.save_or_print]
claim before io.save_or_print(_, _) { log.parse returned _ and not io.save_or_print called }

// Draws a chore log as a crayon portrait of stick insects, in SVG.
//
// LOG is CSV with the columns when,who,what. A line such as ",Dad," adds someone who did nothing.
data Options {
  log: cli.FileOrDash,         // the chore log, or - for standard input
  out: cli.File?,              // save the poster here, and don't print it
  title: Text = "Our Family",  // the poster's heading
  seed: u64 = 1,               // another number gives other poses
}

Options is cli.Cli {
  log as "LOG", out as "-o --out FILE", title as "--title TEXT", seed as "--seed N"
}

type Failure = not_utf8 | would_overwrite_log

Failure is Shown {
  fn text(self) -> LogLine {
    match self {
      :not_utf8 => "the log isn't UTF-8 text"
      :would_overwrite_log => "--out is the log itself"
    }
  }
}

// Standard input has no name to compare, but it may be redirected from the file that `out` names.
fn read_standard_input(out: Path?) -> List<u8> {
  file = io.open_stdin() else return io.read_stdin()
  if out is some(path) and io.stat(path) is some(stat) and stat.is_same_file(file.stat()) {
    fail Failure.would_overwrite_log
  }

  file.read_all()
}

fn read_named(input: Path, out: Path?) -> List<u8> {
  if out is some(path) and io.is_same_file(input, path) { fail Failure.would_overwrite_log }
  io.reader(input).read_all()
}

fn run(options: Options) {
  // A file is only saved once it's known not to be the named log.
  claim before io.save_or_print(target, _) {
    if target is some(saved) and options.log.path() is some(input) {
      io.is_same_file(input, saved) returned false
    }
  }

  out = options.out?.path()
  contents = match options.log.path() {
    some(input) => read_named(input, out)
    none => read_standard_input(out)
  }

  text = contents.utf8() else fail Failure.not_utf8
  svg = poster.paint(log.parse(text), options.title, options.seed)
  io.save_or_print(out, add => add(svg))
}

fn main() -> u8 {
  options = cli.read<Options>("stick-portrait") catch e { return cli.report(e) }
  run(options) catch e { return io.report(1, "stick-portrait: {e}") }
  0
}
