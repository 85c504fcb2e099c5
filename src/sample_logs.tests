// Logs for tests to read, and short ways to say what came of reading one.
import ./log { Entry, Log }
import ./parser { parse }

pub fn with_header(lines: Str) -> Log { parse("when,who,what\n{lines}") }

fn word_for(entry: Entry) -> Text {
  match entry {
    :deed(deed) => deed.job
    :away(_) => "(away)"
    :back(_) => "(back)"
  }
}

pub fn jobs(log: Log) -> List<Text> {
  log.people.map(person => "{person.name}: {person.entries.map(word_for).join("+")}")
}

pub fn complaint(text: Str) -> Text {
  _ = parse(text) catch problem { return "{problem}" }
  "none"
}
