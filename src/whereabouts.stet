// Says when someone is at home, a second at a time. It's only for claims, and is never run.
import ./log { Entry }

// `history` is in time order. Someone is away from an `away` until a later `back` or deed, and
// before a `back` that's their very first entry.
spec fn is_away_at(history: [Entry], second: Int) -> Bool {
  (history.size > 0 and history[0] is :back(arrival) and second < arrival)
    or any i in 0..history.size {
      history[i] is :away(departure)
        and departure <= second
        and every j in i..history.size { history[j] is :away(_) or second < history[j].at() }
    }
}

// Counts the seconds at home, one by one, from `start` up to `end`.
pub spec fn time_at_home(history: [Entry], start: Int, end: Int) -> Int {
  decreases max(end - start, 0)

  if end <= start { return 0 }
  time_at_home(history, start, end - 1) + if is_away_at(history, end - 1) { 0 } else { 1 }
}

pub spec fn is_in_order(history: [Entry]) -> Bool {
  every j in 0..history.size {
    every i in 0..j { history[i].at() <= history[j].at() }
  }
}

// Whether they're away once the first `done` entries have happened.
pub spec fn is_away_after(history: [Entry], done: Int) -> Bool {
  if 0 < done <= history.size {
    history[done - 1] is :away(_)
  } else {
    history.size > 0 and history[0] is :back(_)
  }
}

// From `since` to `until`, which lie between two entries, someone stays where the earlier left
// them.
pub proof fn stays_put(history: [Entry], done: Int, start: Int, since: Int, until: Int) {
  require is_in_order(history), 0 <= done <= history.size, start <= since <= until
  require done == 0 or history[done - 1].at() <= since
  require done == history.size or until <= history[done].at()

  claim time_at_home(history, start, until)
    == time_at_home(history, start, since)
      + if is_away_after(history, done) { 0 } else { until - since }

  decreases until - since

  if since < until { stays_put(history, done, start, since, until - 1) }
}
