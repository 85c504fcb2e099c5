// Reads the time in a log's `when` column, which may have an offset or be a range of hours.
import time
import ./log { Second, seconds_per_day }
import ./names { without_invisibles }

const offset_starts = ascii_set("+-Zz")

// Returns none if the offset is malformed.
fn without_offset(clock: Str) -> Str? {
  start = clock.find_in(offset_starts) else return clock
  _ = try time.parse("2000-01-01T00:00:00{clock[start..]}")
  clock[..start]
}

// The date and the clock are taken as they're written. A date by itself counts as noon.
pub fn parse_time(text: Str) -> Second? {
  var stamp = without_invisibles(text).replace(" ", "T")

  // RFC 3339 also allows a small t, and a leap second, which has to stay in its own day.
  if time.parse(stamp) is not none { stamp = stamp.upper_ascii().replace(":60", ":59") }

  (date, clock) = stamp.cut('T')
  day = try time.Date.parse(date)
  time_of_day = try time.TimeOfDay.parse(try without_offset(clock else "12:00"))
  day.day_number() * seconds_per_day + time_of_day.ms_since_midnight() / 1000
}

// Returns the start of a time like "2027-01-04 09:00-17:00". That could be an offset too, but it's
// how people write a range, where a program would write a T or the seconds.
pub fn start_of_range(text: Str) -> Second? {
  visible = without_invisibles(text)
  (date, some(hours)) = visible.cut(' ') else return none
  (clock, some(_)) = hours.cut('-') else return none
  if clock.size == "09:00".size { parse_time("{date} {clock}") } else { none }
}
