// Reads the two RFC 3339 times that the office asks for trips between.
import time

// A time is in the span if it's at or after `from`, and before `to`.
pub data Span { from: Moment, to: Moment }

// `finer` is the digits after the microseconds, less any zeros at their end.
data ExactTime { moment: Moment, finer: Text }

const four_centuries = 146_097 * 24h

// Returns none if either time is bad, or `to` is no later than `from`.
pub fn parse(from: Str, to: Str) -> Span? {
  (start, end) = (try parse_time(from), try parse_time(to))
  if (end.moment, end.finer) <= (start.moment, start.finer) { return none }
  Span { from: start.rounded_up(), to: end.rounded_up() }
}

fn parse_time(text: Str) -> ExactTime? {
  // `time.parse` would also take an offset of +08 or +0800.
  if not (text.last_bytes(1) is "Z" | "z" or text.last_bytes(3).starts_with(":")) { return none }

  // It would refuse 9999-12-31T23:59:59-08:00, which is past 9999 in UTC. The calendar repeats
  // every four centuries, so it's given a year in the middle of its range.
  year = try text.first_bytes(4).parse_digits(10)
  shifted = try time.parse("{2_000 + year % 400}{try text.slice(4, text.size)}")

  fraction = text.cut('.').1 else ""
  var finer: Text = fraction.slice(6, fraction.skip(0, ascii_set("0123456789"))) else ""
  while finer.ends_with("0") { _ = finer.pop() }
  ExactTime { moment: shifted + four_centuries * (year / 400 - 5), finer }
}

// No event lies between a time and this, so it bounds the same trips.
fn ExactTime.rounded_up(self) -> Moment {
  if @finer.is_empty() { @moment } else { @moment + 1us }
}
