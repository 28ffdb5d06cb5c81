// Lengths of time, as the options and a history write them.
import cli

data TimeOperand { time: Duration }

TimeOperand is cli.Cli { time as "TIME" }

// This reads it just as `--interval` is read. `time.parse_duration` would also take a negative
// time, and round off one that's finer than a microsecond.
pub fn parse(text: Str) -> Duration? {
  operand = cli.parse<TimeOperand>("bloomsweep", ["--", text]) catch _ { return none }
  operand.time
}

// Whether a time is refused only for its size. The library doesn't say, so this tries a smaller
// one.
pub fn is_too_large(text: Str) -> Bool { parse(text) is none and parse(shrunk(text)) is not none }

// Cuts each long whole number down to a 1 and its last three digits. So a negative time stays
// negative, and one that's finer than a microsecond stays so.
fn shrunk(text: Str) -> Text {
  var result = "", at = 0
  for run in text.bytes.chunks_by(byte => byte.is_digit()) {
    part = text[at..at + run.size]
    is_long_number = run[0].is_digit() and run.size > 3 and not result.ends_with(".")
    result.add(if is_long_number { "1{part.last_bytes(3)}" } else { part })
    at += run.size
  }

  result
}
