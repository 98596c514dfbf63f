// Lengths of time, as they're written on a developing chart.

// Writes 450 as "7:30". The minutes go on past 59, as they do on a chart.
pub fn show(seconds: Int) -> Text {
  sign = if seconds < 0 { "−" } else { "" }
  "{sign}{seconds.abs() / 60}:{(seconds.abs() % 60).zero_pad(2)}"
}

// Writes 450 as "7 min 30 s", which can't be taken for a time of day.
pub fn spell(seconds: Int) -> Text {
  if seconds < 60 { return "{seconds} s" }
  if seconds % 60 == 0 { "{seconds / 60} min" } else { "{seconds / 60} min {seconds % 60} s" }
}

// Reads "7:30", or "7" for whole minutes. "7.30" is refused, since people mean two things by it.
pub fn parse(text: Str) -> Int? {
  (before, after) = text.trim().cut(':')
  whole = Int(try u16.of(try before.parse_digits(10))) * 60
  digits = after else return whole
  seconds = Int(try u8.of(try digits.parse_digits(10)))
  if digits.size == 2 and seconds < 60 { whole + seconds } else { none }
}
