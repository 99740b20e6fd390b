// Lengths of time, as a stage manager writes them.

pub type Seconds = u32

// Reads "45", "45s" or "1:30".
pub fn parse(text: Str) -> Seconds? {
  (first, rest) = text.trim().cut(':')
  some(second) = rest else return Seconds.of(try first.trim_suffix("s").to_u64())
  minutes = try u32.of(try first.to_u64())
  extra = try second.to_u64()
  if second.size != 2 or extra >= 60 { return none }
  Seconds.of(Int(minutes) * 60 + Int(extra))
}

// Returns minutes and seconds, as in "1:05".
pub fn show(seconds: Int) -> Text {
  require seconds >= 0

  "{seconds / 60}:{(seconds % 60).zero_pad(2)}"
}

test "a time is seconds, or minutes and seconds" {
  expect parse("45") == 45 and parse(" 45s ") == 45 and parse("1:30") == 90 and parse("0") == 0
  expect show(65) == "1:05" and show(0) == "0:00" and show(7200) == "120:00"
}

test "a time that's neither seconds nor minutes and seconds is refused" {
  expect parse(each("", "-5", "1:5", "1:60", ":30", "1.5", "soon", "1:00:00", "99999999999"))
    is none
}

test "a time reads back as it's shown" (seconds: Seconds) { expect parse(show(seconds)) == seconds }
