// Times as a stopwatch shows them.

// A time in hundredths of a second.
pub type Time = Int where 1 <= it < 100 * 60 * 100

// Reads "2:03.4" or "123.4". A phone's number pad has no colon, so "2.03.4" is read too, and so is
// a comma in place of a point.
pub fn read_time(typed: Str) -> Time? {
  text = with_colon(typed.trim().replace(",", "."))
  (first, after_colon) = text.cut(':')
  seconds = after_colon else return Time.of(try read_hundredths(first))

  // "2:3" could mean 2:03 or 2:30.
  if seconds.cut('.').0.size != 2 { return none }
  hundredths = try read_hundredths(seconds)
  if hundredths >= 6000 { return none }
  Time.of(try read_digits(first) * 6000 + hundredths)
}

fn with_colon(text: Str) -> Text {
  (minutes, some(rest)) = text.cut('.') else return text
  if rest.has('.') { "{minutes}:{rest}" } else { text }
}

fn read_hundredths(text: Str) -> Int? {
  (whole, after_point) = text.cut('.')
  fraction = after_point else "0"
  if fraction.size > 2 { return none }
  try read_digits(whole) * 100 + try read_digits(fraction) * if fraction.size == 1 { 10 } else { 1 }
}

// No part of a Time has more than four digits, and refusing longer ones rules out an overflow.
fn read_digits(text: Str) -> Int? {
  if text.size > 4 { return none }
  Int(try text.parse_digits(10))
}

pub fn show_time(time: Time) -> Text {
  fraction = if time % 10 == 0 { "{time % 100 / 10}" } else { (time % 100).zero_pad(2) }
  "{time / 6000}:{(time % 6000 / 100).zero_pad(2)}.{fraction}"
}
