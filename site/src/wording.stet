// How numbers and seats are put into words.
import ./rules/lineup { row_of, side_of }

// Gives "+0.4" or "−0.4", with no sign on what rounds to zero.
pub fn signed(seconds: F64) -> Text {
  digits = seconds.abs().to_fixed(1)
  if digits == "0.0" { digits } else if seconds > 0.0 { "+{digits}" } else { "−{digits}" }
}

pub fn percent(chance: F64) -> Text { "{(100.0 * chance).to_fixed(0)}%" }

pub fn seat_name(seat: Int) -> Text { "row {row_of(seat)} {side_of(seat).name}" }

expect [0.44, -0.46, -0.04].map(seconds => signed(seconds)) == ["+0.4", "−0.5", "0.0"]
expect seat_name(5) == "row 3 right"
