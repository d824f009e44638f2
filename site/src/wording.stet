// How numbers and seats are put into words.
import ./rules/book { Book }
import ./rules/lineup { row_of, side_of }
import ./rules/paddler { PaddlerId }

// Gives "+0.4" or "−0.4", with no sign on what rounds to zero.
pub fn signed(seconds: F64) -> Text {
  digits = seconds.abs().to_fixed(1)
  if digits == "0.0" { digits } else if seconds > 0.0 { "+{digits}" } else { "−{digits}" }
}

pub fn percent(chance: F64) -> Text { "{(100.0 * chance).to_fixed(0)}%" }

pub fn seat_name(seat: Int) -> Text { "row {row_of(seat)} {side_of(seat).name}" }

pub fn names(book: Book, ids: [PaddlerId]) -> Text { listed(ids.map(id => book.name_of(id))) }

// Gives "piece 3" or "pieces 1, 2 & 4".
pub fn piece_names(positions: [Int]) -> Text {
  "{if positions.size == 1 { "piece" } else { "pieces" }} {listed(positions.map(at => "{at + 1}"))}"
}

fn listed(all: [Text]) -> Text {
  if all.size <= 2 {
    all.join(" & ")
  } else {
    "{all[..all.size - 1].join(", ")} & {all[all.size - 1]}"
  }
}

pub fn crew_change(book: Book, came_in: [PaddlerId], went_out: [PaddlerId]) -> Text {
  if came_in.size > 3 or went_out.size > 3 { return "{came_in.size} in, {went_out.size} out" }
  match (came_in.is_empty(), went_out.is_empty()) {
    (true, true) => "Same crew"
    (true, false) => "Without {names(book, went_out)}"
    (false, true) => "With {names(book, came_in)}"
    (false, false) => "{names(book, came_in)} for {names(book, went_out)}"
  }
}

// Gives "0.8 s faster", with the hundredths only if there are any.
pub fn faster_or_slower(seconds_saved: F64) -> Text {
  hundredths = seconds_saved.abs().to_fixed(2)
  digits = hundredths.strip_suffix("0") else hundredths
  if digits == "0.0" {
    "No faster"
  } else {
    "{digits} s {if seconds_saved > 0.0 { "faster" } else { "slower" }}"
  }
}

expect [0.8, -1.25, 0.0].map(seconds => faster_or_slower(seconds))
  == ["0.8 s faster", "1.25 s slower", "No faster"]

expect [0.44, -0.46, -0.04].map(seconds => signed(seconds)) == ["+0.4", "−0.5", "0.0"]
expect seat_name(5) == "row 3 right"
