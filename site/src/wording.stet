// Phrases that several screens use.
import ../../share/clashes { Position, Tally }

pub fn moves_a_week(moves: Int) -> Text {
  if moves == 0 { "No moves" } else { "{moves.with_noun("move", "moves")} a week" }
}

pub fn close_calls_a_week(close_calls: Int) -> Text {
  if close_calls == 0 { return "No close calls" }
  "{close_calls.with_noun("close call", "close calls")} a week"
}

// Both counts, for the middle of a sentence.
pub fn moves_and_close_calls(tally: Tally) -> Text {
  close_calls = tally.close_calls.with_noun("close call", "close calls")
  match (tally.moves, tally.close_calls) {
    (0, 0) => "no moves and no close calls"
    (0, _) => "no moves, but {close_calls} a week"
    (_, 0) => "{moves_a_week(tally.moves)} and no close calls"
    else => "{tally.moves.with_noun("move", "moves")} and {close_calls} a week"
  }
}

pub table place(position: Position) -> Str {
  :inner => "inside"
  :outer => "outside"
}

pub const what_partners_see = "Partners see each other's phone number and plate. Once you have a bay, you'll both see the time of each clash and close call, which is when the inner car leaves or returns."

// This goes wherever the page says that a timetable is private.
pub const privacy_warning = "Even so, a determined neighbor or partner could work out your usual times from the clashes and close calls, and your leeway too."
