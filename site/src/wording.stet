// Phrases that several screens use.
import ../../share/clashes { Position }

pub fn moves_a_week(moves: Int) -> Text {
  if moves == 0 { "No moves" } else { "{moves.with_noun("move", "moves")} a week" }
}

pub table place(position: Position) -> Str {
  :inner => "inside"
  :outer => "outside"
}

pub const what_partners_see = "Partners see each other's phone number and plate. Once you have a bay, you'll both see the time of each clash, which is when the inner car leaves or returns."

// This goes wherever the page says that a timetable is private.
pub const privacy_warning =
  "Even so, a determined neighbor or partner could work out your usual times from the clashes."
