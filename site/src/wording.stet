// Phrases that several screens use.
import ../../share/clashes { Position }

pub fn moves_a_week(moves: Int) -> Text {
  if moves == 0 { "No moves" } else { "{moves.with_noun("move", "moves")} a week" }
}

pub table place(position: Position) -> Str {
  :inner => "inside"
  :outer => "outside"
}
