// How a save changed the clashes and close calls that one partner sees, and the words for that.
import ../share/clashes { Movement }
import ../share/week { clock_text, day_of }
import ./access { SharedWeek }

const most_named = 6

// Each list runs from Monday on. A time that has changed its kind is only under the new one.
pub data ChangedTimes {
  new_clashes: List<Movement>,
  new_close_calls: List<Movement>,
  gone: List<Movement>,
}

pub fn between(earlier: SharedWeek, later: SharedWeek) -> ChangedTimes {
  claim every time: Movement {
    (was_clash, is_clash) = (earlier.clashes.has(time), later.clashes.has(time))
    (was_close, is_close) = (earlier.close_calls.has(time), later.close_calls.has(time))
    result.new_clashes.has(time) == (is_clash and not was_clash)
      and result.new_close_calls.has(time) == (is_close and not was_close)
      and result.gone.has(time) == ((was_clash or was_close) and not (is_clash or is_close))
  }

  ChangedTimes {
    new_clashes: later.clashes.filter(time => not earlier.clashes.has(time)),
    new_close_calls: later.close_calls.filter(time => not earlier.close_calls.has(time)),
    gone: (earlier.clashes + earlier.close_calls)
      .filter(time => not later.clashes.has(time) and not later.close_calls.has(time))
      .sorted_by(time => time.at),
  }
}

// What follows a notice's first sentence.
pub fn ChangedTimes.parts(self) -> List<Text> {
  [("New clashes", @new_clashes), ("New close calls", @new_close_calls), ("Gone", @gone)]
    .filter(((_, times)) => not times.is_empty())
    .map(((heading, times)) => "{heading}: {list_text(times)}.")
}

fn list_text(times: [Movement]) -> Text {
  named = times[..min(times.size, most_named)].map(time_text).join(", ")
  if times.size > most_named { "{named} and {times.size - most_named} more" } else { named }
}

fn time_text(time: Movement) -> Text {
  "{day_of(time.at).short} {clock_text(time.at)} ({time.direction.name})"
}
