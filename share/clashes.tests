import ./timetable { Leeway, one_trip, trip, weekdays, with_leeway }
import ./week { Day, clock_text, day_of }

fn times(inner: [Trip], outer: [Trip]) -> List<Text> {
  between(Timetable { trips: inner }, Timetable { trips: outer }).map(describe)
}

fn describe(movement: Movement) -> Text {
  "{day_of(movement.at).short} {clock_text(movement.at)} {movement.direction.name}"
}

pub fn moves(number: Int, close_calls: Int = 0) -> Tally { Tally { moves: number, close_calls } }

test "a long day outside a short one is calm, and the other way round it isn't" {
  result = fit(weekdays("08:00", "19:00"), weekdays("09:00", "17:00"))
  expect result == Fit { as_inner: moves(10), as_outer: moves(0) }
  expect result.calmest() is :outer and result.tally(:outer) == moves(0)
}

test "a car that stays at home is calm inside, and always in the way outside" {
  expect fit(Timetable {}, weekdays("09:00", "17:00"))
    == Fit { as_inner: moves(0), as_outer: moves(10) }
}

test "cars that move in the same minute don't clash, but a minute apart they do" {
  inner = [trip(:monday, "09:00", "17:00")]
  expect times(inner, [trip(:monday, "09:00", "17:00")]).is_empty()
  expect times(inner, [trip(:monday, "17:00", "09:00"), trip(:sunday, "17:00", "09:00")]).is_empty()
  expect times(inner, [trip(:monday, "09:01", "16:59")])
    == ["Mon 9:00 am leaving", "Mon 5:00 pm returning"]
}

test "a night shift runs into the next day, and Sunday's into Monday" {
  night = [trip(:sunday, "22:00", "06:00")]
  expect times([trip(:monday, "05:00", "07:00")], night) == ["Mon 7:00 am returning"]
  expect times([trip(:sunday, "05:00", "07:00")], night).size == 2
  expect times(night, []) == ["Mon 6:00 am returning", "Sun 10:00 pm leaving"]
}

// ## Close calls

// The moves and close calls of an inner car that's out on Monday from 9:00 to 18:00.
fn behind_nine_to_six(leaves: Str, returns: Str) -> (Int, List<Text>) {
  inner = with_leeway(one_trip(:monday, "09:00", "18:00"))
  outer = with_leeway(one_trip(:monday, leaves, returns))
  (count(inner, outer), close_calls_between(inner, outer).map(describe))
}

test behind_nine_to_six {
  "08:40", "18:40" => (0, [])
  "08:41", "18:40" => (0, ["Mon 9:00 am leaving"])
  "08:41", "18:39" => (0, ["Mon 9:00 am leaving", "Mon 6:00 pm returning"])
  "09:01", "18:39" => (1, ["Mon 6:00 pm returning"])
}

test "the same hours with no leeway have no moves and no close calls" {
  week = one_trip(:monday, "09:00", "18:00")
  expect count(week, week) == 0 and close_calls_between(week, week).is_empty()
}

// The close calls of an inner car with this leeway, which leaves soon after Sunday's midnight.
fn after_midnight(leaving: LeewayMinutes, returning: LeewayMinutes) -> List<Text> {
  inner = with_leeway(one_trip(:monday, "00:10", "05:00"), leaving, returning)
  outer = with_leeway(one_trip(:sunday, "23:50", "06:00"), 15, 0)
  expect count(inner, outer) == 0
  close_calls_between(inner, outer).map(describe)
}

test after_midnight {
  10, 60 => ["Mon 12:10 am leaving"]
  5, 60  => []
  5, 61  => ["Mon 5:00 am returning"]
}

test "a movement that's near both ends of a short trip is one close call" {
  inner = with_leeway(one_trip(:sunday, "23:55", "09:00"), 120, 0)
  outer = with_leeway(one_trip(:sunday, "23:50", "00:05"), 120, 120)
  expect close_calls_between(inner, outer).map(describe) == ["Sun 11:55 pm leaving"]
}

test "fewer moves are calmer, and with equal moves, fewer close calls" {
  expect Fit { as_inner: moves(1), as_outer: moves(0, close_calls: 40) }.calmest() is :outer
  expect Fit { as_inner: moves(1, close_calls: 1), as_outer: moves(1) }.calmest() is :outer
  expect Fit { as_inner: moves(1), as_outer: moves(1, close_calls: 1) }.calmest() is :inner
  expect Fit { as_inner: moves(1), as_outer: moves(1) }.calmest() is :inner
}

// ## Against a slow model

type Hour = Int where 0 <= it < 24
type Hours = Int where 1 <= it < 24
data Outing { day: Day, hour: Hour, hours: Hours }

// Keeps the outings that one car could make, as hours of the week.
fn possible(outings: [Outing]) -> List<(Int, Int)> {
  var kept = List<(Int, Int)>(), is_taken = [false; 168]
  for outing in outings {
    start = Int(outing.day) * 24 + outing.hour
    hours = List.filled_by(outing.hours + 1, i => (start + i) % 168)
    if hours.any(hour => is_taken[hour]) { continue }
    for hour in hours { is_taken[hour] = true }
    kept.push((start, (start + outing.hours) % 168))
  }

  kept
}

fn as_timetable(spans: [(Int, Int)]) -> Timetable {
  Timetable {
    trips: spans.map(((start, end)) => {
      trip(Day.all[start / 24], "{(start % 24).zero_pad(2)}:00", "{(end % 24).zero_pad(2)}:00")
    }),
  }
}

// Watches the bay hour by hour. The first week is only to learn where the outer car starts.
fn watch_bay(inner: [(Int, Int)], outer: [(Int, Int)]) -> List<Movement> {
  var seen = List<Movement>(), is_blocked = true
  for is_counting in [false, true] {
    for hour in 0..168 {
      if outer.any(span => span.0 == hour) { is_blocked = false }
      for (start, end) in inner {
        if not (is_counting and is_blocked) { break }
        if start == hour { seen.push(Movement { at: hour * 60, direction: :leaving }) }
        if end == hour { seen.push(Movement { at: hour * 60, direction: :returning }) }
      }

      if outer.any(span => span.1 == hour) { is_blocked = true }
    }
  }

  seen
}

test "the clashes are those that a guard at the bay would see" (a: List<Outing>, b: List<Outing>) {
  (inner, outer) = (possible(a), possible(b))
  expect between(as_timetable(inner), as_timetable(outer)) == watch_bay(inner, outer)
  expect count(as_timetable(inner), as_timetable(outer)) == watch_bay(inner, outer).size
}

// Whether the inner car, moving at this hour, could find the outer one parked. It tries each driver
// early and late, with the outer car's trip in this week and the last.
fn may_be_blocked(hour: Int, margin: Int, outer: [(Int, Int)], leeway: Leeway) -> Bool {
  List.filled_by(2 * margin + 1, i => i - margin).any(late => {
    [-leeway.leaving, leeway.leaving].any(leaves_late => {
      [-leeway.returning, leeway.returning].any(returns_late => {
        not outer.any(((start, end)) => {
          [start - 168, start].any(from => {
            to = from + (end - start + 168) % 168
            from * 60 + leaves_late <= hour * 60 + late <= to * 60 + returns_late
          })
        })
      })
    })
  })
}

test "the close calls are the other times when running early or late could block the way" (
  a: List<Outing>,
  b: List<Outing>,
  inners: Leeway,
  outers: Leeway,
) {
  (inner, outer) = (possible(a), possible(b))
  var expected = List<Movement>()
  for (start, end) in inner {
    if may_be_blocked(start, inners.leaving, outer, outers) {
      expected.push(Movement { at: start * 60, direction: :leaving })
    }

    if may_be_blocked(end, inners.returning, outer, outers) {
      expected.push(Movement { at: end * 60, direction: :returning })
    }
  }

  clashes = watch_bay(inner, outer)
  expected.retain(movement => not clashes.has(movement))
  inside = Timetable { ..as_timetable(inner), leeway: inners }
  outside = Timetable { ..as_timetable(outer), leeway: outers }
  expect close_calls_between(inside, outside) == expected.sorted_by(movement => movement.at)
  expect close_call_count(inside, outside) == expected.size and between(inside, outside) == clashes
}
