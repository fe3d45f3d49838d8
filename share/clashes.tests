import ./timetable { Trip, trip, weekdays }
import ./week { Day, clock_text, day_of }

fn times(inner: [Trip], outer: [Trip]) -> List<Text> {
  between(Timetable { trips: inner }, Timetable { trips: outer }).map(clash => {
    "{day_of(clash.at).short} {clock_text(clash.at)} {clash.direction.name}"
  })
}

test "a long day outside a short one is calm, and the other way round it isn't" {
  result = fit(weekdays("08:00", "19:00"), weekdays("09:00", "17:00"))
  expect result == Fit { as_inner: 10, as_outer: 0 }
  expect result.calmest() is :outer and result.fewest_moves() == 0
}

test "a car that stays at home is calm inside, and always in the way outside" {
  expect fit(Timetable {}, weekdays("09:00", "17:00")) == Fit { as_inner: 0, as_outer: 10 }
}

test "cars that move in the same minute don't clash, but a minute apart they do" {
  inner = [trip(:monday, "09:00", "17:00")]
  expect times(inner, [trip(:monday, "09:00", "17:00")]).is_empty()
  expect times(inner, [trip(:monday, "17:00", "09:00"), trip(:sunday, "17:00", "09:00")]).is_empty()
  expect times(inner, [trip(:monday, "09:01", "16:59")])
    == ["Mon 9:00 am leaving", "Mon 5:00 pm returning"]
}

test "a night shift runs into the next day, and Sunday's into Monday" {
  night = [trip(:sunday, "22:00", "06:00")]
  expect times([trip(:monday, "05:00", "07:00")], night) == ["Mon 7:00 am returning"]
  expect times([trip(:sunday, "05:00", "07:00")], night).size == 2
  expect times(night, []) == ["Mon 6:00 am returning", "Sun 10:00 pm leaving"]
}

// ## Against a slow model

type Hour = Int where 0 <= it < 24
type Hours = Int where 1 <= it < 24
data Outing { day: Day, hour: Hour, hours: Hours }

// Keeps the outings that one car could make, as hours of the week.
fn possible(outings: [Outing]) -> List<(Int, Int)> {
  var kept = List<(Int, Int)>(), is_taken = [false; 168]
  for outing in outings {
    start = Int(outing.day) * 24 + outing.hour
    hours = List.filled_by(outing.hours + 1, i => (start + i) % 168)
    if hours.any(hour => is_taken[hour]) { continue }
    for hour in hours { is_taken[hour] = true }
    kept.push((start, (start + outing.hours) % 168))
  }

  kept
}

fn as_timetable(spans: [(Int, Int)]) -> Timetable {
  Timetable {
    trips: spans.map(((start, end)) => {
      trip(Day.all[start / 24], "{(start % 24).zero_pad(2)}:00", "{(end % 24).zero_pad(2)}:00")
    }),
  }
}

// Watches the bay hour by hour. The first week is only to learn where the outer car starts.
fn watch_bay(inner: [(Int, Int)], outer: [(Int, Int)]) -> List<Movement> {
  var seen = List<Movement>(), is_blocked = true
  for is_counting in [false, true] {
    for hour in 0..168 {
      if outer.any(span => span.0 == hour) { is_blocked = false }
      for (start, end) in inner {
        if not (is_counting and is_blocked) { break }
        if start == hour { seen.push(Movement { at: hour * 60, direction: :leaving }) }
        if end == hour { seen.push(Movement { at: hour * 60, direction: :returning }) }
      }

      if outer.any(span => span.1 == hour) { is_blocked = true }
    }
  }

  seen
}

test "the clashes are those that a guard at the bay would see" (a: List<Outing>, b: List<Outing>) {
  (inner, outer) = (possible(a), possible(b))
  expect between(as_timetable(inner), as_timetable(outer)) == watch_bay(inner, outer)
  expect count(as_timetable(inner), as_timetable(outer)) == watch_bay(inner, outer).size
}
