// In a long, narrow bay the outer car blocks the inner one. A clash is a time when it has to be
// moved, and a close call is one when it may have to be, if someone runs early or late.
import ./timetable { LeewayMinutes, Timetable, Trip }
import ./week { WeekMinute, minutes_a_week }

pub type Direction = leaving | returning

// A time when a car leaves or returns.
pub data Movement { at: WeekMinute, direction: Direction }

// Returns the inner car's movements that the outer one is in the way of, from Monday on.
pub fn between(inner: Timetable, outer: Timetable) -> List<Movement> {
  // Nobody finds their way blocked at a time that they weren't told of.
  claim every trip in inner.trips {
    if outer.is_parked_at(trip.start()) {
      result.has(Movement { at: trip.start(), direction: :leaving })
    }
  }

  claim every trip in inner.trips {
    if outer.is_parked_at(trip.end()) {
      result.has(Movement { at: trip.end(), direction: :returning })
    }
  }

  // Nobody is asked to move a car that isn't there, or for a trip that isn't made.
  claim every clash in result { outer.is_parked_at(clash.at) }
  claim every clash in result {
    any trip in inner.trips {
      clash.at == if clash.direction is :leaving { trip.start() } else { trip.end() }
    }
  }

  // The number that's shown beforehand is the number of times that are listed afterward.
  claim result.size == count(inner, outer)

  departures = inner.trips
    .filter(trip => outer.is_parked_at(trip.start()))
    .map(trip => Movement { at: trip.start(), direction: :leaving })
  returns = inner.trips
    .filter(trip => outer.is_parked_at(trip.end()))
    .map(trip => Movement { at: trip.end(), direction: :returning })
  (departures + returns).sorted_by(clash => clash.at)
}

pub fn count(inner: Timetable, outer: Timetable) -> Int {
  inner.trips.count(trip => outer.is_parked_at(trip.start()))
    + inner.trips.count(trip => outer.is_parked_at(trip.end()))
}

// This is the app's promise. If the outer car always leaves first and returns last, there's no
// clash.
pub proof fn nose_to_tail_is_calm(inner: Timetable, outer: Timetable) {
  require every short in inner.trips {
    any long in outer.trips { long.covers(short.start()) and long.covers(short.end()) }
  }

  claim count(inner, outer) == 0
}

// ## Close calls

// Returns the inner car's movements that don't clash but aren't safe, from Monday on.
pub fn close_calls_between(inner: Timetable, outer: Timetable) -> List<Movement> {
  // They're just the departures and returns that the outer car usually clears, but may not.
  claim every call in result {
    is_made_by(inner, call)
      and not outer.is_parked_at(call.at)
      and not is_safe(outer, call.at, leeway_for(inner, call))
  }

  claim every trip in inner.trips {
    outer.is_parked_at(trip.start())
      or is_safe(outer, trip.start(), inner.leeway.leaving)
      or result.has(Movement { at: trip.start(), direction: :leaving })
  }

  claim every trip in inner.trips {
    outer.is_parked_at(trip.end())
      or is_safe(outer, trip.end(), inner.leeway.returning)
      or result.has(Movement { at: trip.end(), direction: :returning })
  }

  claim result.size == close_call_count(inner, outer)

  departures = inner.trips
    .filter(trip => is_close(outer, trip.start(), inner.leeway.leaving))
    .map(trip => Movement { at: trip.start(), direction: :leaving })
  returns = inner.trips
    .filter(trip => is_close(outer, trip.end(), inner.leeway.returning))
    .map(trip => Movement { at: trip.end(), direction: :returning })
  (departures + returns).sorted_by(call => call.at)
}

pub fn close_call_count(inner: Timetable, outer: Timetable) -> Int {
  inner.trips.count(trip => is_close(outer, trip.start(), inner.leeway.leaving))
    + inner.trips.count(trip => is_close(outer, trip.end(), inner.leeway.returning))
}

// The times that an inner partner agrees to show, with the clashes first.
pub fn both_kinds(inner: Timetable, outer: Timetable) -> List<Movement> {
  claim every time: Movement {
    result.has(time)
      == (between(inner, outer).has(time) or close_calls_between(inner, outer).has(time))
  }

  between(inner, outer) + close_calls_between(inner, outer)
}

fn is_close(outer: Timetable, minute: WeekMinute, margin: LeewayMinutes) -> Bool {
  claim result == (not outer.is_parked_at(minute) and not is_safe(outer, minute, margin))

  not outer.is_parked_at(minute) and not outer.is_surely_out(minute, margin)
}

spec fn is_made_by(inner: Timetable, movement: Movement) -> Bool {
  any trip in inner.trips {
    movement.at == if movement.direction is :leaving { trip.start() } else { trip.end() }
  }
}

spec fn leeway_for(inner: Timetable, movement: Movement) -> Int {
  if movement.direction is :leaving { inner.leeway.leaving } else { inner.leeway.returning }
}

// The claims count minutes on past Sunday night, so Monday can follow a trip that began on Sunday.
spec fn time_during(trip: Trip, minute: WeekMinute) -> Int {
  if minute < trip.start() { minute + minutes_a_week } else { minute }
}

spec fn usual_return(trip: Trip) -> Int {
  if trip.end() < trip.start() { trip.end() + minutes_a_week } else { trip.end() }
}

spec fn is_safe(outer: Timetable, minute: WeekMinute, margin: Int) -> Bool {
  any trip in outer.trips {
    time_during(trip, minute) - margin >= trip.start() + outer.leeway.leaving
      and time_during(trip, minute) + margin <= usual_return(trip) - outer.leeway.returning
  }
}

// While both keep within their leeway, a movement that wasn't counted finds the outer car away.
// `inner_late`, `leaves_late` and `returns_late` are in minutes, and are negative for early.
pub proof fn nobody_is_surprised(
  inner: Timetable,
  outer: Timetable,
  movement: Movement,
  inner_late: Int,
  leaves_late: fn(Trip) -> Int,
  returns_late: fn(Trip) -> Int,
) {
  require is_made_by(inner, movement) and inner_late.abs() <= leeway_for(inner, movement)
  require every trip in outer.trips {
    leaves_late(trip).abs() <= outer.leeway.leaving
      and returns_late(trip).abs() <= outer.leeway.returning
  }

  claim between(inner, outer).has(movement)
    or close_calls_between(inner, outer).has(movement)
    or any trip in outer.trips {
      trip.start() + leaves_late(trip)
        <= time_during(trip, movement.at) + inner_late
        <= usual_return(trip) + returns_late(trip)
    }

  prove between(inner, outer).has(movement) or not outer.is_parked_at(movement.at)
  prove outer.is_parked_at(movement.at)
    or close_calls_between(inner, outer).has(movement)
    or is_safe(outer, movement.at, leeway_for(inner, movement))
}

// So timetables that were saved before there was any leeway keep their counts and their times.
pub proof fn no_leeway_is_never_close(inner: Timetable, outer: Timetable) {
  require inner.leeway.leaving == 0 and inner.leeway.returning == 0 and outer.leeway == inner.leeway

  claim close_call_count(inner, outer) == 0
}

// ## Trying both positions

pub type Position = inner | outer

pub fn Position.opposite(self) -> Position {
  if self is :inner { :outer } else { :inner }
}

// How many clashes and close calls there are in a week.
pub data Tally { moves: Int, close_calls: Int }

pub fn tally(inner: Timetable, outer: Timetable) -> Tally {
  Tally { moves: count(inner, outer), close_calls: close_call_count(inner, outer) }
}

pub fn Tally.total(self) -> Int { @moves + @close_calls }

pub fn Tally.is_calmer_than(self, other: Tally) -> Bool {
  claim result
    == (@moves < other.moves or (@moves == other.moves and @close_calls < other.close_calls))

  (@moves, @close_calls) < (other.moves, other.close_calls)
}

// What one resident would have with another, by where the first of them parks.
pub data Fit { as_inner: Tally, as_outer: Tally }

pub fn fit(mine: Timetable, theirs: Timetable) -> Fit {
  Fit { as_inner: tally(mine, theirs), as_outer: tally(theirs, mine) }
}

pub fn Fit.tally(self, position: Position) -> Tally {
  if position is :inner { @as_inner } else { @as_outer }
}

pub fn Fit.calmest(self) -> Position {
  claim every other: Position { @tally(result).moves <= @tally(other).moves }
  claim every other: Position { not @tally(other).is_calmer_than(@tally(result)) }

  if @as_outer.is_calmer_than(@as_inner) { :outer } else { :inner }
}

// Two neighbors are never told different numbers for the same arrangement.
pub proof fn both_see_the_same(mine: Timetable, theirs: Timetable, position: Position) {
  claim fit(mine, theirs).tally(position) == fit(theirs, mine).tally(position.opposite())
}
