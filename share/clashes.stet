// In a long, narrow bay the outer car blocks the inner one. A clash is a time when it has to be
// moved.
import ./timetable { Timetable }
import ./week { WeekMinute }

pub type Direction = leaving | returning

// A time when a car leaves or returns.
pub data Movement { at: WeekMinute, direction: Direction }

// Returns the inner car's movements that the outer one is in the way of, from Monday on.
pub fn between(inner: Timetable, outer: Timetable) -> List<Movement> {
  // Nobody finds their way blocked at a time that they weren't told of.
  claim every trip in inner.trips {
    if outer.is_parked_at(trip.start()) {
      result.has(Movement { at: trip.start(), direction: :leaving })
    }
  }

  claim every trip in inner.trips {
    if outer.is_parked_at(trip.end()) {
      result.has(Movement { at: trip.end(), direction: :returning })
    }
  }

  // Nobody is asked to move a car that isn't there, or for a trip that isn't made.
  claim every clash in result { outer.is_parked_at(clash.at) }
  claim every clash in result {
    any trip in inner.trips {
      clash.at == if clash.direction is :leaving { trip.start() } else { trip.end() }
    }
  }

  // The number that's shown beforehand is the number of times that are listed afterward.
  claim result.size == count(inner, outer)

  departures = inner.trips
    .filter(trip => outer.is_parked_at(trip.start()))
    .map(trip => Movement { at: trip.start(), direction: :leaving })
  returns = inner.trips
    .filter(trip => outer.is_parked_at(trip.end()))
    .map(trip => Movement { at: trip.end(), direction: :returning })
  (departures + returns).sorted_by(clash => clash.at)
}

pub fn count(inner: Timetable, outer: Timetable) -> Int {
  inner.trips.count(trip => outer.is_parked_at(trip.start()))
    + inner.trips.count(trip => outer.is_parked_at(trip.end()))
}

// This is the app's promise. If the outer car always leaves first and returns last, there's no
// clash.
pub proof fn nose_to_tail_is_calm(inner: Timetable, outer: Timetable) {
  require every short in inner.trips {
    any long in outer.trips { long.covers(short.start()) and long.covers(short.end()) }
  }

  claim count(inner, outer) == 0
}

// ## Trying both positions

pub type Position = inner | outer

pub fn Position.opposite(self) -> Position {
  if self is :inner { :outer } else { :inner }
}

// How many clashes a week one resident would have with another, by where the first of them parks.
pub data Fit { as_inner: Int, as_outer: Int }

pub fn fit(mine: Timetable, theirs: Timetable) -> Fit {
  Fit { as_inner: count(mine, theirs), as_outer: count(theirs, mine) }
}

pub fn Fit.moves(self, position: Position) -> Int {
  if position is :inner { @as_inner } else { @as_outer }
}

pub fn Fit.calmest(self) -> Position {
  claim every other: Position { @moves(result) <= @moves(other) }

  if @as_inner <= @as_outer { :inner } else { :outer }
}

pub fn Fit.fewest_moves(self) -> Int { @moves(@calmest()) }

// Two neighbors are never told different numbers for the same arrangement.
pub proof fn both_see_the_same(mine: Timetable, theirs: Timetable, position: Position) {
  claim fit(mine, theirs).moves(position) == fit(theirs, mine).moves(position.opposite())
}
