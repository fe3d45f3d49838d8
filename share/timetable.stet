// When a car is away in a usual week. At all other times it's parked.
import time
import ./week { Day, WeekMinute, minutes_a_day, minutes_a_week, minutes_until }

pub type ClockTime = time.TimeOfDay
  where it.second == 0 and it.ms == 0, "Enter a time in hours and minutes."

// If `returns` is earlier than `leaves`, the car comes back on the next day.
pub data Trip { day: Day, leaves: ClockTime, returns: ClockTime }

pub const max_trips = 21

pub type LeewayMinutes = Int where 0 <= it <= 120, "Enter whole minutes, from 0 to 120."

// How early or late the driver may be, on any of their trips.
pub data Leeway { leaving: LeewayMinutes, returning: LeewayMinutes }

pub data Timetable { trips: List<Trip> = [], leeway: Leeway = Leeway { leaving: 0, returning: 0 } }

fn minute_of_day(clock: ClockTime) -> Int { clock.hour * 60 + clock.minute }

pub fn Trip.is_overnight(self) -> Bool { minute_of_day(@returns) < minute_of_day(@leaves) }

pub fn Trip.start(self) -> WeekMinute {
  claim result / minutes_a_day == Int(@day)
  claim result % minutes_a_day == @leaves.hour * 60 + @leaves.minute

  Int(@day) * minutes_a_day + minute_of_day(@leaves)
}

pub fn Trip.end(self) -> WeekMinute {
  // It's the first time, from the start on, that the clock shows `returns`.
  claim result % minutes_a_day == @returns.hour * 60 + @returns.minute
  claim minutes_until(@start(), result) < minutes_a_day

  day = if @is_overnight() { (Int(@day) + 1) % 7 } else { Int(@day) }
  day * minutes_a_day + minute_of_day(@returns)
}

pub fn Trip.length(self) -> WeekMinute { minutes_until(@start(), @end()) }

// A trip includes its first and last minutes, since the driver is at the wheel then.
pub fn Trip.covers(self, minute: WeekMinute) -> Bool {
  claim result
    == if @start() <= @end() {
      @start() <= minute <= @end()
    } else {
      minute >= @start() or minute <= @end()
    }

  minutes_until(@start(), minute) <= @length()
}

pub fn Timetable.is_parked_at(self, minute: WeekMinute) -> Bool {
  claim result == every trip in @trips { not trip.covers(minute) }

  not @trips.any(trip => trip.covers(minute))
}

// Whether one trip is sure to cover the time from `margin` before this minute to `margin` after it,
// even if the driver leaves late and returns early.
pub fn Timetable.is_surely_out(self, minute: WeekMinute, margin: LeewayMinutes) -> Bool {
  @trips.any(trip => {
    since_start = minutes_until(trip.start(), minute)
    since_start - margin >= @leeway.leaving
      and since_start + margin <= trip.length() - @leeway.returning
  })
}

// Whether one car could make all of these trips.
pub fn Timetable.is_possible(self) -> Bool {
  @trips.size <= max_trips and @trips.all(trip => trip.length() > 0 and not @is_out_before(trip))
}

// Whether the car would still be out when this trip starts. Every trip covers its own start.
fn Timetable.is_out_before(self, trip: Trip) -> Bool {
  @trips.count(other => other.covers(trip.start())) > 1
}

// Says why the timetable isn't possible, or gives none if it is.
pub fn Timetable.problem(self) -> Text? {
  claim (result is none) == @is_possible()

  if @trips.size > max_trips { return "A week can have up to {max_trips} trips." }
  if @trips.first_where(trip => trip.length() == 0) is some(trip) {
    return "On {trip.day.label} you leave and return at the same time."
  }

  early = try @trips.first_where(trip => @is_out_before(trip))
  "On {early.day.label} you leave before you're back from another trip."
}

// In a timetable that can be saved, the car is never on two trips at once.
pub proof fn trips_never_overlap(timetable: Timetable, i: Int, j: Int, minute: WeekMinute) {
  require timetable.is_possible() and 0 <= i < j < timetable.trips.size

  claim not (timetable.trips[i].covers(minute) and timetable.trips[j].covers(minute))
}
