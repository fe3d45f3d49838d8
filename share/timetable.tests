pub fn trip(day: Day, leaves: Str, returns: Str) -> Trip {
  Trip { day, leaves: clock(leaves), returns: clock(returns) }
}

fn clock(text: Str) -> ClockTime { time.TimeOfDay.parse(text) else panic("write it as 08:30") }

pub fn one_trip(day: Day, leaves: Str, returns: Str) -> Timetable {
  Timetable { trips: [trip(day, leaves, returns)] }
}

// The same trip from Monday to Friday.
pub fn weekdays(leaves: Str, returns: Str) -> Timetable {
  Timetable { trips: Day.all[..5].map(day => trip(day, leaves, returns)) }
}

// Most people's leeway is 10 minutes in leaving and 20 in returning.
pub fn with_leeway(
  timetable: Timetable,
  leaving: LeewayMinutes = 10,
  returning: LeewayMinutes = 20,
) -> Timetable {
  Timetable { ..timetable, leeway: Leeway { leaving, returning } }
}

fn problem_with(trips: [Trip]) -> Text? { Timetable { trips }.problem() }

test "a car can stay at home, go out twice in a day, or be out overnight" {
  expect problem_with([]) is none
  expect problem_with([trip(:monday, "08:01", "09:00"), trip(:monday, "07:00", "08:00")]) is none
  expect weekdays("21:00", "06:00").problem() is none
}

test "a car can't leave before it's back" {
  second = trip(:monday, each("07:00", "07:30", "08:00"), "09:00")
  refusal = "On Monday you leave before you're back from another trip."
  expect problem_with([trip(:monday, "07:00", "08:00"), second]) == refusal
  expect problem_with([second, trip(:sunday, "22:00", "08:00")]) == refusal
}

test "a trip takes some time" {
  expect problem_with([trip(:friday, "09:00", "09:00")])
    == "On Friday you leave and return at the same time."
}

test "a week has up to 21 trips" {
  var trips = Day.all.flat_map(day => {
    ["07", "12", "17"].map(hour => trip(day, "{hour}:00", "{hour}:30"))
  })

  expect problem_with(trips) is none
  trips.push(trip(:monday, "20:00", "21:00"))
  expect problem_with(trips) == "A week can have up to 21 trips."
}
