// A week that repeats, by Delhi's clock.

pub table Day | label: Str  | short: Str {
  monday      | "Monday"    | "Mon"
  tuesday     | "Tuesday"   | "Tue"
  wednesday   | "Wednesday" | "Wed"
  thursday    | "Thursday"  | "Thu"
  friday      | "Friday"    | "Fri"
  saturday    | "Saturday"  | "Sat"
  sunday      | "Sunday"    | "Sun"
}

pub const minutes_a_day = 24 * 60
pub const minutes_a_week = 7 * minutes_a_day

// A time in the week, counted from the midnight at which Monday begins.
pub type WeekMinute = Int where 0 <= it < minutes_a_week

pub fn day_of(minute: WeekMinute) -> Day { Day.all[minute / minutes_a_day] }

// The wait from one time until the other next comes, which is 0 if they're the same.
pub fn minutes_until(from: WeekMinute, to: WeekMinute) -> WeekMinute {
  if from <= to { to - from } else { to - from + minutes_a_week }
}

// Delhi is five and a half hours ahead of UTC all year, and a Moment counts from a Thursday.
pub fn in_delhi(moment: Moment) -> WeekMinute {
  (moment.ms().floor_div(60_000) + 330 + Int(Day.thursday) * minutes_a_day).floor_mod(
    minutes_a_week
  )
}

// Gives a time such as "8:05 am".
pub fn clock_text(minute: WeekMinute) -> Text {
  hour = minute % minutes_a_day / 60
  half = if hour < 12 { "am" } else { "pm" }
  "{(hour + 11) % 12 + 1}:{(minute % 60).zero_pad(2)} {half}"
}

expect clock_text(0) == "12:00 am" and clock_text(8 * 60 + 5) == "8:05 am"
expect clock_text(12 * 60) == "12:00 pm" and clock_text(minutes_a_week - 1) == "11:59 pm"
expect day_of(minutes_a_day - 1) is :monday and day_of(minutes_a_day) is :tuesday
expect minutes_until(minutes_a_week - 10, 5) == 15
expect in_delhi(Moment.epoch()) == 3 * minutes_a_day + 5 * 60 + 30
