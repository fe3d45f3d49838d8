import ../share/clashes { Fit, moves }
import ../share/week { Day, minutes_a_day }

fn leaves(day: Day, hour: Int, minute: Int = 0) -> Movement {
  Movement { at: Int(day) * minutes_a_day + hour * 60 + minute, direction: :leaving }
}

fn returns(day: Day, hour: Int) -> Movement {
  Movement { ..leaves(day, hour), direction: :returning }
}

fn showing(clashes: [Movement] = [], close_calls: [Movement] = []) -> SharedWeek {
  tally = moves(clashes.size, close_calls: close_calls.size)
  fit = Fit { as_inner: tally, as_outer: tally }
  SharedWeek { fit, clashes, close_calls, withheld: moves(0) }
}

test "the parts come in order, and leave out what hasn't changed" {
  (clash, call) = (leaves(:monday, 7), returns(:monday, 8))
  earlier = showing([clash, returns(:monday, 18)], [call])
  later = showing([clash, returns(:friday, 12)], [call, leaves(:tuesday, 9, 5)])
  expect between(earlier, earlier).parts().is_empty()
  expect between(earlier, later).parts() == [
    "New clashes: Fri 12:00 pm (returning).",
    "New close calls: Tue 9:05 am (leaving).",
    "Gone: Mon 6:00 pm (returning).",
  ]
}

test "a time that changes its kind is named once, under the new one" {
  times = [returns(:monday, 18)]
  (clash, call) = (showing(clashes: times), showing(close_calls: times))
  expect between(clash, call).parts() == ["New close calls: Mon 6:00 pm (returning)."]
  expect between(call, clash).parts() == ["New clashes: Mon 6:00 pm (returning)."]
}

test "a departure and a return in the same minute are different times" {
  expect between(showing([returns(:monday, 18)]), showing([leaves(:monday, 18)])).parts()
    == ["New clashes: Mon 6:00 pm (leaving).", "Gone: Mon 6:00 pm (returning)."]
}

test "the times that have gone are in the week's order, whichever kind they were" {
  earlier = showing([returns(:monday, 0), leaves(:sunday, 23)], [leaves(:thursday, 9)])
  expect between(earlier, showing()).parts()
    == ["Gone: Mon 12:00 am (returning), Thu 9:00 am (leaving), Sun 11:00 pm (leaving)."]
}

test "each part names six times, and counts any others" {
  six = ["Mon", "Tue", "Wed", "Thu", "Fri", "Sat"]
  mornings = six.map(day => "{day} 9:00 am (leaving)").join(", ")
  evenings = six.map(day => "{day} 6:00 pm (returning)").join(", ")
  earlier = showing(Day.all.map(day => returns(day, 18)))
  later = showing(Day.all[..6].map(day => leaves(day, 9)))
  expect between(earlier, later).parts()
    == ["New clashes: {mornings}.", "Gone: {evenings} and 1 more."]
}
