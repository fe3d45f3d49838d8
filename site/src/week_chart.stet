// Draws a resident's own days as bars, from midnight to midnight.
import ../../share/timetable { Timetable }
import ../../share/week { Day, clock_text, minutes_a_day, minutes_a_week }

// A part of one day for which the car is out, in minutes from that day's midnight.
data Span { from: Int, to: Int }

fn spans_on(timetable: Timetable, day: Day) -> List<Span> {
  var spans = List<Span>()
  for trip in timetable.trips {
    // Last Sunday's trip may run into this Monday.
    for start in [trip.start() - minutes_a_week, trip.start()] {
      from = start - Int(day) * minutes_a_day
      span = Span { from: max(from, 0), to: min(from + trip.length(), minutes_a_day) }
      if span.from < span.to { spans.push(span) }
    }
  }

  spans.sorted_by(span => span.from)
}

fn describe(spans: [Span]) -> Text {
  if spans.is_empty() { return "parked all day" }
  "out " + spans.map(span => "{clock_text(span.from)} to {clock_text(span.to)}").join(", and ")
}

fn percent_of_day(minutes: Int) -> F64 { F64(minutes) * 100.0 / F64(minutes_a_day) }

// `marks` has the day's clashes and `close_marks` its close calls, in minutes from its midnight.
pub view DayBar(
  timetable: Timetable,
  day: Day,
  marks: List<Int> = [],
  close_marks: List<Int> = [],
) {
  live spans = spans_on(timetable, day)

  <div class="day-bar" data-day={day.name} role="img" aria-label="{day.label}: {describe(@spans)}">
    for i, span in @spans key i {
      <span
        class="away"
        style.left="{percent_of_day(span.from)}%"
        style.width="{percent_of_day(span.to - span.from)}%"
      ></span>
    }
    for mark in close_marks {
      <span class="close-mark" style.left="{percent_of_day(mark)}%"></span>
    }
    for mark in marks {
      <span class="mark" style.left="{percent_of_day(mark)}%"></span>
    }
  </div>
}

pub view HourScale() {
  <div class="hour-scale" aria-hidden="true">
    <span>"12 am"</span>
    <span>"6 am"</span>
    <span>"noon"</span>
    <span>"6 pm"</span>
  </div>
}

pub view Legend(has_clashes: Bool = false, has_close_calls: Bool = false) {
  <p class="legend">
    <span class="key parked">"You're parked"</span>
    <span class="key out">"You're out"</span>
    if has_clashes { <span class="key clashing">"Clash"</span> }
    if has_close_calls { <span class="key close">"Close call"</span> }
  </p>
}
