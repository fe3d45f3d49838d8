// The times that remain: the next clash, and the whole week's clashes and close calls.
import icons { Icon }
import ../../share/clashes { Movement, Position }
import ../../share/timetable { Timetable }
import ../../share/week {
  Day, WeekMinute, clock_text, day_of, in_delhi, minutes_a_day, minutes_until,
}
import ./week_chart { DayBar, HourScale, Legend }
import ./wording { close_calls_a_week }

pub view NextClash(clashes: List<Movement>, close_calls: Int, my_position: Position, partner: Str) {
  var now = in_delhi(Clock.now())
  live next = clashes.min_by(clash => minutes_until(@now, clash.at))

  task keep_time {
    loop {
      await sleep(20s)
      @now = in_delhi(Clock.now())
    }
  }

  if @next is some(clash) {
    <div class="next-clash">
      <Icon name={icons.alarm_clock}/>
      <div>
        <small>"Next clash"</small>
        <strong>"{day_from(@now, clash.at)} at {clock_text(clash.at)}"</strong>
        <p>"{what_happens(clash, my_position, partner)}, so {who_moves(my_position, partner)}."</p>
      </div>
    </div>
  } else if close_calls > 0 {
    <div class="next-clash">
      <Icon name={icons.triangle_alert}/>
      <div>
        <strong>"No clashes, but {close_calls_a_week(close_calls)}"</strong>
        <p>"The outer car may have to be moved if one of you runs early or late."</p>
      </div>
    </div>
  } else {
    <div class="next-clash none">
      <Icon name={icons.circle_check}/>
      <div>
        <strong>"Nose to tail, all week"</strong>
        <p>"In a usual week, neither of you has to move a car for the other."</p>
      </div>
    </div>
  }
}

fn day_from(now: WeekMinute, at: WeekMinute) -> Text {
  match (now % minutes_a_day + minutes_until(now, at)) / minutes_a_day {
    0 => "Today"
    1 => "Tomorrow"
    7 => "Next {day_of(at).label}"
    else => day_of(at).label
  }
}

fn what_happens(clash: Movement, my_position: Position, partner: Str) -> Text {
  match (my_position, clash.direction) {
    (:inner, :leaving) => "You leave"
    (:inner, :returning) => "You return"
    (:outer, :leaving) => "{partner} leaves"
    (:outer, :returning) => "{partner} returns"
  }
}

fn who_moves(my_position: Position, partner: Str) -> Text {
  if my_position is :inner { "{partner}'s car has to be moved" } else { "your car has to be moved" }
}

fn on_day(times: [Movement], day: Day) -> List<Movement> {
  times.filter(time => day_of(time.at) == day).sorted_by(time => time.at)
}

fn marks_on(times: [Movement], day: Day) -> List<Int> {
  on_day(times, day).map(time => time.at % minutes_a_day)
}

// Marks the clashes and close calls on the resident's own timetable.
pub view ClashWeek(
  clashes: List<Movement>,
  close_calls: List<Movement>,
  mine: Timetable,
  my_position: Position,
  partner: Str,
) {
  <div class="clash-week">
    <div class="day heading"><div class="bar"><HourScale/></div></div>
    for day in Day.all {
      <div class="day">
        <strong>{day.short}</strong>
        <div class="bar">
          <DayBar
            timetable={mine}
            day={day}
            marks={marks_on(clashes, day)}
            close_marks={marks_on(close_calls, day)}
          />
        </div>
        <ul aria-label="Clashes and close calls on {day.label}">
          for time in on_day(clashes + close_calls, day) key time.at {
            is_close = close_calls.has(time)
            <li class={if is_close { "close-call" } else { "clash" }}>
              <b>{clock_text(time.at)}</b>
              " {what_happens(time, my_position, partner)}"
              if is_close { <i>" (close call)"</i> }
            </li>
          }
        </ul>
      </div>
    }
  </div>
  <Legend has_clashes={not clashes.is_empty()} has_close_calls={not close_calls.is_empty()}/>
}
