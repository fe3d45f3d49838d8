// Where a resident says when they usually leave and return.
import editing { Draft }
import icons { Icon }
import router
import time
import widgets/toasts
import ../../share/timetable { ClockTime, Leeway, Timetable, Trip, max_trips }
import ../../share/week { Day }
import ../../src/partnership
import ../../src/timetables
import ./layout { Shell }
import ./week_chart { DayBar, HourScale, Legend }
import ./wording { privacy_warning }

const suggested_leeway = Leeway { leaving: 10, returning: 20 }

view TimetableScreen() at "/timetable" in Shell {
  live mine = await Server.timetables.mine()
  var draft = Draft.of(@mine.timetable)
    .preset((edit first) => if not @mine.is_entered { first.leeway.set(suggested_leeway) })

  <title>"My timetable"</title>
  <header>
    <hgroup>
      <h1>"My usual week"</h1>
      <p>"Say when your car usually leaves and returns. A day with no trip is a day at home."</p>
    </hgroup>
  </header>
  <p class="alert">
    <Icon name={icons.lock}/>
    "Only you can open this timetable and its leeway. Neighbors see how often you'd clash or have a close call, and the partner in your bay sees when. {privacy_warning}"
  </p>
  <form
    class="card"
    edits={edit @draft}
    key="mine"
    data-never-store=""
    on.submit={
      is_first = not @mine.is_entered
      await Server.timetables.save(form)
      toasts.show("Your timetable is saved.", kind: :success)
      if is_first or await has_times_to_show() { router.push("/") }
    }
  >
    <div class="days">
      <div class="day heading"><Legend/><div class="bar"><HourScale/></div></div>
      for day in Day.all { <DayEditor day={day} week={edit @draft}/> }
    </div>
    <LeewayFields leeway={edit @draft.leeway}/>
    <footer>
      <button type="button" on.click={copy_monday(edit @draft)}>
        <Icon name={icons.copy_plus}/>
        "Copy Monday to Tue–Fri"
      </button>
      <button class="primary">"Save my timetable"</button>
    </footer>
  </form>
}

// Whether the first screen is asking this resident to show their partner new times.
fn has_times_to_show() -> Bool {
  ours = await Server.partnership.mine() else return false
  ours.arrangement.my_position is :inner
    and ours.parking is :given(bay)
    and bay.withheld.total() > 0
}

view DayEditor(day: Day, edit week: Draft<Timetable>) {
  live rows = rows_on(@week, day)

  <div class="day">
    <strong>{day.label}</strong>
    <div class="trips">
      if @rows.is_empty() { <span class="muted">"At home"</span> }
      for nth, row in @rows key row {
        <TripFields
          day={day}
          nth={nth}
          trips_that_day={@rows.size}
          trip={edit @week.trips[row]}
          on.remove={_ = @week.trips.remove(row)}
        />
      }
    </div>
    <button
      type="button"
      class="ghost small"
      aria-label="Add a trip on {day.label}"
      disabled={@week.trips.size >= max_trips}
      on.click={
        suggestion = suggested_trip(day, is_first: @rows.is_empty())
        @week.trips.add().set(suggestion)
      }
    >
      <Icon name={icons.plus}/>
      "Trip"
    </button>
    <div class="bar"><DayBar timetable={typed(@week)} day={day}/></div>
  </div>
}

view TripFields(day: Day, nth: Int, trips_that_day: Int, edit trip: Draft<Trip>, on.remove) {
  live name = if nth == 0 { Text(day.label) } else { "{day.label}, trip {nth + 1}" }
  live number = if nth == 0 { Text("") } else { " {nth + 1}" }

  <div class="trip">
    <div><input type="time" aria-label="{@name}: leave" value={edit @trip.leaves} required/></div>
    <span class="muted">"to"</span>
    <div><input type="time" aria-label="{@name}: return" value={edit @trip.returns} required/></div>
    // Removing a trip renews this button, so that a double click can't take the next one too.
    <button
      key={trips_that_day}
      type="button"
      class="ghost icon small"
      aria-label="Remove {day.label}'s trip{@number}"
      on.click={on.remove()}
    >
      <Icon name={icons.x}/>
    </button>
    if @trip.value()?.is_overnight() == true { <span class="badge">"next day"</span> }
  </div>
}

view LeewayFields(edit leeway: Draft<Leeway>) {
  <fieldset class="leeway">
    <legend>"Leeway"</legend>
    <p class="muted">
      "Nobody keeps to the minute. Say how early or late you may be on any trip, from 0 to 120 minutes. If that could leave the outer car in the way, it's counted as a close call."
    </p>
    <div class="field-pairs">
      <label>
        "Minutes early or late in leaving"
        <input inputmode="numeric" value={edit @leeway.leaving} required/>
      </label>
      <label>
        "Minutes early or late in returning"
        <input inputmode="numeric" value={edit @leeway.returning} required/>
      </label>
    </div>
  </fieldset>
}

// The positions of one day's trips in the draft.
fn rows_on(week: Draft<Timetable>, day: Day) -> List<Int> {
  List.filled_by(week.trips.size, row => row).filter(row => week.trips[row].day.value() == day)
}

// The trips that have been filled in so far.
fn typed(week: Draft<Timetable>) -> Timetable {
  Timetable { trips: week.trips.filter_map(trip => trip.value()) }
}

// This copies what's in the fields, so that a trip that's half typed isn't lost.
fn copy_monday(edit week: Draft<Timetable>) {
  week.trips.retain(trip => trip.day.value() is some(:monday | :saturday | :sunday))
  for row in rows_on(week, :monday) {
    for day in Day.all[1..5] {
      var copied = copy week.trips[row]
      copied.day.set(day)
      week.trips.push(copied)
    }
  }
}

// A day's first trip is most often to work, and a later one is an evening out.
fn suggested_trip(day: Day, is_first: Bool) -> Trip {
  (leaves, returns) = if is_first { (9, 18) } else { (20, 22) }
  Trip { day, leaves: o_clock(leaves), returns: o_clock(returns) }
}

fn o_clock(hour: time.Hour) -> ClockTime { time.TimeOfDay { hour, minute: 0, second: 0, ms: 0 } }
