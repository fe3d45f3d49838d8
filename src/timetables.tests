import calls { Seen }
import test_tabs { BrowserTab, css }
import server/scenarios { TestClient, becomes_true, kill, start, wait }
import ../share/timetable { Leeway, trip, weekdays, with_leeway }
import ../share/week { Day }
import ./cars
import ./helpers {
  add_car, approve_car, ask_to_change_places, car_of, joined, partners, remove_car, resident,
  set_timetable, signed_in,
}
import ./main { play }
import ./partnership
import ./register

test "a resident enters Monday, copies it, and adds a night out" with scenarios, test_tabs {
  play(() => {
    asha = joined("asha")
    tab = asha.open_tab("/timetable")
    tab.click("Add a trip on Monday")
    tab.type("Monday: leave", "06:00")
    tab.type("Monday: return", "18:00")
    tab.click("Add a trip on Sunday")
    tab.type("Sunday: leave", "21:00")
    tab.type("Sunday: return", "03:00")
    tab.click("Add a trip on Wednesday")
    tab.click("Copy Monday to Tue–Fri")
    tab.click("Remove Friday's trip")
    expect tab.texts(css(".trip .badge")) == ["next day"]
    expect tab.attribute(css(".day-bar[data-day=monday]"), "aria-label")
      == "Monday: out 12:00 am to 3:00 am, and 6:00 am to 6:00 pm"
    expect tab.attribute(css(".day-bar[data-day=tuesday] .away"), "style")
      == "left: 25%; width: 50%;"
    tab.click("Save my timetable")

    kill()
    start([])
    expect asha.send(Server.timetables.mine()).timetable.trips
      == weekdays("06:00", "18:00").trips[..4] + [trip(:sunday, "21:00", "03:00")]
  })
}

const warning = "a determined neighbor or partner could work out your usual times from the clashes and close calls, and your leeway too"

test "before the first save, the form warns that usual times can be worked out"
    with scenarios, test_tabs {
  play(() => {
    expect joined("asha").open_tab("/timetable").has_text(css(".alert"), warning)
  })
}

test "no screen promises a private timetable without that warning" with scenarios, test_tabs {
  play(() => {
    tab = (if each(true, false) { joined("asha") } else { partners("asha", "bina").0 }).open_tab(
      "/"
    )
    for address in ["/", "/partners", "/timetable", "/car", "/account"] {
      tab.visit(address)
      text = tab.screen().lower_ascii()
      is_promise = ["only you ", "private", "nobody else"].any(words => text.contains(words))
      expect not is_promise or text.contains(warning)
    }
  })
}

test "copying Monday keeps a trip that's only half typed" with scenarios, test_tabs {
  play(() => {
    tab = joined("asha").open_tab("/timetable")
    day = each("Monday", "Saturday")
    tab.click("Add a trip on {day}")
    tab.type("{day}: leave", "10:15")
    tab.type("{day}: return", "")
    tab.click("Copy Monday to Tue–Fri")
    expect tab.is_visible("{day}: leave") and tab.value("{day}: leave") == "10:15"
  })
}

test "a double click on Remove takes one trip" with scenarios, test_tabs {
  play(() => {
    asha = joined("asha")
    evening = trip(:monday, "19:00", "21:00")
    set_timetable(asha, Timetable { trips: [trip(:monday, "07:00", "08:00"), evening] })
    tab = asha.open_tab("/timetable")
    tab.double_click("Remove Monday's trip")
    tab.click("Save my timetable")
    expect asha.send(Server.timetables.mine()).timetable.trips == [evening]
  })
}

test "trips that overlap are explained, and what was typed stays" with scenarios, test_tabs {
  play(() => {
    asha = joined("asha")
    tab = asha.open_tab("/timetable")
    tab.click("Add a trip on Tuesday")
    tab.click("Add a trip on Tuesday")
    tab.type("Tuesday, trip 2: leave", "17:00")
    tab.click("Save my timetable")
    expect tab.is_visible("On Tuesday you leave before you're back from another trip.")
    expect tab.value("Tuesday, trip 2: leave") == "17:00"
    expect not asha.send(Server.timetables.mine()).is_entered
  })
}

// These are Monday, a day that it's copied to, and one that it isn't.
type FormDay = Day where it is :monday | :friday | :saturday

type FormStep =
  | add(FormDay)
  | clear_return(FormDay)
  | remove_first(FormDay, is_double_click: Bool)
  | copy_monday

type FormSteps = List<FormStep> where 10 <= it.size <= 20

fn trip_name(day: Day, nth: Int) -> Text {
  if nth == 0 { day.label } else { "{day.label}, trip {nth + 1}" }
}

// The times in each day's fields.
fn typed_week(tab: BrowserTab) -> List<List<(Text, Text)>> {
  Day.all.map(day => {
    var trips = List<(Text, Text)>()
    while tab.is_visible("{trip_name(day, trips.size)}: leave") {
      name = trip_name(day, trips.size)
      trips.push((tab.value("{name}: leave"), tab.value("{name}: return")))
    }

    trips
  })
}

test "each button on the form changes just the trips that it names" (steps: FormSteps)
    with scenarios, test_tabs {
  set_time_limit(5m)
  play(() => {
    tab = joined("asha").open_tab("/timetable")
    var week = List.filled(7, List<(Text, Text)>())
    for minute, step in steps {
      match step {
        :add(day) if week.sum(trips => trips.size) < 21 => {
          (name, leaves) = (trip_name(day, week[Int(day)].size), "08:{minute.zero_pad(2)}")
          tab.click("Add a trip on {day.label}")
          tab.type("{name}: leave", leaves)
          tab.type("{name}: return", "18:00")
          week[Int(day)].push((leaves, "18:00"))
        }
        :clear_return(day) if not week[Int(day)].is_empty() => {
          tab.type("{day.label}: return", "")
          week[Int(day)][0].1 = ""
        }
        :remove_first(day, is_double_click) if not week[Int(day)].is_empty() => {
          button = "Remove {day.label}'s trip"
          if is_double_click { tab.double_click(button) } else { tab.click(button) }
          _ = week[Int(day)].remove(0)
        }
        :copy_monday => {
          tab.click("Copy Monday to Tue–Fri")
          for day in 1..5 { week[day] = copy week[0] }
        }
        else => continue
      }

      expect typed_week(tab) == week
      wait(1s)
    }
  })
}

test "a car that stays at home all week has a timetable too" with scenarios, test_tabs {
  play(() => {
    asha = joined("asha")
    asha.open_tab("/timetable").click("Save my timetable")
    expect asha.send(Server.timetables.mine()).is_entered
  })
}

test "a form that's out of date doesn't overwrite another device's timetable" with scenarios {
  play(() => {
    asha = joined("asha")
    set_timetable(asha, weekdays("09:00", "17:00"))
    stale = Edit.of(Timetable {}, weekdays("10:00", "11:00"))
    expect asha.send(Server.timetables.save(stale)) fails e and e.code == "changed_elsewhere"
  })
}

test "a timetable can be changed six times in 24 hours" with scenarios {
  play(() => {
    asha = joined("asha")
    for minute in 1..=6 { set_timetable(asha, weekdays("09:0{minute}", "17:00")) }
    set_timetable(asha, weekdays("09:06", "17:00"))  // This changes nothing, so it isn't counted.
    wait(23h)
    expect set_timetable(asha, Timetable {}) fails e and e.message.contains("6 times in 24 hours")
    wait(1h)
    set_timetable(asha, Timetable {})
  })
}

test "a secretary gets no more changes by withdrawing and approving their own car" with scenarios {
  play(() => {
    office = signed_in("admin")
    add_car(office, "Admin")
    for minute in 1..=6 { set_timetable(office, weekdays("09:0{minute}", "17:00")) }
    office.send(Server.cars.withdraw())
    add_car(office, "Admin")
    approve_car(office, "Admin")
    expect set_timetable(office, Timetable {}) fails e and e.message.contains("6 times in 24 hours")
  })
}

type Errand = save_three | register_car | approve_car | remove_car | withdraw_car | wait_five_hours
type Errands = List<Errand> where 15 <= it.size <= 25

test "a change is allowed just if there haven't been six in 24 hours" (errands: Errands)
    with scenarios {
  set_time_limit(2m)
  play(() => {
    office = signed_in("admin")
    var hour = 0, saved_at = List<Int>()
    for errand in errands {
      match errand {
        :save_three => for _ in 0..3 {
          week = weekdays("09:{saved_at.size.zero_pad(2)}", "17:00")
          if saved_at.count(earlier => hour - earlier < 24) < 6 {
            set_timetable(office, week)
            saved_at.push(hour)
          } else {
            expect set_timetable(office, week) fails e and e.message.contains("6 times in 24 hours")
          }
        }
        :register_car => _ = office.post_call(Server.cars.register(car_of("Admin")))
        :approve_car => for entry in office.send(Server.register.list()) {
          approve_car(office, entry.name)
        }
        :remove_car => for entry in office.send(Server.register.list()) {
          remove_car(office, entry.name)
        }
        :withdraw_car => office.send(Server.cars.withdraw())
        :wait_five_hours => {
          wait(5h)
          hour += 5
        }
      }
    }
  })
}

// ## Leeway

const leaving_field = "Minutes early or late in leaving"
const returning_field = "Minutes early or late in returning"

fn typed_leeway(tab: BrowserTab) -> (Text, Text) {
  (tab.value(leaving_field), tab.value(returning_field))
}

fn leeway_of(resident: TestClient) -> Leeway {
  resident.send(Server.timetables.mine()).timetable.leeway
}

test "a first timetable starts with a leeway of 10 and 20, which is explained"
    with scenarios, test_tabs {
  play(() => {
    asha = joined("asha")
    tab = asha.open_tab("/timetable")
    expect typed_leeway(tab) == ("10", "20")
    expect tab.has_text(css(".leeway"), "Say how early or late you may be on any trip")
    tab.click("Save my timetable")
    expect leeway_of(asha) == Leeway { leaving: 10, returning: 20 }
  })
}

test "a saved leeway of 0 and 0 isn't replaced by that suggestion" with scenarios, test_tabs {
  play(() => {
    asha = joined("asha")
    already_open = asha.open_tab("/timetable")
    set_timetable(asha, weekdays("09:00", "17:00"))
    expect typed_leeway(asha.open_tab("/timetable")) == ("0", "0")
    expect becomes_true(15s, () => typed_leeway(already_open) == ("0", "0"))
  })
}

test "a leeway of 0 or 120 is accepted, and is still there after a restart"
    with scenarios, test_tabs {
  (leaving, returning) = each((0, 120), (120, 0))
  play(() => {
    tab = joined("asha").open_tab("/timetable")
    tab.type(leaving_field, "{leaving}")
    tab.type(returning_field, "{returning}")
    tab.click("Save my timetable")
    kill()
    start([])
    tab.visit("/timetable")
    expect typed_leeway(tab) == ("{leaving}", "{returning}")
  })
}

test "the form refuses any other leeway" with scenarios, test_tabs {
  play(() => {
    asha = joined("asha")
    (tab, field) = (asha.open_tab("/timetable"), each(leaving_field, returning_field))
    for typed in ["121", "-1", "7.5", "ten", ""] {
      tab.type(field, typed)
      tab.click("Save my timetable")
      expect tab.attribute(field, "aria-invalid") == "true"
      expect not asha.send(Server.timetables.mine()).is_entered
      wait(1s)
    }
  })
}

test "the server refuses any other leeway" with scenarios {
  play(() => {
    asha = joined("asha")
    for minutes in ["121", "-1", "7.5", "null", "120"] {
      leeway = each(`"leaving": 0, "returning": `, `"returning": 0, "leaving": `) + minutes
      body = `{"change": {"was": {}, "now": {"leeway": {` + leeway + "}}}}"
      is_saved = asha.post("/_calls/timetables/save", body).status() == 200
      expect is_saved == (minutes == "120")
      expect asha.send(Server.timetables.mine()).is_entered == is_saved
    }
  })
}

test "changing only the leeway ends a request to change places, and is one of the day's six"
    with scenarios {
  play(() => {
    week = weekdays("09:00", "18:00")
    (asha, bina) = partners("asha", "bina", week, week)
    ask_to_change_places(bina)
    set_timetable(asha, with_leeway(week, 0, 1))
    expect bina.send(Server.partnership.mine())?.swap == :unasked

    for minutes in 3..=6 { set_timetable(asha, with_leeway(week, minutes, 1)) }
    expect set_timetable(asha, week) fails e and e.message.contains("6 times in 24 hours")
  })
}
