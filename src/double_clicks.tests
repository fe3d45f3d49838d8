// A click on a row's button often takes that row away, and the next row's button takes its place.
import calls { Seen }
import test_tabs { BrowserTab, css }
import server/scenarios { wait }
import ../share/car { CarDetails }
import ../share/timetable { Timetable, trip }
import ./bays
import ./helpers {
  add_car, car_of, joined, partners, remove_car, resident, send_invitation, set_car, set_timetable,
  signed_in,
}
import ./main { play }

const names: List<Text> = ["asha", "bina", "dev"]

// Each of these needs one click, and takes its row off the list.
table Button | first: Str                        | rows: Str {
  approve    | "Approve asha's car"              | ".applications li"
  confirm    | "Confirm asha's car"              | ".changes li"
  give_it    | "Give it to asha and mate-asha"   | ".queue li"
  delete     | "Delete bay asha"                 | ".bay-tile"
  decline    | "Decline asha's invitation"       | ".received"
  withdraw   | "Withdraw the invitation to asha" | ".sent"
}

fn with_three_rows(button: Button) -> BrowserTab {
  (office, me) = (signed_in("admin"), resident("me", Timetable {}))
  for name in names {
    match button {
      :approve => add_car(joined(name), name)
      :confirm => set_car(resident(name, Timetable {}), CarDetails { ..car_of(name), flat: "C-7" })
      :give_it => _ = partners(name, "mate-{name}")
      :delete => {}
      :decline => send_invitation(resident(name, Timetable {}), "me")
      :withdraw => {
        _ = resident(name, Timetable {})
        send_invitation(me, name)
      }
    }

    office.send(Server.bays.add(name, ""))
  }

  match button {
    :approve | :confirm => office.open_tab("/office/cars")
    :give_it | :delete => office.open_tab("/office")
    :decline | :withdraw => me.open_tab("/partners")
  }
}

// Clicks whatever is under the pointer, and again after each pause. A step lasts until the page has
// had its replies, so the button goes down a little early, and comes up on time.
fn click_with(tab: BrowserTab, pauses: [Duration]) {
  var due = Clock.now() + 100ms
  for pause in [0s] + pauses {
    due = due + pause
    wait(max(due - 100ms - Clock.now(), 0s))
    tab.pointer_down()
    wait(max(due - Clock.now(), 0s))
    tab.pointer_up()
  }
}

test "a double click changes one row, and a click two seconds later changes another"
    with scenarios, test_tabs {
  set_time_limit(2m)
  play(() => {
    button = each(Button.all)
    tab = with_three_rows(button)
    tab.hover(button.first)
    click_with(tab, [each(600ms, 150ms, 900ms)])
    wait(2s)
    expect tab.count(css(button.rows)) == 2
    click_with(tab, [])
    expect tab.count(css(button.rows)) == 1
  })
}

// In milliseconds. A wait ends up to one late, which would make 999 a whole second.
type Pause = Int where 0 <= it <= 998
type Pauses = List<Pause> where 1 <= it.size <= 3
type Percent = Int where 10 <= it <= 90

test "however someone keeps clicking on one spot of a list, one row changes" (
  button: Button,
  is_phone: Bool,
  spot: (Percent, Percent),
  pauses: Pauses,
) with scenarios, test_tabs {
  set_time_limit(5m)
  play(() => {
    tab = with_three_rows(button)
    if is_phone { tab.resize(390, 800) }
    area = tab.bounding_box(button.first)
    tab.point_at(button.first, area.width * F64(spot.0) / 100.0, area.height * F64(spot.1) / 100.0)
    click_with(tab, pauses.map(pause => Duration.from_ms(pause)))
    wait(2s)
    expect tab.count(css(button.rows)) == 2
  })
}

// In the next four, the last click shows that another row's button was under the pointer.

test "a third click doesn't count if it's within a second of the second" with scenarios, test_tabs {
  play(() => {
    tab = with_three_rows(:confirm)
    tab.hover(Button.confirm.first)
    click_with(tab, [959ms, 990ms])
    wait(2s)
    expect tab.count(css(".changes li")) == 2
    click_with(tab, [])
    expect tab.count(css(".changes li")) == 1
  })
}

test "a double click in a dialog doesn't reach the row that it covered" with scenarios, test_tabs {
  play(() => {
    for name in names + ["esha", "gita"] { add_car(joined(name), name) }
    tab = signed_in("admin").open_tab("/office/cars")
    tab.resize(560, 800)
    tab.click("Turn down gita's car")
    wait(2s)
    tab.hover("Take it off")
    click_with(tab, [900ms])
    wait(2s)
    expect tab.count(css(".applications li")) == 4
    click_with(tab, [])
    expect tab.count(css(".applications li")) == 3
  })
}

test "a double click in a filtered table changes one row" with scenarios, test_tabs {
  play(() => {
    office = signed_in("admin")
    for name in names {
      add_car(joined(name), name)
      remove_car(office, name)
    }

    tab = office.open_tab("/office/cars")
    tab.type("Search", "removed")
    wait(2s)
    tab.hover("Approve asha's car")
    click_with(tab, [900ms])
    wait(2s)
    expect tab.texts(css("td .badge")) == ["Removed", "Removed"]
    click_with(tab, [])
    expect tab.texts(css("td .badge")) == ["Removed"]
  })
}

test "a slow double click on a timetable removes one trip" with scenarios, test_tabs {
  play(() => {
    asha = joined("asha")
    trips = ["07", "12", "19"].map(hour => trip(:monday, "{hour}:00", "{hour}:30"))
    set_timetable(asha, Timetable { trips })
    tab = asha.open_tab("/timetable")
    tab.hover("Remove Monday's trip")
    click_with(tab, [900ms])
    wait(2s)
    expect tab.count(css(".trip")) == 2
    click_with(tab, [])
    expect tab.count(css(".trip")) == 1
  })
}

test "a click counts if it's a second later, or on another spot, and so does a key"
    with scenarios, test_tabs {
  play(() => {
    for name in names + ["esha", "gita"] { add_car(joined(name), name) }
    tab = signed_in("admin").open_tab("/office/cars")
    tab.hover("Approve asha's car")
    click_with(tab, [1001ms])
    wait(600ms)
    tab.click("Approve esha's car")
    wait(600ms)
    tab.press_in("Approve gita's car", "enter")
    expect tab.texts(css(".applications .plate")) == [car_of("dev").plate]
  })
}
