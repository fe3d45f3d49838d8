import test_tabs { BrowserTab, css, open_blank_tab }
import server/scenarios { TestClient, becomes_true, kill, start, wait }
import ../share/timetable { Timetable, trip }
import ./account { sign_in_by_form, signed_in }
import ./bays { give_new_bay, partners }
import ./cars { car_of }
import ./main { play }
import ./timetables { set_timetable }

// Asha parks inside. Bina is in her way on Monday evening, and for both ends of Saturday's night
// out. The other way round, Asha would be in the way only as Bina leaves on Monday.
pub fn asha_and_bina() -> (TestClient, TestClient) {
  partners(
    "asha",
    "bina",
    Timetable { trips: [trip(:monday, "09:00", "18:00"), trip(:saturday, "20:15", "00:30")] },
    Timetable { trips: [trip(:monday, "08:00", "17:00")] },
  )
}

fn clashes_on(tab: BrowserTab, day: Str) -> List<Text> {
  tab.texts(css("[aria-label='Clashes on {day}'] li"))
}

test "both partners see the same clashes, each in their own words" with scenarios, test_tabs {
  play(() => {
    (asha, bina) = asha_and_bina()
    give_new_bay(signed_in("admin"), "A7")
    kill()
    start([])

    (ashas, binas) = (asha.open_tab("/"), bina.open_tab("/"))
    expect ashas.texts(css("h1")) == ["Bay A7"] and binas.texts(css("h1")) == ["Bay A7"]
    expect ashas.is_visible("You park inside") and binas.is_visible("You park outside")
    expect ashas.texts(css(".place strong")) == ["You", "bina"]
    expect binas.texts(css(".place strong")) == ["asha", "You"]
    expect ashas.is_visible("3 moves a week") and binas.is_visible("3 moves a week")
    expect ashas.texts(css(".clash"))
      == ["6:00 pm You return", "8:15 pm You leave", "12:30 am You return"]
    expect clashes_on(binas, "Monday") == ["6:00 pm asha returns"]
    expect clashes_on(binas, "Saturday") == ["8:15 pm asha leaves"]
    expect clashes_on(binas, "Sunday") == ["12:30 am asha returns"]
    expect binas.attribute(css("[data-day=monday] .mark"), "style") == "left: 75%;"
    expect ashas.texts(css(".contact .plate")) == [car_of("bina").plate]
    expect ashas.attribute(css(".contact a"), "href") == "tel:9810000410"
  })
}

test "a pair sees its place in the queue, and is sent no times until it has a bay"
    with scenarios, test_tabs {
  play(() => {
    _ = partners("chetan", "dev")
    tab = asha_and_bina().1.open_tab("/")
    expect tab.is_visible("You're number 2 in the secretary's queue.")
    expect tab.is_visible("3 moves a week") and not tab.received_text().contains("returning")
    give_new_bay(signed_in("admin"), "A1")
    expect becomes_true(15s, () => tab.is_visible("You're number 1 in the secretary's queue."))
    give_new_bay(signed_in("admin"), "A2")
    expect becomes_true(15s, () => tab.count(css(".clash")) == 3)
  })
}

// A scene starts on a Monday, at 2:30 pm in Delhi.
test "the next clash follows Delhi's clock and the partner's timetable" with scenarios, test_tabs {
  play(() => {
    (asha, _) = asha_and_bina()
    give_new_bay(signed_in("admin"), "A7")
    tab = open_blank_tab()
    tab.set_time_zone("America/New_York")
    tab.visit("/")
    sign_in_by_form(tab, "bina", "a-password")
    next = css(".next-clash strong")
    expect tab.texts(next) == ["Today at 6:00 pm"]
    expect tab.is_visible("asha returns, so your car has to be moved.")
    wait(3h + 25m)
    expect tab.texts(next) == ["Today at 6:00 pm"]
    wait(10m)
    expect tab.texts(next) == ["Saturday at 8:15 pm"]

    set_timetable(asha, Timetable { trips: [trip(:tuesday, "06:00", "07:00")] })
    expect becomes_true(15s, () => tab.texts(next) == ["Tomorrow at 6:00 am"])
    set_timetable(asha, Timetable { trips: [trip(:monday, "07:00", "09:00")] })
    expect becomes_true(15s, () => tab.texts(next) == ["Next Monday at 7:00 am"])
    set_timetable(asha, Timetable {})
    expect becomes_true(15s, () => tab.texts(next) == ["Nose to tail, all week"])
  })
}
