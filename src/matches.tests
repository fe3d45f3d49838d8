import test_tabs { css }
import server/scenarios { TestClient, becomes_true }
import ../share/timetable { Timetable, trip, weekdays }
import ./account { joined, signed_in }
import ./cars { add_car }
import ./main { play }
import ./register { approve_car }
import ./timetables { set_timetable }

// Returns someone who has an approved car and a timetable.
pub fn resident(name: Str, timetable: Timetable) -> TestClient {
  person = joined(name)
  add_car(person, name)
  approve_car(signed_in("admin"), name)
  set_timetable(person, timetable)
  person
}

pub fn match_of(person: TestClient, name: Str) -> Match {
  matches = person.send(Server.matches.suggestions()).matches
  copy (matches.first_where(found => found.neighbor.name == name) else panic("not suggested"))
}

test "neighbors are suggested calmest first, each in the better position"
    with scenarios, test_tabs {
  play(() => {
    asha = resident("asha", weekdays("09:00", "17:00"))

    // Bina leaves first and returns first, so one of them is blocked each day, either way round.
    _ = resident("bina", weekdays("08:00", "16:00"))

    // Chetan is out only while Asha is, apart from two movements on Saturday.
    var chetans = weekdays("10:00", "15:00")
    chetans.trips.push(trip(:saturday, "11:00", "13:00"))
    _ = resident("chetan", chetans)

    _ = resident("dev", weekdays("07:30", "20:00"))
    tab = asha.open_tab("/partners")
    expect tab.texts(css(".match h3")) == ["dev", "chetan", "bina"]
    expect tab.texts(css(".match .moves")) == ["No moves", "2 moves a week", "5 moves a week"]
    expect tab.texts(css(".match .arrangement")) == [
      "with you inside. The other way round: 10.",
      "with you outside. The other way round: 10.",
      "whichever of you is inside.",
    ]
    expect tab.texts(css("td .as-inner")) == ["0", "10", "5"]
    expect tab.texts(css("td .as-outer")) == ["10", "2", "5"]
  })
}

test "a newcomer and their neighbors see each other only once the newcomer is ready"
    with scenarios, test_tabs {
  play(() => {
    asha = resident("asha", Timetable {})
    (bina, chetan) = (joined("bina"), joined("chetan"))
    expect bina.send(Server.matches.suggestions()).obstacle == "Register your car first."

    // Bina lacks the secretary's approval, and Chetan a timetable.
    add_car(bina, "bina")
    set_timetable(bina, Timetable {})
    add_car(chetan, "chetan")
    approve_car(signed_in("admin"), "chetan")
    expect bina.send(Server.matches.suggestions())
      == Suggestions { obstacle: "The secretary has to approve your car first." }
    expect chetan.send(Server.matches.suggestions())
      == Suggestions { obstacle: "Enter your timetable first." }

    tab = asha.open_tab("/partners")
    expect tab.has_text(css(".empty"), "Nobody else is looking")
    approve_car(signed_in("admin"), "bina")
    expect becomes_true(15s, () => tab.texts(css(".match h3")) == ["bina"])
  })
}
