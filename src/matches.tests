import test_tabs { css }
import server/scenarios { TestClient, becomes_true }
import ../share/timetable { Timetable, trip, weekdays, with_leeway }
import ./helpers {
  Commuter, add_car, approve_car, commuter, gitas_and_haris_weeks, joined, resident, set_timetable,
  signed_in,
}
import ./main { play }

test "neighbors are suggested calmest first, each in the better position"
    with scenarios, test_tabs {
  play(() => {
    asha = resident("asha", weekdays("09:00", "17:00"))

    // Bina leaves first and returns first, so one of them is blocked each day, either way round.
    _ = resident("bina", weekdays("08:00", "16:00"))

    // Chetan is out only while Asha is, apart from two movements on Saturday.
    var chetans = weekdays("10:00", "15:00")
    chetans.trips.push(trip(:saturday, "11:00", "13:00"))
    _ = resident("chetan", chetans)

    _ = resident("dev", weekdays("07:30", "20:00"))
    tab = asha.open_tab("/partners")
    expect tab.texts(css(".match h3")) == ["dev", "chetan", "bina"]
    expect tab.texts(css(".match .moves")) == ["No moves", "2 moves a week", "5 moves a week"]
    expect tab.texts(css(".match .arrangement")) == [
      "with you inside. The other way round: 10 moves a week and no close calls.",
      "with you outside. The other way round: 10 moves a week and no close calls.",
      "whichever of you is inside.",
    ]
    expect tab.texts(css("td .as-inner")) == ["0", "10", "5"]
    expect tab.texts(css("td .as-outer")) == ["10", "2", "5"]
  })
}

test "with equal moves, the neighbor with fewer close calls comes first" with scenarios, test_tabs {
  play(() => {
    tab = Commuter.all.map(commuter)[Int(Commuter.chetan)].open_tab("/partners")
    (none_at_all, five, ten) = ("No close calls", "5 close calls a week", "10 close calls a week")
    expect tab.texts(css(".match h3")) == ["esha", "bina", "dev"]
    expect tab.texts(css(".match .moves")) == ["No moves", "No moves", "No moves"]
    expect tab.texts(css(".match .close-calls")) == [none_at_all, five, ten]
    expect tab.texts(css(".match:has(.calm) h3")) == ["esha"]
    expect tab.texts(css(".match .arrangement")) == [
      "with you inside. The other way round: 10 moves a week and no close calls.",
      "with you inside. The other way round: 10 moves a week and no close calls.",
      "whichever of you is inside.",
    ]

    // Anil is the fourth.
    expect tab.texts(css("td .as-inner")) == ["0", "0", "0", "5"]
    expect tab.texts(css("td .as-inner + .close-calls")) == [none_at_all, five, ten, none_at_all]
    expect tab.texts(css("td .as-outer")) == ["10", "10", "0", "5"]
    expect tab.texts(css("td .as-outer + .close-calls"))
      == [none_at_all, none_at_all, ten, none_at_all]

    tab.click("Invite bina")
    expect tab.texts(css(".choice strong")) == ["No moves", "10 moves a week"]
    expect tab.texts(css(".choice .close-calls")) == [five, none_at_all]
  })
}

test "with equal moves, the position with fewer close calls is suggested"
    with scenarios, test_tabs {
  play(() => {
    (gitas, haris) = gitas_and_haris_weeks()
    for (person, other, place, choice) in [
      (resident("gita", gitas), "hari", "outside", "outer"),
      (resident("hari", haris), "gita", "inside", "inner"),
    ] {
      tab = person.open_tab("/partners")
      expect tab.texts(css(".match :is(.moves, .close-calls, .arrangement)")) == [
        "1 move a week",
        "No close calls",
        "with you {place}. The other way round: 1 move and 1 close call a week.",
      ]
      tab.click("Invite {other}")
      expect tab.is_checked(css("input[value={choice}]"))
    }
  })
}

test "a newcomer and their neighbors see each other only once the newcomer is ready"
    with scenarios, test_tabs {
  play(() => {
    asha = resident("asha", Timetable {})
    (bina, chetan) = (joined("bina"), joined("chetan"))
    expect bina.send(Server.matches.suggestions()).obstacle == "Register your car first."

    // Bina lacks the secretary's approval, and Chetan a timetable.
    add_car(bina, "bina")
    set_timetable(bina, Timetable {})
    add_car(chetan, "chetan")
    approve_car(signed_in("admin"), "chetan")
    expect bina.send(Server.matches.suggestions())
      == Suggestions { obstacle: "The secretary has to approve your car first." }
    expect chetan.send(Server.matches.suggestions())
      == Suggestions { obstacle: "Enter your timetable first." }

    tab = asha.open_tab("/partners")
    expect tab.has_text(css(".empty"), "Nobody else is looking")
    approve_car(signed_in("admin"), "bina")
    expect becomes_true(15s, () => tab.texts(css(".match h3")) == ["bina"])
  })
}
