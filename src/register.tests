import calls { Edit }
import tasks
import test_tabs { BrowserTab, css }
import server/scenarios { TestClient, becomes_true, checkpoint, kill, start, wait }
import ../share/car { Color, Flat, Plate }
import ../share/timetable { Timetable }
import ./cars
import ./helpers {
  acceptance, add_car, approve_car, bay_of, car_of, confirm_car, entry_of, give_new_bay, headlines,
  invited, joined, make_secretary, remove_car, resident, send_invitation, set_car, set_timetable,
  signed_in,
}
import ./main { play }
import ./partnership
import ./people

test "the secretary approves one car, and turns down another, whose owner applies again"
    with scenarios, test_tabs {
  play(() => {
    (asha, bina) = (joined("asha"), joined("bina"))
    add_car(asha, "asha")
    add_car(bina, "bina")
    (office, binas) = (invited("sec", :secretary).0.open_tab("/office/cars"), bina.open_tab("/car"))
    expect office.count(css(".applications li")) == 2

    office.click("Approve asha's car")
    office.click("Turn down bina's car")
    office.click("Take it off")
    expect office.count(css(".applications li")) == 0
    expect office.texts(css("td .badge")) == ["Approved", "Removed"]
    expect becomes_true(15s, () => binas.is_visible("Apply again"))

    binas.click("Apply again")
    expect becomes_true(15s, () => office.is_visible("Approve bina's car"))
  })
}

test "a resident can't read the register or approve their own car" with scenarios {
  play(() => {
    asha = joined("asha")
    add_car(asha, "asha")
    seen = Seen.of(entry_of(signed_in("admin"), "asha"))
    expect asha.send(Server.register.list()) fails e and e.kind is :forbidden
    expect asha.send(Server.register.approve(seen)) fails e and e.kind is :forbidden
    expect asha.send(Server.register.remove(seen)) fails e and e.kind is :forbidden
  })
}

test "a car isn't approved if its details have changed since the secretary saw them"
    with scenarios {
  play(() => {
    (office, asha) = (signed_in("admin"), joined("asha"))
    add_car(asha, "asha")
    seen = Seen.of(entry_of(office, "asha"))
    _ = asha.send(Server.cars.update(Edit.of(car_of("asha"), car_of("other"))))
    expect office.send(Server.register.approve(seen)) fails e and e.code == "changed_elsewhere"
  })
}

const plate_is_taken = "Another approved car has that number plate."

test "a plate is approved once however it's written, and a stranger can't reserve it"
    with scenarios {
  play(() => {
    (office, asha, mallory, bina) =
      (signed_in("admin"), joined("asha"), joined("mallory"), joined("bina"))
    stolen = CarDetails { ..car_of("bina"), plate: car_of("asha").plate.lower_ascii() }
    mallory.send(Server.cars.register(stolen))
    add_car(asha, "asha")
    approve_car(office, "asha")

    expect approve_car(office, "mallory") fails e and e.message == plate_is_taken
    add_car(bina, "bina")
    approve_car(office, "bina")
    expect bina.send(Server.cars.update(Edit.of(car_of("bina"), stolen))) fails e
      and e.message == plate_is_taken
  })
}

fn applicant(name: Str, plate: Plate) -> TestClient {
  person = joined(name)
  person.send(Server.cars.register(CarDetails { ..car_of(name), plate }))
  person
}

test "zeros at the start of a number don't make another plate" with scenarios {
  play(() => {
    office = signed_in("admin")
    _ = (applicant("asha", "DL 3C AB 0123"), applicant("bina", "DL 03 C AB 123"))
    approve_car(office, "asha")
    expect approve_car(office, "bina") fails e and e.message == plate_is_taken

    (chetan, _) = (applicant("chetan", "DL 3C AB 1230"), applicant("dev", "DL 30 C AB 123"))
    for name in ["chetan", "dev"] { approve_car(office, name) }
    expect set_car(chetan, CarDetails { ..car_of("chetan"), plate: "dl3c-ab-123" }) fails e
      and e.message == plate_is_taken
  })
}

test "a plate with no letters before its number is approved once" with scenarios {
  play(() => {
    (office, _) = (signed_in("admin"), applicant("asha", "HR 26 0123"))
    bina = applicant("bina", "HR 26 1230")
    for name in ["asha", "bina"] { approve_car(office, name) }
    plate: Plate = each("HR 26 123", "HR260123", "hr26123")
    _ = applicant("dev", plate)
    expect approve_car(office, "dev") fails e and e.message == plate_is_taken
    expect set_car(bina, CarDetails { ..car_of("bina"), plate }) fails e
      and e.message == plate_is_taken
  })
}

test "such a plate's district is one digit only if a space or a hyphen follows that"
    with scenarios {
  play(() => {
    office = signed_in("admin")
    plates: List<(Plate, Bool)> = [
      ("HR 01 1234", true),
      ("HR 1 1234", false),
      ("hr-1-1234", false),
      ("HR011234", false),
      ("HR 11 234", true),
      ("HR11234", false),
      ("DL 3C AB 0123", true),
      ("dl03c-ab-123", false),
    ]
    for i, (plate, is_free) in plates {
      _ = applicant("car{i}", plate)
      if is_free {
        approve_car(office, "car{i}")
      } else {
        expect approve_car(office, "car{i}") fails e and e.message == plate_is_taken
      }
    }

    // "HR11234" was refused as the same plate as "HR 11 234", and not as the first one.
    remove_car(office, "car4")
    approve_car(office, "car5")
  })
}

test "disabling an account takes its car off the register" with scenarios {
  play(() => {
    (office, (asha, id)) = (signed_in("admin"), invited("asha"))
    add_car(asha, "asha")
    approve_car(office, "asha")
    office.send(Server.people.set_disabled(id, true))
    expect entry_of(office, "asha").standing is :removed
    expect approve_car(office, "asha") fails e and e.message.contains("account is disabled")
  })
}

// ## Changed cars

fn ashas_car(plate: Plate, flat: Flat) -> CarDetails {
  CarDetails { ..car_of("asha"), plate, flat }
}

// Asha, of flat B-1, is approved with DL 3C AB 0123, and shares a bay with Bina.
fn asha_in_a_bay() -> (TestClient, TestClient) {
  (asha, bina, office) = (joined("asha"), resident("bina", Timetable {}), signed_in("admin"))
  asha.send(Server.cars.register(ashas_car("DL 3C AB 0123", "B-1")))
  approve_car(office, "asha")
  set_timetable(asha, Timetable {})
  send_invitation(asha, "bina")
  bina.send(acceptance(bina, "asha"))
  give_new_bay(office, "A7")
  (asha, bina)
}

// The old plate and flat of each changed car, and then the new ones.
fn listed_changes(office: BrowserTab) -> List<Text> { office.texts(css(".changes dd")) }

test "a new plate and flat stand at once, and are listed until the secretary confirms them"
    with scenarios, test_tabs {
  play(() => {
    ((asha, bina), (secretary, _)) = (asha_in_a_bay(), invited("sec", :secretary))
    set_car(asha, ashas_car("UP 16 XY 9999", "C-7"))
    kill()
    start([])

    (binas, office) = (bina.open_tab("/"), secretary.open_tab("/office/cars"))
    expect binas.is_visible("Bay A7") and binas.texts(css(".contact .plate")) == ["UP 16 XY 9999"]
    expect listed_changes(office) == ["DL 3C AB 0123", "B-1", "UP 16 XY 9999", "C-7"]
    office.click("Confirm asha's car")
    expect listed_changes(office).is_empty() and bay_of(asha).name == "A7"
  })
}

test "the office hears of a changed car, and the partner of its new plate" with scenarios {
  play(() => {
    ((asha, bina), (secretary, _)) = (asha_in_a_bay(), invited("sec", :secretary))
    set_car(asha, ashas_car("UP 16 XY 9999", "C-7"))
    expect headlines(bina)[0] == "asha has changed their car's number plate."
    for office in [secretary, signed_in("admin")] {
      expect headlines(office).first() == "A car's new plate or flat is waiting to be confirmed."
    }
  })
}

test "only the office confirms a change, and only the one that it saw" with scenarios, test_tabs {
  play(() => {
    ((asha, _), (secretary, _)) = (asha_in_a_bay(), invited("sec", :secretary))
    set_car(asha, ashas_car("UP 16 XY 9999", "C-7"))
    (office, seen) = (secretary.open_tab("/office/cars"), Seen.of(entry_of(secretary, "asha")))
    set_car(asha, ashas_car("UP 16 XY 8888", "C-7"))
    expect secretary.send(Server.register.confirm(seen)) fails e and e.code == "changed_elsewhere"
    expect asha.send(Server.register.confirm(Seen.of(entry_of(secretary, "asha")))) fails e
      and e.kind is :forbidden

    // The screen catches up by itself, but she may not have noticed, so her press is stopped too.
    expect becomes_true(15s, () => listed_changes(office).has("UP 16 XY 8888"))
    office.click("Confirm asha's car")
    expect listed_changes(office) == ["DL 3C AB 0123", "B-1", "UP 16 XY 8888", "C-7"]

    set_car(asha, ashas_car("DL 3C AB 0123", "B-1"))
    expect becomes_true(15s, () => listed_changes(office).is_empty())
  })
}

test "a change that arrives together with a confirmation is still listed" with scenarios {
  play(() => {
    (asha, office) = (applicant("asha", "DL 3C AB 0123"), signed_in("admin"))
    approve_car(office, "asha")
    (first, second) = (ashas_car("UP 16 XY 9999", "C-7"), ashas_car("UP 16 XY 8888", "C-7"))
    set_car(asha, first)
    confirming = Server.register.confirm(Seen.of(entry_of(office, "asha")))
    (confirmed, _) = simulate(
      only: [],
      () => tasks.all(
        () => office.post_call(confirming),
        () => asha.post_call(Server.cars.update(Edit.of(first, second))),
      ),
    )

    listed = entry_of(office, "asha")
    expect listed.car == second
    expect listed.changed_from?.plate
      == if confirmed.status() == 200 { "UP 16 XY 9999" } else { "DL 3C AB 0123" }
  })
}

test "the secretary removes a changed car, which confirming doesn't bring back"
    with scenarios, test_tabs {
  play(() => {
    ((asha, bina), admin) = (asha_in_a_bay(), signed_in("admin"))
    set_car(asha, ashas_car("UP 16 XY 9999", "B-1"))
    office = admin.open_tab("/office/cars")
    office.click("Remove asha's car")
    office.click("Take it off")
    expect listed_changes(office).is_empty() and bina.send(Server.partnership.mine()) is none
    expect confirm_car(admin, "asha") fails e and e.message == "That car has no change to confirm."
  })
}

test "a changed car can't go back to a plate that has since been approved for another"
    with scenarios {
  play(() => {
    (chetan, office) = (applicant("Chetan", "DL 3C AB 0123"), signed_in("admin"))
    approve_car(office, "Chetan")
    set_car(chetan, CarDetails { ..car_of("Chetan"), plate: "UP 16 XY 9999" })
    _ = applicant("Dev", "DL 3C AB 123")
    approve_car(office, "Dev")

    expect set_car(chetan, CarDetails { ..car_of("Chetan"), plate: "DL 3C AB 0123" }) fails e
      and e.message == plate_is_taken
    listed = entry_of(office, "Chetan")
    expect listed.car.plate == "UP 16 XY 9999" and listed.changed_from?.plate == "DL 3C AB 0123"
  })
}

test "a rewritten plate, and a new phone, model and color, tell nobody" with scenarios {
  play(() => {
    ((asha, bina), office) = (asha_in_a_bay(), signed_in("admin"))
    everyone = [copy asha, bina, copy office]
    news_before = everyone.map(person => person.send(Server.news.mine()))
    rewritten = ashas_car("DL 03C AB 123", "B-1")
    set_car(asha, CarDetails { ..rewritten, phone: "99999 11111", model: "Nexon", color: :red })
    expect everyone.map(person => person.send(Server.news.mine())) == news_before
    expect entry_of(office, "asha").changed_from is none
  })
}

test "a resident who keeps changing their plate causes one notice, and one more mail an hour"
    with scenarios {
  play(() => {
    (asha, bina) = asha_in_a_bay()
    wait(2m)
    (since, notices_before) = (checkpoint(), headlines(bina).size)
    for number in 1..=15 {
      for plate in ["UP 16 XY {number}", "DL 3C AB 0123"] {
        set_car(asha, ashas_car(plate, "B-1"))
        wait(5m)
      }
    }

    // The first goes at once, and the others just over one hour and two hours in.
    for name in ["bina", "admin"] {
      expect since.outgoing_calls("MAIL {name}@example.com").size == 3
    }

    expect headlines(bina).size == notices_before + 1
    expect headlines(signed_in("admin")).count(text => text.contains("plate")) == 1
  })
}

// Those with the same `car` are one plate.
table Spelling | plate: Str      | car: Int {
  padded       | "DL 3C AB 0123" | 1
  rewritten    | "DL 03C AB 123" | 1
  lookalike    | "DL 3C AB 1230" | 2
  another      | "UP 16 XY 9999" | 3
}

type CarEvent = set_plate(Spelling) | move_house | repaint | confirm | remove_and_approve
type CarEvents = List<CarEvent> where 8 <= it.size <= 12

test "a car is listed just while it differs from what the office last saw, and each change is told" (
  events: CarEvents,
  is_asha_a_secretary: Bool,
) with scenarios {
  set_time_limit(2m)
  play(() => {
    ((asha, bina), admin) = (asha_in_a_bay(), signed_in("admin"))
    if is_asha_a_secretary { make_secretary("asha") }
    var spelling = Spelling.padded, details = ashas_car(spelling.plate, "B-1")
    var approved = copy details, approved_car = spelling.car
    var is_listed = false, has_partner = true
    for minute, event in events {
      (was_listed, old_car) = (is_listed, spelling.car)
      if event is :remove_and_approve {
        remove_car(admin, "asha")
        has_partner = false
      }

      news_before = [admin, bina].map(person => person.send(Server.news.mine()))
      match event {
        :set_plate(chosen) => (spelling, details.plate) = (chosen, chosen.plate)
        :move_house => details.flat = if details.flat == "B-1" { "C-7" } else { "B-1" }
        :repaint => (details.color, details.model, details.phone) =
          (Color.all[minute % 9], "Swift {minute}", "98100 1234{minute}")
        :confirm if not is_listed => continue
        :confirm => confirm_car(admin, "asha")
        :remove_and_approve => approve_car(admin, "asha")
      }

      if event is :confirm | :remove_and_approve {
        (approved, approved_car) = (copy details, spelling.car)
      } else {
        set_car(asha, details)
      }

      is_listed = spelling.car != approved_car or details.flat != approved.flat
      listed = entry_of(admin, "asha")
      expect listed.car == details
      expect listed.changed_from == if is_listed { some(approved.plate_and_flat()) } else { none }
      expect (admin.send(Server.news.mine()) != news_before[0]) == (is_listed and not was_listed)
      expect (bina.send(Server.news.mine()) != news_before[1])
        == (has_partner and spelling.car != old_car)
      wait(1m)
    }
  })
}
