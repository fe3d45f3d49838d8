import calls { Edit }
import test_tabs { BrowserTab, css, open_blank_tab }
import server/scenarios { TestClient, becomes_true, kill, start, wait }
import ../share/car { CarDetails, Color, Phone }
import ../share/clashes { moves }
import ../share/timetable { Timetable, one_trip, trip, weekdays, with_leeway }
import ./bays
import ./cars
import ./helpers {
  acceptance, agree_to_change_places, arrangement_of, asha_and_bina, ask_to_change_places,
  bay_named, bay_of, car_of, gitas_and_haris_weeks, give_new_bay, headlines, partners, press_show,
  resident, send_invitation, set_car, set_timetable, sign_in_by_form, signed_in, times_of, week_of,
}
import ./main { play }

fn clashes_on(tab: BrowserTab, day: Str) -> List<Text> {
  tab.texts(css("[aria-label='Clashes and close calls on {day}'] li"))
}

test "both partners see the same clashes, each in their own words" with scenarios, test_tabs {
  play(() => {
    (asha, bina) = asha_and_bina()
    give_new_bay(signed_in("admin"), "A7")
    _ = bina.send(Server.cars.update(Edit.of(car_of("bina"), CarDetails {
      ..car_of("bina"),
      color: :red,
    })))

    kill()
    start([])

    (ashas, binas) = (asha.open_tab("/"), bina.open_tab("/"))
    expect ashas.texts(css("h1")) == ["Bay A7"] and binas.texts(css("h1")) == ["Bay A7"]
    expect ashas.is_visible("You park inside") and binas.is_visible("You park outside")
    expect ashas.texts(css(".place strong")) == ["You", "bina"]
    expect binas.texts(css(".place strong")) == ["asha", "You"]
    expect ashas.attribute(css(".place:nth-child(1) .body"), "fill") == Color.white.paint
    expect ashas.attribute(css(".place:nth-child(2) .body"), "fill") == Color.red.paint
    expect ashas.is_visible("3 moves a week") and binas.is_visible("3 moves a week")
    expect ashas.texts(css(".clash"))
      == ["6:00 pm You return", "8:15 pm You leave", "12:30 am You return"]
    expect clashes_on(binas, "Monday") == ["6:00 pm asha returns"]
    expect clashes_on(binas, "Saturday") == ["8:15 pm asha leaves"]
    expect clashes_on(binas, "Sunday") == ["12:30 am asha returns"]
    expect binas.attribute(css("[data-day=monday] .mark"), "style") == "left: 75%;"
    expect ashas.texts(css(".contact .plate")) == [car_of("bina").plate]
    expect ashas.attribute(css(".contact a"), "href") == "tel:9810000410"
  })
}

// The links that Bina has for calling Asha, who has this phone number.
fn call_links(phone: Phone) -> List<Text> {
  (asha, bina) = partners("asha", "bina")
  set_car(asha, CarDetails { ..car_of("asha"), phone })
  (tab, link) = (bina.open_tab("/"), css(".contact a"))
  expect tab.has_text(css(".contact"), phone)
  if tab.count(link) == 0 { [] } else { [tab.attribute(link, "href") else ""] }
}

test "the call button dials the partner's number" with scenarios, test_tabs {
  (phone, link) = each(
    ("+91 98100 12345", "tel:+919810012345"),
    ("98100 12345", "tel:9810012345"),
    ("+91-98100-12345", "tel:+919810012345"),
  )
  play(() => { expect call_links(phone) == [link] })
}

test "a number that can't be dialed is shown without a link" with scenarios, test_tabs {
  play(() => { expect call_links("98100+12345").is_empty() })
}

test "a pair sees its place in the queue, and is sent no times until it has a bay"
    with scenarios, test_tabs {
  play(() => {
    _ = partners("chetan", "dev")
    tab = asha_and_bina().1.open_tab("/")
    expect tab.is_visible("You're number 2 in the secretary's queue.")
    expect tab.is_visible("3 moves a week") and not tab.received_text().contains(`"direction":`)
    give_new_bay(signed_in("admin"), "A1")
    expect becomes_true(15s, () => tab.is_visible("You're number 1 in the secretary's queue."))
    give_new_bay(signed_in("admin"), "A2")
    expect becomes_true(15s, () => tab.count(css(".clash")) == 3)
    expect tab.received_text().contains(`"direction":`)  // Every time comes with one.
  })
}

// A scene starts on a Monday, at 2:30 pm in Delhi.
test "the next clash follows Delhi's clock and the partner's timetable" with scenarios, test_tabs {
  play(() => {
    (asha, _) = asha_and_bina()
    give_new_bay(signed_in("admin"), "A7")
    tab = open_blank_tab()
    tab.set_time_zone("America/New_York")
    tab.visit("/")
    sign_in_by_form(tab, "bina", "a-password")
    next = css(".next-clash strong")
    expect tab.texts(next) == ["Today at 6:00 pm"]
    expect tab.is_visible("asha returns, so your car has to be moved.")
    wait(3h + 25m)
    expect tab.texts(next) == ["Today at 6:00 pm"]
    wait(10m)
    expect tab.texts(next) == ["Saturday at 8:15 pm"]

    set_timetable(asha, one_trip(:tuesday, "06:00", "07:00"))
    press_show(asha)
    expect becomes_true(15s, () => tab.texts(next) == ["Tomorrow at 6:00 am"])
    set_timetable(asha, one_trip(:monday, "07:00", "09:00"))
    press_show(asha)
    expect becomes_true(15s, () => tab.texts(next) == ["Next Monday at 7:00 am"])
    set_timetable(asha, Timetable {})
    expect becomes_true(15s, () => tab.texts(next) == ["Nose to tail, all week"])
  })
}

test "saying that your car stays at home doesn't show you your partner's timetable"
    with scenarios, test_tabs {
  play(() => {
    ((asha, bina), has_bay) = (asha_and_bina(), each(true, false))
    if has_bay { give_new_bay(signed_in("admin"), "A7") }
    set_timetable(bina, Timetable {})
    if not has_bay { give_new_bay(signed_in("admin"), "A7") }

    (ashas, binas) = (asha.open_tab("/"), bina.open_tab("/"))
    expect binas.is_visible("4 moves a week") and binas.has_text(css(".withheld"), "1 new clash.")
    expect clashes_on(binas, "Monday") == ["6:00 pm asha returns"]
    expect clashes_on(ashas, "Monday") == ["9:00 am You leave", "6:00 pm You return"]
    expect not binas.is_visible("Show bina the times") and binas.count(css(".next-clash")) == 0

    ashas.click("Show bina the times")
    expect becomes_true(15s, () => binas.count(css(".withheld")) == 0)
    expect clashes_on(binas, "Monday") == ["9:00 am asha leaves", "6:00 pm asha returns"]
  })
}

test "only the inner partner shows withheld times, and only those that they saw" with scenarios {
  play(() => {
    (asha, bina) = asha_and_bina()
    give_new_bay(signed_in("admin"), "A7")
    (id, seen) = (arrangement_of(asha).pair_id, Seen.of(bay_of(asha).clashes))
    set_timetable(bina, Timetable {})
    expect bina.send(Server.partnership.show_times(id, seen)) fails e and e.kind is :forbidden
    expect asha.send(Server.partnership.show_times(id, seen)) fails e
      and e.code == "changed_elsewhere"

    // Saving a timetable isn't agreeing to show what's been held back.
    set_timetable(asha, one_trip(:monday, "09:00", "18:00"))
    expect bay_of(bina).withheld == moves(1) and bay_of(bina).clashes.size == 1
  })
}

test "clearing a timetable for a holiday doesn't give away the times that were held back"
    with scenarios {
  play(() => {
    usual = weekdays("09:00", "17:00")
    (asha, bina) = partners("asha", "bina", usual, weekdays("08:00", "18:00"))
    give_new_bay(signed_in("admin"), "A7")

    // Bina says that her car stays at home, either before Asha's holiday or during it.
    for person in if each(true, false) { [copy bina, copy asha] } else { [copy asha, copy bina] } {
      set_timetable(person, Timetable {})
    }

    set_timetable(asha, usual)
    expect bay_of(bina).clashes.is_empty() and bay_of(bina).withheld == moves(10)
  })
}

test "an inner partner whose own change is held back is asked to show it"
    with scenarios, test_tabs {
  play(() => {
    (asha, bina) = partners("asha", "bina", weekdays("09:00", "17:00"), weekdays("08:00", "18:00"))
    give_new_bay(signed_in("admin"), "A7")
    set_timetable(bina, weekdays("07:00", "18:00"))
    tab = asha.open_tab("/timetable")
    tab.type("Monday: return", "19:00")
    tab.click("Save my timetable")
    expect tab.has_text(css(".withheld"), "A changed timetable brings 1 new clash.")
    tab.click("Show bina the times")

    // That agreed to one time, and not to her next change.
    tab.visit("/timetable")
    tab.type("Tuesday: return", "19:00")
    tab.click("Save my timetable")
    expect tab.is_visible("Show bina the times") and bay_of(bina).clashes.size == 1
  })
}

test "a week that's filled in later waits for Show, and so does each change to it"
    with scenarios, test_tabs {
  play(() => {
    (esha, faiz) = partners("esha", "faiz")
    give_new_bay(signed_in("admin"), "A7")
    eshas = esha.open_tab("/timetable")
    eshas.click("Add a trip on Monday")  // This is from 9:00 to 18:00.
    eshas.click("Copy Monday to Tue–Fri")
    eshas.click("Save my timetable")
    faizs = faiz.open_tab("/")
    expect faizs.is_visible("10 moves a week") and faizs.count(css(".clash")) == 0
    expect faizs.has_text(css(".withheld"), "10 new clashes.")
    expect eshas.is_visible("10 moves a week") and eshas.count(css(".clash")) == 10
    eshas.click("Show faiz the times")
    expect becomes_true(15s, () => faizs.count(css(".clash")) == 10)

    eshas.visit("/timetable")
    eshas.type("Monday: leave", "09:30")
    eshas.click("Remove Friday's trip")
    eshas.click("Save my timetable")
    expect eshas.is_visible("8 moves a week") and eshas.is_visible("Show faiz the times")
    expect becomes_true(15s, () => faizs.is_visible("8 moves a week"))
    expect faizs.count(css(".clash")) == 7 and faizs.has_text(css(".withheld"), "1 new clash.")
    expect clashes_on(faizs, "Monday") == ["6:00 pm esha returns"]

    // With nothing left to show, she stays where she is.
    eshas.visit("/timetable")
    eshas.click("Remove Monday's trip")
    eshas.click("Save my timetable")
    expect eshas.address() == "/timetable"
    expect becomes_true(15s, () => faizs.count(css(".withheld")) == 0)
    expect faizs.count(css(".clash")) == 6 and bay_of(faiz) == bay_of(esha)
    for day in ["Tuesday", "Wednesday", "Thursday"] {
      expect clashes_on(faizs, day) == ["9:00 am esha leaves", "6:00 pm esha returns"]
    }
  })
}

test "partners change places once both agree, and keep their bay" with scenarios, test_tabs {
  play(() => {
    (asha, bina) = asha_and_bina()
    give_new_bay(signed_in("admin"), "A7")
    (ashas, binas) = (asha.open_tab("/"), bina.open_tab("/"))
    expect ashas.texts(css(".swap p")) == [
      "It would be calmer the other way round. With you outside, there would be 1 move a week and no close calls.",
    ]
    ashas.click("Ask to change places")
    expect becomes_true(15s, () => binas.is_visible("Stay as we are"))
    binas.click("Stay as we are")
    expect becomes_true(15s, () => ashas.is_visible("Ask to change places"))
    expect ashas.is_visible("You park inside")

    binas.click("Ask to change places")
    expect becomes_true(15s, () => ashas.is_visible("Change places"))
    ashas.click("Change places")
    expect ashas.is_visible("You park outside") and ashas.is_visible("Bay A7")
    expect ashas.texts(css(".clash")) == ["8:00 am bina leaves"]
  })
}

test "both partners are told if the other way round has fewer close calls"
    with scenarios, test_tabs {
  play(() => {
    (gitas, haris) = gitas_and_haris_weeks()
    (gita, hari) = partners("gita", "hari", gitas, haris)
    for tab in [gita.open_tab("/"), hari.open_tab("/")] {
      expect tab.texts(css(".moves, .close-calls")) == ["1 move a week", "1 close call a week"]
      expect tab.has_text(css(".swap"), "It would be calmer the other way round.")
      expect tab.has_text(css(".swap"), "there would be 1 move a week and no close calls.")
    }

    ask_to_change_places(gita)
    agree_to_change_places(hari)
    expect gita.open_tab("/")
      .has_text(css(".swap"), "there would be 1 move and 1 close call a week.")
    expect not hari.open_tab("/").has_text(css(".swap"), "calmer")
  })
}

test "someone who is urged to go inside is told that their times will show"
    with scenarios, test_tabs {
  play(() => {
    // Asha makes up a busy week, so that Bina would have fewer moves with every one of hers shown.
    busy = Timetable { trips: weekdays("05:00", "06:00").trips + weekdays("20:00", "21:00").trips }
    (asha, bina) = partners("asha", "bina", Timetable {}, weekdays("08:00", "18:00"))
    give_new_bay(signed_in("admin"), "A7")
    set_timetable(asha, busy)
    tab = bina.open_tab("/")
    expect tab.has_text(css(".swap"), "It would be calmer the other way round.")
    expect tab.has_text(
      css(".swap"),
      "asha would see the time of each clash and close call, from your timetable.",
    )
  })
}

// These are all the ways in which src/rules.stet lets someone's times be shown by their agreement.
type Consent = inviting | accepting | asking_to_swap | agreeing_to_swap | showing

test "each way of agreeing to show my times says so first" with scenarios, test_tabs {
  play(() => {
    (consent, usual) = (each(Consent.all), weekdays("09:00", "17:00"))

    // With the first of these outside there are only clashes, and with the second only close calls.
    others = each(Timetable {}, with_leeway(usual))
    (me, other) = match consent {
      :inviting | :accepting => (resident("asha", usual), resident("bina", others))
      :asking_to_swap | :agreeing_to_swap => {
        (inner, outer) = partners("bina", "asha", others, usual)
        (outer, inner)
      }
      :showing => partners("asha", "bina", usual, usual)
    }

    if consent is :accepting { send_invitation(other, "asha", :outer) }
    if consent is :agreeing_to_swap { ask_to_change_places(other) }

    if consent is :showing {
      give_new_bay(signed_in("admin"), "A7")
      set_timetable(other, others)
    }

    tab = me.open_tab(if consent is :inviting | :accepting { "/partners" } else { "/" })
    if consent is :inviting { tab.click("Invite bina") }
    if consent is :accepting { tab.click("Accept bina's invitation") }
    expect match consent {
      :inviting | :accepting =>
        tab.has_text(css("dialog"), "you'll both see the time of each clash and close call")
      :asking_to_swap | :agreeing_to_swap =>
        tab.has_text(css(".swap"), "bina would see the time of each clash and close call")
      :showing => tab.has_text(css(".withheld"), "The new times are part of your timetable")
        and tab.has_text(css(".withheld"), "That shows both clashes and close calls.")
    }
  })
}

test "nobody changes places alone, or on numbers that have changed" with scenarios {
  play(() => {
    (asha, bina) = asha_and_bina()
    ask_to_change_places(asha)
    expect agree_to_change_places(asha) fails e
      and e.message == "Your partner hasn't asked to change places."

    // The request was made for the old timetables, so a new one ends it.
    agreeing = Server.partnership.agree_to_swap(Seen.of(arrangement_of(bina)))
    set_timetable(if each(true, false) { asha } else { bina }, Timetable {})
    expect bina.send(agreeing) fails e and e.code == "changed_elsewhere"
    expect agree_to_change_places(bina) fails e
      and e.message == "Your partner hasn't asked to change places."
  })
}

test "nobody asks or agrees to change places on close calls that have changed" with scenarios {
  play(() => {
    week = weekdays("09:00", "18:00")
    (asha, bina) = partners("asha", "bina", week, week)
    (ashas, binas) = (Seen.of(arrangement_of(asha)), Seen.of(arrangement_of(bina)))
    set_timetable(asha, with_leeway(week))
    expect bina.send(Server.partnership.ask_to_swap(binas)) fails e
      and e.code == "changed_elsewhere"

    ask_to_change_places(bina)
    expect asha.send(Server.partnership.agree_to_swap(ashas)) fails e
      and e.code == "changed_elsewhere"
    agree_to_change_places(asha)
  })
}

test "either partner can end it, which frees the bay and both cars" with scenarios, test_tabs {
  play(() => {
    ((asha, bina), office) = (asha_and_bina(), signed_in("admin"))
    give_new_bay(office, "A7")
    old_id = arrangement_of(asha).pair_id
    tab = (if each(true, false) { asha } else { bina }).open_tab("/")
    tab.click("End the partnership")
    tab.click("Stop sharing")
    expect tab.is_visible("See my calmest partners")
    expect office.send(Server.bays.overview()).bays[0].pair is none

    // A screen that still shows the old partnership can't end a new one.
    send_invitation(asha, "bina")
    bina.send(acceptance(bina, "asha"))
    expect asha.send(Server.partnership.end(old_id)) fails e and e.message.contains("has ended")
  })
}

test "two who part and agree again join the back of the queue" with scenarios {
  play(() => {
    office = signed_in("admin")
    (chetan, esha) = partners("Chetan", "Esha", week_of(:chetan), week_of(:esha))
    give_new_bay(office, "A1")
    (dev, farah) = partners("Dev", "Farah", week_of(:dev))
    chetan.send(Server.partnership.end(arrangement_of(chetan).pair_id))
    send_invitation(chetan, "Esha")
    esha.send(acceptance(esha, "Chetan"))

    expect bay_named(office, "A1").pair is none
    for (person, place) in [(dev, 1), (farah, 1), (chetan, 2), (esha, 2)] {
      expect person.send(Server.partnership.mine())?.parking == Parking.queued(place)
    }

    queue = office.send(Server.bays.overview()).queue
    expect queue.map(pair => "{pair.inner.name} and {pair.outer.name}")
      == ["Dev and Farah", "Chetan and Esha"]
  })
}

test "nobody else can end a partnership or change its places" with scenarios {
  play(() => {
    (ours, (chetan, _)) = (arrangement_of(asha_and_bina().0), partners("chetan", "dev"))
    for call in [
      Server.partnership.end(ours.pair_id),
      Server.partnership.drop_swap(ours.pair_id),
      Server.partnership.ask_to_swap(Seen.of(ours)),
      Server.partnership.agree_to_swap(Seen.of(ours)),
    ] {
      expect chetan.send(call) fails e and e.kind is :not_found
    }
  })
}

// ## Close calls

test "close calls wait for Show, and an agreed time stays shown when it becomes a clash"
    with scenarios, test_tabs {
  play(() => {
    (chetan, esha) = partners("chetan", "esha", week_of(:chetan), week_of(:esha))
    give_new_bay(signed_in("admin"), "A7")
    var erratic = with_leeway(week_of(:esha), 120, 120)
    set_timetable(esha, erratic)
    (chetans, eshas) = (chetan.open_tab("/"), esha.open_tab("/"))
    (counts, times) = (css(".moves, .close-calls"), css(".clash, .close-call"))
    for tab in [chetans, eshas] {
      expect tab.texts(counts) == ["No moves", "10 close calls a week"]
      expect tab.texts(css(".next-clash strong")) == ["No clashes, but 10 close calls a week"]
      expect tab.count(css(".calm, .next-clash.none")) == 0
      expect tab.has_text(css(".withheld"), "10 new close calls.")
    }

    expect headlines(chetan)[0]
      == "esha has changed their timetable, which changes your close calls. New close calls: Mon 9:00 am (leaving), Mon 6:00 pm (returning), Tue 9:00 am (leaving), Tue 6:00 pm (returning), Wed 9:00 am (leaving), Wed 6:00 pm (returning) and 4 more."
    expect chetans.count(css(".close-call")) == 10 and chetans.count(css(".close-mark")) == 10
    expect eshas.count(times) == 0 and not eshas.received_text().contains(`"direction":`)

    chetans.click("Show esha the times")
    expect becomes_true(15s, () => eshas.count(css(".close-call")) == 10)
    expect headlines(esha)[0] == "chetan has shown you the times of your new close calls."
    shown = eshas.texts(css(".close-call b"))

    erratic.trips[0] = trip(:monday, "08:00", "17:00")
    set_timetable(esha, erratic)
    for tab in [chetans, eshas] {
      expect becomes_true(15s, () => tab.texts(counts) == ["1 move a week", "9 close calls a week"])
      expect tab.texts(css(":is(.clash, .close-call) b")) == shown
      expect tab.texts(css(".next-clash strong")) == ["Today at 6:00 pm"]
      expect tab.count(css(".withheld")) == 0 and tab.is_visible("Close call")
    }

    expect clashes_on(eshas, "Monday")
      == ["9:00 am chetan leaves (close call)", "6:00 pm chetan returns"]
    expect eshas.attribute(css("[data-day=monday] .close-mark"), "style") == "left: 37.5%;"
  })
}

test "becoming partners agrees to the close calls, which aren't sent until there's a bay"
    with scenarios, test_tabs {
  play(() => {
    (chetan, bina) = partners("chetan", "bina", week_of(:chetan), week_of(:bina))
    tabs = [chetan.open_tab("/"), bina.open_tab("/")]
    for tab in tabs {
      expect tab.is_visible("5 close calls a week")
      expect not tab.received_text().contains(`"direction":`)
    }

    give_new_bay(signed_in("admin"), "A7")
    for tab in tabs {
      expect becomes_true(15s, () => tab.count(css(".close-call")) == 5)
    }
  })
}

test "the next clash is about clashes alone, even while a close call is waiting"
    with scenarios, test_tabs {
  play(() => {
    // Asha's return at 4 pm today is safe at first, and her trip on Friday clashes.
    week = Timetable { trips: [trip(:monday, "09:00", "16:00"), trip(:friday, "09:00", "16:00")] }
    (asha, bina) = partners("asha", "bina", week, one_trip(:monday, "08:00", "17:00"))
    give_new_bay(signed_in("admin"), "A7")
    ashas = asha.open_tab("/timetable")
    ashas.type("Minutes early or late in returning", "61")
    ashas.click("Save my timetable")
    expect ashas.is_visible("Show bina the times")
    binas = bina.open_tab("/")
    for tab in [ashas, binas] {
      expect tab.has_text(css(".withheld"), "1 new close call.")
      expect tab.texts(css(".next-clash strong")) == ["Friday at 9:00 am"]
    }

    // Asha agrees to nothing that she hasn't seen.
    seen = Seen.of(times_of(asha))
    set_timetable(bina, one_trip(:monday, "09:01", "17:00"))
    expect asha.send(Server.partnership.show_times(arrangement_of(asha).pair_id, seen)) fails e
      and e.code == "changed_elsewhere"
    expect becomes_true(15s, () => binas.count(css(".next-clash")) == 0)
    expect binas.has_text(
      css(".withheld"),
      "1 new clash and 1 new close call, so 2 times are waiting.",
    )
  })
}
