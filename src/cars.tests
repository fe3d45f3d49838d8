import test_tabs { BrowserTab, css, open_tab }
import server/scenarios { TestClient, anonymous, becomes_true }
import ./bays
import ./helpers { add_car, approve_car, give_new_bay, join_by_form, joined, partners, signed_in }
import ./main { play }
import ./partnership
import ./timetables

fn fill_in_car(tab: BrowserTab, plate: Str) {
  tab.type("Flat", "B-204")
  tab.type("Phone", "98100 12345")
  tab.type("Model", "Maruti Swift")
  tab.type("Color", "red")
  tab.type("Number plate", plate)
}

test "a resident registers a car, after a mistake, and then edits it" with scenarios, test_tabs {
  play(() => {
    tab = joined("asha").open_tab("/car")
    fill_in_car(tab, "DL 3")
    tab.click("Register my car")
    expect tab.is_visible("Enter the number plate, such as DL 3C AB 1234.")
    tab.type("Number plate", "DL 3C AB 1234")
    tab.click("Register my car")

    tab.visit("/car")
    expect tab.value("Color") == "red" and tab.value("Number plate") == "DL 3C AB 1234"
    tab.type("Model", "Tata Nexon")
    tab.type("Number plate", "dl 03c-AB 0123")
    tab.click("Save")
    tab.reload()
    expect tab.value("Model") == "Tata Nexon" and tab.texts(css(".plate")) == ["dl 03c-AB 0123"]
  })
}

test "a resident has one car, and a visitor has none" with scenarios {
  play(() => {
    asha = joined("asha")
    add_car(asha, "asha")
    expect add_car(asha, "other") fails e and e.message == "You've already registered a car."
    expect add_car(anonymous(), "other") fails e and e.kind is :signed_out
  })
}

test "a newcomer is led through the steps to finding a partner" with scenarios, test_tabs {
  play(() => {
    (tab, done) = (open_tab("/"), css(".step.done h3"))
    join_by_form(tab, "asha")
    expect tab.texts(done).is_empty()
    tab.click("Register my car")
    fill_in_car(tab, "DL 3C AB 1234")
    tab.click("Register my car")
    expect tab.texts(done) == ["Register your car"]

    tab.click("Enter my week")
    tab.click("Save my timetable")
    expect tab.texts(done) == ["Register your car", "Enter your usual week"]
    expect not tab.is_visible("See my calmest partners")
    approve_car(signed_in("admin"), "asha")
    expect becomes_true(15s, () => tab.is_visible("See my calmest partners"))
    expect tab.count(done) == 3
  })
}

test "withdrawing a car deletes it and its timetable, and frees its partner and bay"
    with scenarios, test_tabs {
  play(() => {
    ((asha, bina), office) = (partners("asha", "bina"), signed_in("admin"))
    give_new_bay(office, "A7")
    tab = asha.open_tab("/car")
    tab.click("Withdraw my car")
    tab.click("Withdraw it")
    expect tab.is_visible("Register my car") and not asha.send(Server.timetables.mine()).is_entered
    expect bina.send(Server.partnership.mine()) is none
    expect office.send(Server.bays.overview()).bays[0].pair is none
    expect office.send(Server.register.list()).map(entry => entry.name) == ["bina"]
  })
}
