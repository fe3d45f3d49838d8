import test_tabs { BrowserTab, css }
import server/scenarios { TestClient, anonymous }
import ./account { joined }
import ./main { play }

// Every detail depends on the name, so that a test notices if it's shown the wrong person's.
pub fn car_of(name: Str) -> CarDetails {
  number = name.bytes.sum(byte => Int(byte)).zero_pad(4)
  CarDetails {
    flat: "B-{name}",
    phone: "98100 0{number}",
    model: "Swift {name}",
    plate: "DL 3C {name.first_bytes(2).upper_ascii()} {number}",
  }
}

pub fn add_car(resident: TestClient, name: Str) {
  resident.send(Server.cars.register(car_of(name)))
}

fn fill_in_car(tab: BrowserTab, plate: Str) {
  tab.type("Flat", "B-204")
  tab.type("Phone", "98100 12345")
  tab.type("Model", "Maruti Swift")
  tab.type("Color", "red")
  tab.type("Number plate", plate)
}

test "a resident registers a car, after a mistake, and then edits it" with scenarios, test_tabs {
  play(() => {
    tab = joined("asha").open_tab("/car")
    fill_in_car(tab, "DL 3")
    tab.click("Register my car")
    expect tab.is_visible("Enter the number plate, such as DL 3C AB 1234.")
    tab.type("Number plate", "DL 3C AB 1234")
    tab.click("Register my car")

    tab.visit("/car")
    expect tab.value("Color") == "red" and tab.value("Number plate") == "DL 3C AB 1234"
    tab.type("Model", "Tata Nexon")
    tab.click("Save")
    tab.reload()
    expect tab.value("Model") == "Tata Nexon"
  })
}

test "a resident has one car, and a visitor has none" with scenarios {
  play(() => {
    asha = joined("asha")
    add_car(asha, "asha")
    expect add_car(asha, "other") fails e and e.message == "You've already registered a car."
    expect add_car(anonymous(), "other") fails e and e.kind is :signed_out
  })
}
