// Scenes run the real main on a simulated network, disk and clock.
import test_tabs { BrowserTab, css, open_tab }
import server/scenarios
import ./helpers { joined }  // so that stet eval has it
import ./helpers { join_by_form, sign_in_by_form }

// Starts the server and runs a scene. Put any settings that the server needs here, as in "LIMIT=5".
pub fn play(scene: fn()) {
  settings: [Str] = [
    "ADMIN_EMAIL=admin@example.com",
    "ADMIN_PASSWORD=a-password",
    "SMTP={scenarios.mail_relay_address("smtp")}",
    "MAIL_FROM=app@example.com",
    "SITE_URL=https://app.example",
  ]

  scenarios.run(main, settings: settings, scene)
}

// Does these steps as someone who has an account, and then signs out.
fn as_person(tab: BrowserTab, name: Str, steps: fn()) {
  sign_in_by_form(tab, name, "a-password")
  steps()
  tab.click("Sign out")
}

test "the example in README.md runs as shown" with scenarios, test_tabs {
  set_time_limit(2m)
  play(() => {
    tab = open_tab("/")
    for (name, flat, plate, leaves, returns) in [
      ("Chetan", "B-204", "DL 3C AB 1234", "09:00", "18:00"),
      ("Esha", "C-101", "DL 8C XY 5678", "08:00", "17:00"),
    ] {
      join_by_form(tab, name)
      tab.click("Register my car")
      tab.type("Flat", flat)
      tab.type("Phone", "98100 12345")
      tab.type("Model", "Maruti Swift")
      tab.type("Number plate", plate)
      tab.click("Register my car")
      tab.click("Enter my week")
      tab.click("Add a trip on Monday")
      tab.type("Monday: leave", leaves)
      tab.type("Monday: return", returns)
      tab.click("Save my timetable")
      tab.click("Sign out")
    }

    as_person(tab, "admin", () => {
      tab.click("Office")
      tab.click("Cars")
      for name in ["Chetan", "Esha"] {
        scenarios.wait(1s)
        tab.click("Approve {name}'s car")
      }
    })

    as_person(tab, "Chetan", () => {
      tab.click("Partners")
      expect tab.texts(css(".match :is(h3, .moves)")) == ["Esha", "1 move a week"]
      tab.click("Invite Esha")
      expect tab.is_checked(css("input[value=inner]"))
      tab.click("Send the invitation")
    })

    as_person(tab, "Esha", () => {
      tab.click(css("nav a[href='/partners']"))
      tab.click("Accept Chetan's invitation")
      tab.click("Become partners")
    })

    as_person(tab, "admin", () => {
      tab.click("Office")
      tab.type("Bay number", "A1")
      tab.click("Add the bay")
      tab.click("Give it to Chetan and Esha")
    })

    for (name, clash) in [("Chetan", "6:00 pm You return"), ("Esha", "6:00 pm Chetan returns")] {
      as_person(tab, name, () => {
        expect tab.is_visible("Bay A1") and tab.is_visible("1 move a week")
        expect tab.texts(css("[aria-label='Clashes and close calls on Monday'] li")) == [clash]
      })
    }
  })
}
