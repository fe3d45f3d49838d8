// A click on a row's button often takes that row away, and the next row's button takes its place.
import test_tabs { BrowserTab, css }
import server/scenarios { wait }
import ../share/car { CarDetails }
import ../share/timetable { Timetable }
import ./account { joined, signed_in }
import ./bays { partners }
import ./cars { add_car, car_of, set_car }
import ./invitations { send_invitation }
import ./main { play }
import ./matches { resident }

const names = ["asha", "bina", "dev"]

// Each of these needs one click, and takes its row off the list.
table Button | first: Str                        | rows: Str {
  approve    | "Approve asha's car"              | ".applications li"
  confirm    | "Confirm asha's car"              | ".changes li"
  give_it    | "Give it to asha and mate-asha"   | ".queue li"
  delete     | "Delete bay asha"                 | ".bay-tile"
  decline    | "Decline asha's invitation"       | ".received"
  withdraw   | "Withdraw the invitation to asha" | ".sent"
}

fn with_three_rows(button: Button) -> BrowserTab {
  (office, me) = (signed_in("admin"), resident("me", Timetable {}))
  for name in names {
    match button {
      :approve => add_car(joined(name), name)
      :confirm => set_car(resident(name, Timetable {}), CarDetails { ..car_of(name), flat: "C-7" })
      :give_it => _ = partners(name, "mate-{name}")
      :delete => {}
      :decline => send_invitation(resident(name, Timetable {}), "me")
      :withdraw => {
        _ = resident(name, Timetable {})
        send_invitation(me, name)
      }
    }

    office.send(Server.bays.add(name, ""))
  }

  match button {
    :approve | :confirm => office.open_tab("/office/cars")
    :give_it | :delete => office.open_tab("/office")
    :decline | :withdraw => me.open_tab("/partners")
  }
}

// Clicks whatever is now where the pointer was left.
fn click_again(tab: BrowserTab) {
  tab.pointer_down()
  tab.pointer_up()
}

test "a double click changes one row, and a click two seconds later changes another"
    with scenarios, test_tabs {
  set_time_limit(2m)
  play(() => {
    button = each(Button.all)
    tab = with_three_rows(button)
    tab.click(button.first)
    wait(each(600ms, 150ms, 900ms))
    click_again(tab)
    wait(2s)
    expect tab.count(css(button.rows)) == 2
    click_again(tab)
    expect tab.count(css(button.rows)) == 1
  })
}
