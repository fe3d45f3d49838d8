// The frame around the secretary's screens.
import router
import widgets/tabs
import ./layout { Shell }

table Desk | label: Str | address: Href {
  bays     | "Bays"     | "/office"
  cars     | "Cars"     | "/office/cars"
  people   | "Accounts" | "/office/people"
}

pub view Office(children: view()) in Shell {
  live desk = Desk.from_name(router.segments().get(1) else "") else :bays

  <h1>"Secretary's office"</h1>
  <tabs.Tabs
    id="desks"
    aria-label="Office"
    items={Desk.all}
    selected={@desk}
    on.select={router.push(value.address)}
  >
    view label(choice) { {choice.label} }
  </tabs.Tabs>
  <tabs.Panel id="desks" class="stack desk">children()</tabs.Panel>
}
