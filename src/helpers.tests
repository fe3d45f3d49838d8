// What several files' scenes do, as a person would through the page's calls. `play`, which runs a
// scene, is in main.tests, and the helpers that make timetables are in share/timetable.tests.
import calls { Edit, ExportCall, Seen }
import test_tabs { BrowserTab }
import server/scenarios {
  Checkpoint, Reply, TestClient, anonymous, as_user, becomes_true, checkpoint, last_as_reply,
}
import ../share/car { CarDetails }
import ../share/clashes { Movement, Position }
import ../share/timetable { Timetable, one_trip, trip, weekdays, with_leeway }
import ./account
import ./bays { ListedBay }
import ./cars
import ./invitations
import ./matches { Match }
import ./news
import ./partnership { Arrangement, OurBay }
import ./people { Person }
import ./register { Entry }
import ./reset
import ./roles { Role }
import ./state { BayName }
import ./timetables

// ## Accounts

// `Server.FILE.NAME(…)` makes the call that the page would. A client's `send` sends it and returns
// the result, or fails as it would on the page. `post_call` returns the whole reply.
pub fn joined(name: Str, full_name: Str? = none) -> TestClient {
  since = checkpoint()
  _ = post_join(name, none, full_name: full_name)
  as_user(name).with_login(post_join(name, mailed_code(name, since), full_name: full_name))
}

pub fn post_join(name: Str, code: Text?, full_name: Str? = none) -> Reply {
  anonymous()
    .post_call(Server.account.join(full_name else name, "{name}@example.com", "a-password", code))
}

// Returns the code in the newest mail to them, which starts with that or with a link that ends in
// it.
pub fn mailed_code(name: Str, since: Checkpoint) -> Text {
  to_them: Text = "MAIL {name.lower_ascii()}@example.com"
  expect becomes_true(20s, () => not since.outgoing_calls(to_them).is_empty())
  line = copy last_as_reply(since.outgoing_calls(to_them)).body.lines()[0]
  Text(line.cut('#').1 else line)
}

// The settings in `play` add an admin, who is `signed_in("admin")`.
pub fn signed_in(name: Str) -> TestClient {
  signing_in = Server.account.sign_in("{name}@example.com", "a-password")
  as_user(name).with_login(anonymous().post_call(signing_in))
}

pub fn join_by_form(tab: BrowserTab, name: Str) {
  tab.click("Create an account")
  tab.type("Email", "{name}@example.com")
  tab.type("Name", name)
  tab.type("Password", "a-password")
  since = checkpoint()
  tab.click("Join")
  tab.type("Code", mailed_code(name, since))
  tab.click("Join")
}

pub fn sign_in_by_form(tab: BrowserTab, name: Str, password: Str) {
  tab.type("Email", "{name}@example.com")
  tab.type("Password", password)
  tab.click("Sign in")
}

// Returns someone whom the admin has invited, and their account's id.
pub fn invited(name: Str, role: Role = :resident) -> (TestClient, Text) {
  admin = signed_in("admin")
  (use_link(name, invite_as(admin, name, role)), id_of(admin, name))
}

// Returns the code in the link that they're mailed.
pub fn invite_as(staff: TestClient, name: Str, role: Role) -> Text {
  since = checkpoint()
  staff.send(Server.people.invite(name, "{name}@example.com", role))
  mailed_code(name, since)
}

pub fn use_link(name: Str, code: Str) -> TestClient {
  anonymous().send(Server.reset.set_password(code, "a-password"))
  signed_in(name)
}

pub fn make_secretary(name: Str) {
  admin = signed_in("admin")
  admin.send(Server.people.set_role(id_of(admin, name), :secretary))
}

pub fn id_of(staff: TestClient, name: Str) -> Text {
  account_in(staff.send(Server.people.list()), name).id
}

pub fn account_in(everyone: [Person], name: Str) -> Person {
  copy (everyone.first_where(it => it.email == "{name}@example.com") else panic("not listed"))
}

// ## Cars

// Every detail depends on the name, so that a test notices if it's shown the wrong person's.
pub fn car_of(name: Str) -> CarDetails {
  number = name.bytes.sum(byte => Int(byte)).zero_pad(4)
  CarDetails {
    flat: "B-{name}",
    phone: "98100 0{number}",
    model: "Swift {name}",
    plate: "DL 3C {name.first_bytes(2).upper_ascii()} {number}",
  }
}

pub fn add_car(resident: TestClient, name: Str) {
  resident.send(Server.cars.register(car_of(name)))
}

pub fn set_car(resident: TestClient, details: CarDetails) {
  saved = resident.send(Server.cars.mine()) else panic("no car")
  _ = resident.send(Server.cars.update(Edit.of(saved.details, details)))
}

pub fn entry_of(office: TestClient, name: Str) -> Entry {
  entries = office.send(Server.register.list())
  copy (entries.first_where(entry => entry.name == name) else panic("not in the register"))
}

pub fn approve_car(office: TestClient, name: Str) {
  office.send(Server.register.approve(Seen.of(entry_of(office, name))))
}

pub fn remove_car(office: TestClient, name: Str) {
  office.send(Server.register.remove(Seen.of(entry_of(office, name))))
}

pub fn confirm_car(office: TestClient, name: Str) {
  office.send(Server.register.confirm(Seen.of(entry_of(office, name))))
}

// ## Residents and their weeks

pub fn set_timetable(resident: TestClient, timetable: Timetable) {
  saved = resident.send(Server.timetables.mine()).timetable
  _ = resident.send(Server.timetables.save(Edit.of(saved, timetable)))
}

// Returns someone who has an approved car and a timetable.
pub fn resident(name: Str, timetable: Timetable) -> TestClient {
  person = joined(name)
  add_car(person, name)
  approve_car(signed_in("admin"), name)
  set_timetable(person, timetable)
  person
}

pub fn match_of(person: TestClient, name: Str) -> Match {
  matches = person.send(Server.matches.suggestions()).matches
  copy (matches.first_where(found => found.neighbor.name == name) else panic("not suggested"))
}

// Each of these drives from Monday to Friday, with a leeway of 10 and 20.
pub table Commuter | leaves: Str | returns: Str {
  anil             | "08:00"     | "17:00"
  bina             | "08:50"     | "19:00"
  chetan           | "09:00"     | "18:00"
  dev              | "09:00"     | "18:00"
  esha             | "08:00"     | "19:00"
}

pub fn week_of(who: Commuter) -> Timetable { with_leeway(weekdays(who.leaves, who.returns)) }

pub fn with_monday(who: Commuter, leaves: Str, returns: Str) -> Timetable {
  var week = week_of(who)
  week.trips[0] = trip(:monday, leaves, returns)
  week
}

pub fn commuter(who: Commuter) -> TestClient { resident(who.name, week_of(who)) }

// There's one move either way round, and a close call too with Gita inside.
pub fn gitas_and_haris_weeks() -> (Timetable, Timetable) {
  (
    with_leeway(one_trip(:monday, "09:00", "18:00")),
    with_leeway(one_trip(:monday, "08:50", "17:00")),
  )
}

pub fn headlines(person: TestClient) -> List<Text> {
  person.send(Server.news.mine()).map(headline => headline.text)
}

// ## Partners

pub fn send_invitation(sender: TestClient, name: Str, position: Position = :inner) {
  sender.send(Server.invitations.invite(Seen.of(match_of(sender, name)), position))
}

// The call that accepts this sender's invitation, as it is now.
pub fn acceptance(invitee: TestClient, sender: Str) -> ExportCall<()> {
  offers = invitee.send(Server.invitations.mine()).received
  seen = offers.first_where(it => it.neighbor.name == sender) else panic("not invited")
  Server.invitations.accept(Seen.of(seen))
}

// Returns two new partners, with the inner one first.
pub fn partners(
  inner: Str,
  outer: Str,
  inner_week: Timetable = Timetable {},
  outer_week: Timetable = Timetable {},
) -> (TestClient, TestClient) {
  (first, second) = (resident(inner, inner_week), resident(outer, outer_week))
  send_invitation(first, outer, :inner)
  second.send(acceptance(second, inner))
  (first, second)
}

// Asha parks inside. Bina is in her way on Monday evening, and for both ends of Saturday's night
// out. The other way round, Asha would be in the way only as Bina leaves on Monday.
pub fn asha_and_bina() -> (TestClient, TestClient) {
  partners(
    "asha",
    "bina",
    Timetable { trips: [trip(:monday, "09:00", "18:00"), trip(:saturday, "20:15", "00:30")] },
    Timetable { trips: [trip(:monday, "08:00", "17:00")] },
  )
}

pub fn arrangement_of(person: TestClient) -> Arrangement {
  copy (person.send(Server.partnership.mine()) else panic("no partner")).arrangement
}

pub fn ask_to_change_places(person: TestClient) {
  person.send(Server.partnership.ask_to_swap(Seen.of(arrangement_of(person))))
}

pub fn agree_to_change_places(person: TestClient) {
  person.send(Server.partnership.agree_to_swap(Seen.of(arrangement_of(person))))
}

// ## Bays

pub fn bay_named(office: TestClient, name: Str) -> ListedBay {
  bays = office.send(Server.bays.overview()).bays
  copy (bays.first_where(bay => bay.name == name) else panic("no such bay"))
}

// Gives a bay to the pair that `to` is in, or else to the one at the front of the queue.
pub fn give_bay(office: TestClient, name: Str, to: TestClient? = none) {
  pair_id = match to {
    some(partner) => copy arrangement_of(partner).pair_id
    none => copy office.send(Server.bays.overview()).queue[0].id
  }

  office.send(Server.bays.give(pair_id, bay_named(office, name).id))
}

pub fn give_new_bay(office: TestClient, name: BayName, to: TestClient? = none) {
  office.send(Server.bays.add(name, "By Gate 2"))
  give_bay(office, name, to: to)
}

pub fn take_back_bay(office: TestClient, name: Str) {
  office.send(Server.bays.take_back(Seen.of(bay_named(office, name))))
}

pub fn bay_of(person: TestClient) -> OurBay {
  some(:given(bay)) = person.send(Server.partnership.mine())?.parking else panic("no bay")
  copy bay
}

// The clashes and then the close calls that this partner can see.
pub fn times_of(person: TestClient) -> List<Movement> {
  bay = bay_of(person)
  bay.clashes + bay.close_calls
}

// The inner partner agrees to the clashes and close calls that they see.
pub fn press_show(inner: TestClient) {
  seen = Seen.of(times_of(inner))
  inner.send(Server.partnership.show_times(arrangement_of(inner).pair_id, seen))
}

// ## For the tests that copy a scene's calls

// The test can't make up an invitation or an acceptance, which has to match what its sender was
// shown. So in a scene that has none, two others send them for it to copy.
pub fn pair_up_others() { _ = partners("yash", "zoya") }

// The same goes for the office's confirmation of a changed car.
pub fn confirm_a_change() {
  (vijay, office) = (joined("vijay"), signed_in("admin"))
  add_car(vijay, "vijay")
  approve_car(office, "vijay")
  set_car(vijay, CarDetails { ..car_of("vijay"), flat: "C-7" })
  confirm_car(office, "vijay")
}
