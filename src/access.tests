import calls { Edit, Seen }
import server/access_test { Customer }
import server/scenarios { TestClient, anonymous }
import server/two_worlds
import ../share/car { CarDetails }
import ../share/timetable { Timetable, trip, weekdays, with_leeway }
import ../share/week { Day }
import ./account
import ./helpers {
  add_car, agree_to_change_places, approve_car, arrangement_of, ask_to_change_places, car_of,
  confirm_a_change, confirm_car, give_bay, give_new_bay, invited, joined, pair_up_others, partners,
  remove_car, resident, send_invitation, set_car, signed_in, take_back_bay,
}
import ./main { play }
import ./partnership
import ./people

// This fails if a user can see or change what's another's, or use what's only for staff. It finds
// each export by itself. What the app is meant to share is listed here.
test "each route keeps users apart" with scenarios {
  set_time_limit(5m)
  access_test.run(play, set_up_users, [
    :shared("/_calls/account/join"),
    :shared("/_calls/reset/*"),
    :shared_reply("/_calls/matches/suggestions"),
    :shared("/_calls/invitations/invite"),  // Anyone who is looking may be invited, and is told.
  ])
}

// The test above lets a `:shared` route send anything. This one plays a scene twice, changing only
// a secret, and fails if any route then sends an outsider something different.
test "only staff can tell what a member's email address is" with scenarios {
  set_time_limit(5m)
  two_worlds.run(play, worlds => {
    (admin, (bo, _)) = (signed_in("admin"), invited("bo"))
    pair_up_others()
    confirm_a_change()
    _ = worlds.secretly_either(
      owner: admin,
      outsiders: [bo, anonymous()],
      () => admin.post_call(Server.people.invite("Ann", "ann@example.com", :resident)),
      () => admin.post_call(Server.people.invite("Ann", "amy@example.com", :resident)),
    )
  })
}

// List what a lower role may use after `except`, so that a route that's added later is refused too.
const only_for_admins = """
  /_calls/people/* except /_calls/people/list /_calls/people/invite /_calls/people/withdraw
  /_calls/people/set_disabled
  """

// This is called for each of two users, on one server. If the test can't make an export work, it
// prints a line to add here, and a release waits for that.
fn set_up_users(name: Str) -> Customer {
  (signed_out, admin) = (joined("old-{name}"), signed_in("admin"))
  expect signed_out.post("/_calls/sign_out", "").status() == 204
  ((clerk, _), (leaver, leaver_id)) =
    (invited("clerk-{name}", :secretary), invited("left-{name}", :secretary))

  // The test copies the first approval here, the first confirmation, the first bay that's given and
  // the first that's taken back. Each only works once, so each is undone, and then the test can
  // have everyone try it.
  approve_and_undo("new-{name}", admin)
  (queued, _) = partners("q-{name}", "r-{name}")
  confirm_and_undo("q-{name}", queued, admin)
  give_new_bay(admin, "q-{name}", to: queued)
  people = sharing_a_bay(name, admin) + looking_for_one(name) + [queued]
  take_back_bay(admin, "q-{name}")
  Customer {
    people,
    staff: [copy admin, copy clerk],  // They may see every user's data.
    staff_only: ["/_calls/bays/*", "/_calls/people/*", "/_calls/register/*"],
    refused: [(signed_out, "/_calls/account/my_name"), (clerk, only_for_admins)],
    leavers: [(leaver, admin.new_call(Server.people.set_disabled(leaver_id, true)))],
  }
}

fn approve_and_undo(name: Str, admin: TestClient) {
  applicant = joined(name)
  add_car(applicant, name)
  approve_car(admin, name)
  remove_car(admin, name)
  set_car(applicant, car_of(name))
}

fn confirm_and_undo(name: Str, owner: TestClient, admin: TestClient) {
  for flat in ["C-{name}", car_of(name).flat] {
    set_car(owner, CarDetails { ..car_of(name), flat })
    confirm_car(admin, name)
  }

  set_car(owner, CarDetails { ..car_of(name), flat: "C-{name}" })
}

// Returns two partners who have changed places once, and one of whom asks to change back.
fn sharing_a_bay(name: Str, admin: TestClient) -> List<TestClient> {
  week = weekdays("09:00", "17:00")
  (first, second) = partners(name, "mate-{name}", week, week)
  ask_to_change_places(first)
  agree_to_change_places(second)
  give_new_bay(admin, name, to: first)
  take_back_bay(admin, name)
  give_bay(admin, name, to: first)
  ask_to_change_places(second)
  second.send(Server.partnership.show_times(arrangement_of(second).pair_id, Seen.of([])))
  [first, second]
}

// Returns two neighbors, one of whom has invited the other.
fn looking_for_one(name: Str) -> List<TestClient> {
  // The test can tell whose timetable this is, since its times depend on the name.
  minutes = name.bytes.sum(byte => Int(byte)) % 60
  trips = Day.all.map(day => trip(day, "08:{minutes.zero_pad(2)}", "19:00"))
  week = with_leeway(Timetable { trips })
  (host, guest) = (resident("host-{name}", week), resident("guest-{name}", week))
  send_invitation(host, "guest-{name}")
  changing = Server.account.change_password("a-password", "another-password")
  [guest, host.with_login(host.post_call(changing))]
}
