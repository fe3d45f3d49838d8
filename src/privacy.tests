// Each of these plays a scene twice, changing only a secret, and fails if any route then sends an
// outsider something different.
import calls { Edit, Seen }
import server/scenarios { Reply, TestClient, anonymous }
import server/two_worlds
import ../share/car { CarDetails }
import ../share/clashes { Fit }
import ../share/timetable { Timetable, trip, weekdays }
import ./account { joined, signed_in }
import ./bays { give_new_bay, partners }
import ./cars { add_car, car_of }
import ./invitations { Offer }
import ./main { play }
import ./matches { Match, match_of, resident }
import ./timetables { set_timetable }

// Replaces a timetable that has no trips.
fn enter(person: TestClient, timetable: Timetable) -> Reply {
  person.post_call(Server.timetables.save(Edit.of(Timetable {}, timetable)))
}

// A caller might try to learn a count by seeing whether a guess at it is accepted.
fn guess_at(outsiders: [TestClient], found: Match) {
  for outsider in outsiders {
    guess = Match { ..found, fit: Fit { as_inner: 0, as_outer: 0 }, fewest_moves: 0 }
    _ = outsider.post_call(Server.invitations.invite(Seen.of(guess), :inner))
    offer = Offer { neighbor: found.neighbor, my_position: :inner, moves: 0, has_lapsed: false }
    _ = outsider.post_call(Server.invitations.accept(Seen.of(offer)))
  }
}

test "the office and an unapproved resident learn nothing of a timetable" with scenarios {
  set_time_limit(5m)
  two_worlds.run(play, worlds => {
    (asha, newcomer) = (resident("asha", Timetable {}), joined("newcomer"))
    found = match_of(resident("bina", Timetable {}), "asha")
    add_car(newcomer, "newcomer")
    set_timetable(newcomer, weekdays("09:00", "17:00"))
    outsiders = [signed_in("admin"), newcomer, anonymous()]
    _ = worlds.secretly_either(
      owner: asha,
      outsiders: outsiders,
      () => enter(asha, weekdays("08:00", "19:00")),
      () => enter(asha, Timetable { trips: [trip(:sunday, "22:00", "06:00")] }),
    )
    guess_at(outsiders, found)
  })
}

test "a neighbor can't tell apart two timetables that give the same counts" with scenarios {
  set_time_limit(5m)
  two_worlds.run(play, worlds => {
    (asha, bina) = (resident("asha", Timetable {}), resident("bina", weekdays("09:00", "17:00")))
    _ = worlds.secretly_either(
      owner: asha,
      outsiders: [copy bina],
      () => enter(asha, weekdays("08:00", "16:00")),
      () => enter(asha, weekdays("10:30", "21:15")),
    )
    guess_at([copy bina], match_of(bina, "asha"))
  })
}

test "a partner can't see the times that don't clash" with scenarios {
  set_time_limit(5m)
  two_worlds.run(play, worlds => {
    (asha, bina) = partners("asha", "bina", Timetable {}, weekdays("08:00", "19:00"))
    give_new_bay(signed_in("admin"), "A7")
    _ = worlds.secretly_either(
      owner: asha,
      outsiders: [copy bina],
      () => enter(asha, weekdays("09:00", "20:00")),
      () => enter(asha, weekdays("11:45", "20:00")),
    )

    // Bina tries to see the rest, by making every one of them a clash.
    set_timetable(bina, Timetable {})
  })
}

fn change_car(edit worlds: two_worlds.Worlds, changed: CarDetails) {
  (asha, bina) = (resident("asha", Timetable {}), resident("bina", Timetable {}))
  _ = worlds.secretly(owner: asha, outsiders: [copy bina], () => {
    asha.post_call(Server.cars.update(Edit.of(car_of("asha"), changed)))
  })

  guess_at([copy bina], match_of(bina, "asha"))
}

test "a neighbor who isn't a partner can't see a phone number" with scenarios {
  set_time_limit(5m)
  changed = CarDetails { ..car_of("asha"), phone: "99999 11111" }
  two_worlds.run(play, worlds => change_car(edit worlds, changed))
}

// Plates are unique, so someone who enters a plate as their own is told if it's taken.
test "a neighbor who isn't a partner can't see a plate" with scenarios {
  set_time_limit(5m)
  changed = CarDetails { ..car_of("asha"), plate: "HR 26 DK 8337" }
  two_worlds.run(play, worlds => change_car(edit worlds, changed), except: [
    "POST /_calls/cars/update",
  ])
}
