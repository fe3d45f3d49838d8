// Each of these plays a scene twice, changing only a secret, and fails if any route then sends an
// outsider something different.
import calls { Edit, Seen }
import server/scenarios { Reply, TestClient, anonymous }
import server/two_worlds
import ../share/car { CarDetails }
import ../share/clashes { Fit, moves }
import ../share/timetable { Timetable, trip, weekdays, with_leeway }
import ./helpers {
  acceptance, add_car, arrangement_of, bay_of, car_of, confirm_a_change, give_bay, give_new_bay,
  id_of, invited, joined, make_secretary, match_of, pair_up_others, partners, press_show, resident,
  send_invitation, set_timetable, signed_in, take_back_bay,
}
import ./invitations { Offer }
import ./main { play }
import ./matches { Match }
import ./partnership { Arrangement }
import ./people

// Replaces a timetable that has no trips.
fn enter(person: TestClient, timetable: Timetable) -> Reply {
  person.post_call(Server.timetables.save(Edit.of(Timetable {}, timetable)))
}

// The same goes for a mailed link, and for withdrawing the account that it's for.
fn use_mailed_links() {
  (_, office) = (invited("xavier"), signed_in("admin"))
  office.send(Server.people.invite("wasim", "wasim@example.com", :resident))
  office.send(Server.people.withdraw(id_of(office, "wasim")))
}

// A caller might try to learn a count by seeing whether a guess at it is accepted.
fn guess_at(outsiders: [TestClient], found: Match) {
  for outsider in outsiders {
    guess = Match {
      ..found,
      fit: Fit { as_inner: moves(0), as_outer: moves(0) },
      calmest: moves(0),
    }

    _ = outsider.post_call(Server.invitations.invite(Seen.of(guess), :inner))
    offer = Offer {
      neighbor: found.neighbor,
      my_position: :inner,
      tally: moves(0),
      has_lapsed: false,
    }

    _ = outsider.post_call(Server.invitations.accept(Seen.of(offer)))
  }
}

// The outsider invites Asha with the true counts, and is left an invitation of hers to accept.
fn trade_invitations(asha: TestClient, outsider: TestClient, name: Str) {
  guess_at([copy outsider], match_of(outsider, "asha"))
  send_invitation(outsider, "asha")
  send_invitation(asha, name)
}

// Asha's two timetables have no time or leeway in common, but give the same counts with office
// hours.
fn choose_a_shift(edit worlds: two_worlds.Worlds, asha: TestClient, outsiders: [TestClient]) {
  _ = worlds.secretly_either(
    owner: asha,
    outsiders: outsiders,
    () => enter(asha, weekdays("08:00", "16:00")),
    () => enter(asha, with_leeway(weekdays("10:30", "21:15"))),
  )
}

// These two give different counts as well.
fn choose_any_week(edit worlds: two_worlds.Worlds, asha: TestClient, outsiders: [TestClient]) {
  _ = worlds.secretly_either(
    owner: asha,
    outsiders: outsiders,
    () => enter(asha, weekdays("08:00", "19:00")),
    () => enter(asha, with_leeway(Timetable { trips: [trip(:sunday, "22:00", "06:00")] })),
  )
}

fn office_hours() -> Timetable { weekdays("09:00", "17:00") }

// An outsider who saves just any week can rightly get different counts in the two worlds, as
// README.md says. So where the counts are shown, the scene saves one that keeps them the same.
const saving_any_week: [Str] = ["POST /_calls/timetables/save"]

fn shorter_hours() -> Timetable { weekdays("09:30", "16:30") }

// ## Timetables

test "the office and an unapproved resident learn nothing of a timetable" with scenarios {
  set_time_limit(5m)
  two_worlds.run(play, worlds => {
    pair_up_others()
    use_mailed_links()
    confirm_a_change()
    (asha, newcomer) = (resident("asha", Timetable {}), joined("newcomer"))
    found = match_of(resident("bina", Timetable {}), "asha")
    add_car(newcomer, "newcomer")
    set_timetable(newcomer, office_hours())
    outsiders = [signed_in("admin"), newcomer, anonymous()]
    choose_any_week(edit worlds, asha, outsiders)
    guess_at(outsiders, found)
  })
}

test "a neighbor can't tell apart two timetables that give the same counts" with scenarios {
  set_time_limit(5m)
  is_secretary = each(false, true)
  two_worlds.run(play, worlds => {
    use_mailed_links()
    confirm_a_change()
    (asha, bina) = (resident("asha", Timetable {}), resident("bina", office_hours()))
    if is_secretary { make_secretary("bina") }
    choose_a_shift(edit worlds, asha, [copy bina])
    set_timetable(bina, shorter_hours())
    trade_invitations(asha, bina, "bina")
  }, except: saving_any_week)
}

test "a partner can't see the times that don't clash" with scenarios {
  set_time_limit(5m)
  is_secretary = each(false, true)
  two_worlds.run(play, worlds => {
    use_mailed_links()
    confirm_a_change()
    (asha, bina) = partners("asha", "bina", Timetable {}, weekdays("08:00", "19:00"))
    give_new_bay(signed_in("admin"), "A7")
    if is_secretary { make_secretary("bina") }
    _ = worlds.secretly_either(
      owner: asha,
      outsiders: [copy bina],
      () => enter(asha, weekdays("09:00", "20:00")),
      () => enter(asha, weekdays("11:45", "20:00")),
    )

    press_show(asha)

    // Bina tries to see the rest, by making every one of them a clash.
    set_timetable(bina, Timetable {})
    if is_secretary {
      take_back_bay(bina, "A7")
      give_bay(bina, "A7", to: bina)
    }
  })
}

test "a partner who sees a close call can't see the leeway, or the times that are safe"
    with scenarios {
  set_time_limit(5m)
  two_worlds.run(play, worlds => {
    use_mailed_links()
    binas = weekdays("08:00", "19:00")
    (asha, bina) = partners("asha", "bina", Timetable {}, binas)
    give_new_bay(signed_in("admin"), "A7")
    _ = worlds.secretly_either(
      owner: asha,
      outsiders: [copy bina],
      () => enter(asha, with_leeway(weekdays("09:00", "18:50"), 5, 15)),
      () => enter(asha, with_leeway(weekdays("09:45", "18:50"), 30, 90)),
    )

    press_show(asha)

    // Bina tries to see the rest, by making every one of them a close call.
    set_timetable(bina, with_leeway(binas, 120, 120))
    expect bay_of(bina).close_calls.size == 5 and bay_of(bina).withheld.close_calls == 5
  }, except: saving_any_week)
}

test "a notice doesn't tell which hidden times came or went, or how many" with scenarios {
  set_time_limit(5m)
  has_bay = each(true, false)
  two_worlds.run(play, worlds => {
    use_mailed_links()
    (asha, bina) = partners("asha", "bina")
    if has_bay { give_new_bay(signed_in("admin"), "A7") }
    _ = worlds.secretly_either(
      owner: asha,
      outsiders: [copy bina],
      () => enter(asha, weekdays("09:00", "20:00")),
      () => enter(asha, weekdays("11:45", "21:00")),
    )

    // This moves five of her times in one world, and ten in the other.
    set_timetable(asha, office_hours())
  })
}

// ## Ex-partners

// Returns Asha and Bina, who have shared a bay and parted, and what Bina's screen last showed.
fn ex_partners() -> (TestClient, TestClient, Arrangement) {
  (asha, bina) = partners("asha", "bina", Timetable {}, office_hours())
  give_new_bay(signed_in("admin"), "A7")
  ours = arrangement_of(bina)
  asha.send(Server.partnership.end(ours.pair_id))
  (asha, bina, ours)
}

fn try_as_partner(outsider: TestClient, ours: Arrangement) {
  _ = outsider.post_call(Server.partnership.show_times(ours.pair_id, Seen.of([])))
  _ = outsider.post_call(Server.partnership.ask_to_swap(Seen.of(ours)))
  _ = outsider.post_call(Server.partnership.agree_to_swap(Seen.of(ours)))
}

test "an ex-partner learns only the counts, as any neighbor does" with scenarios {
  set_time_limit(5m)
  two_worlds.run(play, worlds => {
    (asha, bina, ours) = ex_partners()
    use_mailed_links()
    choose_a_shift(edit worlds, asha, [copy bina])
    try_as_partner(bina, ours)
    trade_invitations(asha, bina, "bina")
  })
}

test "an ex-partner and a secretary with a car learn nothing of another pair" with scenarios {
  set_time_limit(5m)
  two_worlds.run(play, worlds => {
    ((asha, bina, ours), secretary) = (ex_partners(), resident("sec", office_hours()))
    make_secretary("sec")
    (found, chetan) = (match_of(bina, "asha"), resident("chetan", office_hours()))
    send_invitation(asha, "chetan")
    chetan.send(acceptance(chetan, "asha"))
    give_bay(secretary, "A7", to: asha)
    use_mailed_links()
    confirm_a_change()

    (outsiders, theirs) = ([bina, secretary], arrangement_of(chetan))
    choose_any_week(edit worlds, asha, outsiders)
    guess_at(outsiders, found)
    for outsider in outsiders {
      for guess in [copy ours, copy theirs] { try_as_partner(outsider, guess) }
    }
  })
}

// ## Phone numbers and plates

// Bina has been Asha's partner, and Chetan never has.
fn change_car(edit worlds: two_worlds.Worlds, changed: CarDetails) {
  ((asha, bina, ours), chetan) = (ex_partners(), resident("chetan", Timetable {}))
  use_mailed_links()
  _ = worlds.secretly(owner: asha, outsiders: [copy bina, copy chetan], () => {
    asha.post_call(Server.cars.update(Edit.of(car_of("asha"), changed)))
  })

  try_as_partner(bina, ours)
  for (outsider, name) in [(bina, "bina"), (chetan, "chetan")] {
    // Accepting would rightly show her details, so Asha withdraws her invitation first.
    trade_invitations(asha, outsider, name)
    accepting = acceptance(outsider, "asha")
    asha.send(Server.invitations.withdraw(match_of(asha, name).neighbor.id))
    _ = outsider.post_call(accepting)
  }
}

test "a neighbor who isn't a partner can't see a phone number" with scenarios {
  set_time_limit(5m)
  changed = CarDetails { ..car_of("asha"), phone: "99999 11111" }
  two_worlds.run(play, worlds => change_car(edit worlds, changed))
}

// Plates are unique, so someone who enters a plate as their own is told if it's taken.
test "a neighbor who isn't a partner can't see a plate" with scenarios {
  set_time_limit(5m)
  changed = CarDetails { ..car_of("asha"), plate: "HR 26 DK 8337" }
  two_worlds.run(play, worlds => change_car(edit worlds, changed), except: [
    "POST /_calls/cars/update",
  ])
}
