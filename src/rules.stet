// The rules about saved data. They run after every change, whichever mutation or job made it, and
// if one is broken, nothing is saved. A `proved require` also shows that no change breaks its rule.
part of state

pub State is saved_state.Stored {
  keeps_members = true
  keeps_jobs = true
  staff_role = Role.secretary.rank()  // The lowest rank for an export that takes `Staff`.

  // These say who may change what.
  fn rules(before: State, after: State, edit tx: saved_state.Tx) {
    // A new table won't compile until it's listed here, so that it isn't left without a rule.
    State {
      names: _,
      cars: _,
      timetables: _,
      timetable_changes: _,
      invitations: _,
      pairs: _,
      bays: _,
      news: _,
      outbox: _,
    } = after

    (me, is_secretary) = (copy tx.user_id, tx.role >= Role.secretary.rank())

    kept_names = tx.keeps_rule(
      "only the secretary can set someone else's name",
      is_secretary or sets_only_own_name(before, after, me),
    )
    proved require kept_names

    kept_details =
      tx.keeps_rule("only its owner can describe a car", describes_only_own_car(before, after, me))
    proved require kept_details

    kept_approvals = tx.keeps_rule(
      "only the secretary approves a car",
      is_secretary or approves_no_car(before, after),
    )
    proved require kept_approvals

    kept_confirmations = tx.keeps_rule(
      "only the secretary confirms a car's plate and flat",
      keeps_what_was_approved(before, after, is_secretary),
    )
    proved require kept_confirmations

    kept_plates =
      tx.keeps_rule("no car takes an approved car's plate", takes_no_held_plate(before, after))
    proved require kept_plates

    kept_standings = tx.keeps_rule(
      "only its owner or the secretary takes a car off the register",
      is_secretary or after.cars.all_changes(before.cars, (id, _, _) => id == me),
    )
    proved require kept_standings

    kept_removals = tx.keeps_rule(
      "a resident is told when someone else takes their car off the register",
      tells_of_each_removal(before, after, me, tx.now),
    )
    proved require kept_removals

    kept_timetables =
      tx.keeps_rule("only I can change my timetable", changes_only_own_timetable(before, after, me))
    proved require kept_timetables

    kept_changes = tx.keeps_rule(
      "a change of timetable counts for 24 hours",
      forgets_no_recent_change(before, after, tx.now),
    )
    proved require kept_changes

    kept_invitations = tx.keeps_rule(
      "nobody sends an invitation in my name",
      sends_only_own_invitations(before, after, me),
    )
    proved require kept_invitations

    kept_others_invitations = tx.keeps_rule(
      "a stranger can't end an invitation",
      ends_only_own_invitations(before, after, me),
    )
    proved require kept_others_invitations

    kept_places = tx.keeps_rule(
      "partners have both agreed to their places",
      places_are_agreed(before, after, me),
    )
    proved require kept_places

    kept_counts = tx.keeps_rule(
      "nobody gets a partner with more moves or close calls than they offered",
      keeps_to_offered_counts(before, after, me),
    )
    proved require kept_counts

    kept_swaps = tx.keeps_rule(
      "nobody asks to change places in my name",
      asks_only_in_own_name(before, after, me),
    )
    proved require kept_swaps

    kept_times = tx.keeps_rule(
      "only I can show my partner more of my times",
      shows_only_own_times(before, after, me),
    )
    proved require kept_times

    kept_saves =
      tx.keeps_rule("saving a timetable shows no new time", saves_show_nothing_new(before, after))
    proved require kept_saves

    kept_present_times = tx.keeps_rule(
      "only clashes and close calls are shown to a partner",
      agrees_just_to_present_times(before, after),
    )
    proved require kept_present_times

    kept_pairs = tx.keeps_rule(
      "only a partner or the secretary changes a pair",
      is_secretary or after.pairs.all_old_rows(before.pairs, pair => pair.has(me)),
    )
    proved require kept_pairs

    kept_bays = tx.keeps_rule(
      "only the secretary gives out bays",
      is_secretary or leaves_bays_alone(before, after),
    )
    proved require kept_bays

    are_swaps_current = swaps_are_for_same_timetables(before, after)
    tx.guard_rule("a new timetable ends a request to change places", are_swaps_current)

    // These proofs start from valid rows. The `if` leaves out the tests that break a rule.
    if not tx.skips_proof {
      proved require if before.is_valid() { are_swaps_current }
      proved require if before.is_valid() { after.is_valid() }
    }
  }

  // These say how rows agree with each other. A new release also tests them on all the saved rows.
  fn invariants(before: State, after: State, edit checks: saved_state.Checks) {
    kept_one_partner =
      checks.keeps_rule("each car has one partner at most", no_second_partner(before, after))
    proved require kept_one_partner

    kept_one_pair = checks.keeps_rule("no bay is given to two pairs", no_second_pair(before, after))
    proved require kept_one_pair

    kept_bays = checks.keeps_rule("a pair's bay exists", given_bays_exist(before, after))
    proved require kept_bays

    // These are part of `is_valid`, so the end of `rules` proves that no change breaks them.
    checks.guard_rule("only approved cars have partners", partners_are_approved(before, after))
    checks.guard_rule("partners have timetables", partners_have_timetables(before, after))
    checks.guard_rule(
      "only those who are looking have invitations, one between any two",
      invitations_are_open(before, after),
    )

    // A start, whose `before` is empty, reads all the rows. So proofs can rest on `is_valid`.
    is_checked = before.names.size() > 0 or has_valid_rows(after)
    checks.guard_rule("the saved rows are valid", is_checked)
    proved require if before.is_valid() and is_checked and checks.have_passed() { after.is_valid() }
  }
}

// ## Cars and timetables

fn sets_only_own_name(before: State, after: State, me: Str) -> Bool {
  after.names.all_changes(before.names, (id, _, _) => id == me)
}

fn describes_only_own_car(before: State, after: State, me: Str) -> Bool {
  after.cars.all_changes(before.cars, (id, old_car, new_car) => {
    id == me or old_car?.details == new_car?.details
  })
}

fn approves_no_car(before: State, after: State) -> Bool {
  after.cars.all_changes(before.cars, (_, old_car, new_car) => {
    new_car?.standing != :approved or old_car?.standing == :approved
  })
}

// What the office approved changes only when it accepts the details that a car already has. So even
// a secretary's edit of their own car is listed.
fn keeps_what_was_approved(before: State, after: State, is_secretary: Bool) -> Bool {
  after.cars.all_changes(before.cars, (_, old_car, new_car) => {
    later = new_car else return true
    if later.standing is not :approved { return true }
    earlier = old_car else return false
    (earlier.standing is :approved and later.last_approved() == earlier.last_approved())
      or (is_secretary and later.last_approved() == earlier.details.plate_and_flat())
  })
}

// This isn't an invariant, since two cars that already share a plate keep it.
fn takes_no_held_plate(before: State, after: State) -> Bool {
  after.cars.all_changes(before.cars, (_, old_car, new_car) => {
    plate = new_car?.held_plate() else return true
    old_car?.held_plate() == plate or after.holder_count(plate) <= 1
  })
}

// It's their newest notice, and is waiting to be mailed.
fn tells_of_each_removal(before: State, after: State, me: Str, now: Moment) -> Bool {
  after.cars.all_changes(before.cars, (id, old_car, new_car) => {
    was_on = old_car?.standing is some(:waiting | :approved)
    is_on = new_car?.standing is some(:waiting | :approved)
    if id == me or is_on or not was_on { return true }
    (some(notices), some(unmailed)) = (after.news.get(id), after.outbox.get(id)) else return false
    notices.first() is some(notice)
      and notice.at == now
      and (notice.text == removed_notice or notice.text == disabled_notice)
      and unmailed.texts.has(notice.text)
  })
}

fn changes_only_own_timetable(before: State, after: State, me: Str) -> Bool {
  after.timetables.all_changes(before.timetables, (id, _, row) => {
    id == me and (row is none or row?.owner == me)
  })
}

fn forgets_no_recent_change(before: State, after: State, now: Moment) -> Bool {
  after.timetable_changes.all_changes(before.timetable_changes, (_, old_times, new_times) => {
    earlier = old_times else return true
    earlier.all(at => now - at >= 24h or new_times?.has(at) == true)
  })
}

// ## Partners

fn sends_only_own_invitations(before: State, after: State, me: Str) -> Bool {
  after.invitations.all_changes(before.invitations, (key, _, invitation) => {
    invitation is none or key.0 == me
  })
}

// An invitation also goes when one of the two finds another partner, or is taken off the register.
fn ends_only_own_invitations(before: State, after: State, me: Str) -> Bool {
  after.invitations.all_changes(before.invitations, (key, _, invitation) => {
    invitation is not none
      or key.0 == me
      or key.1 == me
      or not (after.is_looking(key.0) and after.is_looking(key.1))
  })
}

// This can be broken by saving an invitation or a pair, or by changing a car or a timetable.
fn invitations_are_open(before: State, after: State) -> Bool {
  after.invitations.all_changes(before.invitations, (key, _, invitation) => {
    invitation is none or is_valid_invitation(after, key)
  })
    and after.cars.all_changes(before.cars, (id, _, _) => may_keep_invitations(after, id))
    and after.timetables.all_changes(
      before.timetables,
      (id, _, _) => may_keep_invitations(after, id),
    )
    and after.pairs.all_new_values(
      before.pairs,
      pair => (pair.inner, pair.outer),
      ((inner, outer)) => may_keep_invitations(after, inner) and may_keep_invitations(after, outer),
    )
}

fn is_valid_invitation(db: State, key: (Text, Text)) -> Bool {
  db.is_looking(key.0) and db.is_looking(key.1) and not db.invitations.has((key.1, key.0))
}

fn may_keep_invitations(db: State, id: Str) -> Bool {
  db.is_looking(id)
    or (db.invitations.count_under(id) == 0 and db.invitations.count_by(it => it.invitee, id) == 0)
}

fn places_are_agreed(before: State, after: State, me: Str) -> Bool {
  after.pairs.all_changes(before.pairs, (_, old_pair, new_pair) => match (old_pair, new_pair) {
    (_, none) => true
    (none, some(pair)) => was_offered(before, me, pair)
    (some(earlier), some(later)) =>
      has_same_places(earlier, later) or is_agreed_swap(me, earlier, later)
  })
}

// Whether I'm in the pair, and the other had invited me to park that way round.
fn was_offered(before: State, me: Str, pair: Pair) -> Bool {
  (me == pair.outer and before.invitations.get((pair.inner, me))?.senders_position == :inner)
    or (me == pair.inner and before.invitations.get((pair.outer, me))?.senders_position == :outer)
}

fn has_same_places(earlier: Pair, later: Pair) -> Bool {
  later.inner == earlier.inner and later.outer == earlier.outer
}

// Whether the two have changed places, I'm one of them, and the other asked for it. That uses up
// the request, or I could change back alone.
fn is_agreed_swap(me: Str, earlier: Pair, later: Pair) -> Bool {
  later.inner == earlier.outer
    and later.outer == earlier.inner
    and later.swap_asked_by is none
    and ((me == earlier.inner and earlier.swap_asked_by == earlier.outer)
      or (me == earlier.outer and earlier.swap_asked_by == earlier.inner))
}

// An invitation has the counts from when it's sent. A new pair has no more moves, and no more moves
// and close calls together.
fn keeps_to_offered_counts(before: State, after: State, me: Str) -> Bool {
  after.invitations.all_changes(before.invitations, (key, _, sent) => {
    invitation = sent else return true
    invitation.offered
      == if invitation.senders_position is :inner {
        tally_of(after, key.0, key.1)
      } else {
        tally_of(after, key.1, key.0)
      }
  })
    and after.pairs.all_changes(before.pairs, (_, old_pair, new_pair) => {
      (none, some(pair)) = (old_pair, new_pair) else return true
      sender = if me == pair.inner { pair.outer } else { pair.inner }
      before.invitations.get((sender, me))?.offered is some(offered)
        and tally_of(after, pair.inner, pair.outer) is some(tally)
        and tally.moves <= offered.moves
        and tally.moves + tally.close_calls <= offered.moves + offered.close_calls
    })
}

// So partners change places only with the timetables, and the counts, that the asker agreed to.
fn swaps_are_for_same_timetables(before: State, after: State) -> Bool {
  after.timetables.all_changes(before.timetables, (id, _, _) => {
    (pair_id, later) = after.pair_of(id) else return true
    earlier = before.pairs.get(pair_id) else return later.swap_asked_by is none
    later.swap_asked_by is none and has_same_places(earlier, later)
  })
}

fn asks_only_in_own_name(before: State, after: State, me: Str) -> Bool {
  after.pairs.all_new_values(
    before.pairs,
    pair => pair.swap_asked_by,
    asker => asker is none or asker == me,
  )
}

// Both partners have agreed to a new pair or a change of places, and so to showing its times.
fn shows_only_own_times(before: State, after: State, me: Str) -> Bool {
  after.pairs.all_changes(before.pairs, (_, old_pair, new_pair) => {
    (some(earlier), some(later)) = (old_pair, new_pair) else return true
    earlier.inner == me
      or later.inner != earlier.inner
      or later.agreed_times == earlier.agreed_times
  })
}

// A change that sets the agreed times leaves both timetables as they were.
fn saves_show_nothing_new(before: State, after: State) -> Bool {
  after.pairs.all_changes(before.pairs, (_, old_pair, new_pair) => {
    pair = new_pair else return true
    old_pair?.agreed_times == pair.agreed_times
      or after.timetables.all_changes(before.timetables, (id, _, _) => not pair.has(id))
  })
}

// Whenever the agreed times are set, they're just the clashes and close calls that there are then.
fn agrees_just_to_present_times(before: State, after: State) -> Bool {
  after.pairs.all_changes(before.pairs, (_, old_pair, new_pair) => {
    pair = new_pair else return true
    if old_pair is some(earlier)
        and has_same_places(earlier, pair)
        and earlier.agreed_times == pair.agreed_times {
      return true
    }

    read_timetable(after, pair.inner) is some(inner)
      and read_timetable(after, pair.outer) is some(outer)
      and pair.agreed_times.read(private_rows.read_as(pair.inner))?.times
        == clashes.both_kinds(inner, outer)
  })
}

// The claim in main.stet lets only `State.rules` call this.
fn read_timetable(db: State, id: Str) -> Timetable? {
  stored = try db.timetables.get(id)
  copy (try stored.read(private_rows.read_as(id))).timetable
}

fn tally_of(db: State, inner: Str, outer: Str) -> Tally? {
  clashes.tally(try read_timetable(db, inner), try read_timetable(db, outer))
}

// A car that's put in a pair is in no other.
fn no_second_partner(before: State, after: State) -> Bool {
  after.pairs.all_changes(before.pairs, (_, old_pair, new_pair) => {
    pair = new_pair else return true
    (old_pair?.has(pair.inner) == true or after.pair_count(pair.inner) <= 1)
      and (old_pair?.has(pair.outer) == true or after.pair_count(pair.outer) <= 1)
  })
}

// This can be broken by saving a pair, or by changing a car.
fn partners_are_approved(before: State, after: State) -> Bool {
  after.pairs.all_new_values(
    before.pairs,
    pair => (pair.inner, pair.outer),
    ((inner, outer)) => after.is_approved(inner) and after.is_approved(outer),
  )
    and after.cars.all_changes(
      before.cars,
      (id, _, _) => after.is_approved(id) or after.pair_count(id) == 0,
    )
}

// This can be broken by saving a pair, or by deleting a timetable.
fn partners_have_timetables(before: State, after: State) -> Bool {
  after.pairs.all_new_values(
    before.pairs,
    pair => (pair.inner, pair.outer),
    ((inner, outer)) => after.timetables.has(inner) and after.timetables.has(outer),
  )
    and after.timetables.all_changes(
      before.timetables,
      (id, _, row) => row is not none or after.pair_count(id) == 0,
    )
}

// ## Bays

fn leaves_bays_alone(before: State, after: State) -> Bool {
  after.bays.all_changes(before.bays, (_, _, _) => false)
    and after.pairs.all_changes(before.pairs, (_, old_pair, new_pair) => {
      new_pair is none or new_pair?.bay_id == old_pair?.bay_id
    })
}

fn no_second_pair(before: State, after: State) -> Bool {
  after.pairs.all_new_values(
    before.pairs,
    pair => pair.bay_id,
    given => not (given is some(id) and after.tenant_count(id) > 1),
  )
}

// This can be broken by saving a pair, or by deleting a bay.
fn given_bays_exist(before: State, after: State) -> Bool {
  after.pairs.all_new_values(
    before.pairs,
    pair => pair.bay_id,
    given => not (given is some(id) and not after.bays.has(id)),
  )
    and after.bays.all_changes(
      before.bays,
      (id, _, _) => after.bays.has(id) or after.tenant_count(id) == 0,
    )
}

// ## At a start

fn has_valid_rows(db: State) -> Bool {
  claim if result { db.is_valid() }

  db.timetables.all().to_list().all(((id, row)) => row.owner == id)
    and db.pairs.all().values().all(pair => is_valid_pair(db, pair))
    and db.invitations.all().keys().all(key => is_valid_invitation(db, key))
}

fn is_valid_pair(db: State, pair: Pair) -> Bool {
  if pair.bay_id is some(id) and not (db.bays.has(id) and db.tenant_count(id) <= 1) { return false }
  is_valid_partner(db, pair.inner)
    and is_valid_partner(db, pair.outer)
    and pair.agreed_times.owner == pair.inner
}

fn is_valid_partner(db: State, id: Str) -> Bool {
  db.is_approved(id) and db.timetables.has(id) and db.pair_count(id) <= 1
}
