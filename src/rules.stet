// The rules about saved data. They run after every change, whichever mutation or job made it, and
// if one is broken, nothing is saved.
part of state

pub State is saved_state.Stored {
  keeps_members = true
  keeps_jobs = true
  staff_role = Role.secretary.rank()  // The lowest rank for an export that takes `Staff`.

  // These say who may change what.
  fn rules(before: State, after: State, edit tx: saved_state.Tx) {
    State { names, cars, timetables, invitations, pairs, bays, news: _ } = after
    is_secretary = tx.role >= Role.secretary.rank()

    only_own_name = names.all_changes(before.names, (id, _, _) => id == tx.user_id)
    tx.guard_rule("only the secretary can set someone else's name", only_own_name or is_secretary)

    only_own_details = cars.all_changes(before.cars, (id, old_car, new_car) => {
      id == tx.user_id or old_car?.details == new_car?.details
    })

    tx.guard_rule("only its owner can describe a car", only_own_details)

    approves_none = cars.all_changes(before.cars, (_, old_car, new_car) => {
      new_car?.standing != :approved or old_car?.standing == :approved
    })

    tx.guard_rule("only the secretary approves a car", approves_none or is_secretary)

    only_own_timetable = timetables.all_changes(before.timetables, (id, _, row) => {
      id == tx.user_id and (row?.owner else id) == id
    })

    tx.guard_rule("only I can change my timetable", only_own_timetable)

    only_own_invitations = invitations.all_changes(before.invitations, (key, _, invitation) => {
      invitation is none or key.0 == tx.user_id
    })

    tx.guard_rule("nobody sends an invitation in my name", only_own_invitations)

    both_agreed = pairs.all_changes(before.pairs, (_, old_pair, new_pair) => {
      pair = new_pair else return true
      match old_pair {
        some(earlier) => has_same_places(earlier, pair) or is_agreed_swap(tx.user_id, earlier, pair)
        none => before.is_offered_to(tx.user_id, pair)
      }
    })

    tx.guard_rule("partners have both agreed to their places", both_agreed)

    only_own_requests = pairs.all_new_values(
      before.pairs,
      pair => pair.swap_asked_by,
      asker => asker is none or asker == tx.user_id,
    )
    tx.guard_rule("nobody asks to change places in my name", only_own_requests)

    only_inner_shows = pairs.all_changes(before.pairs, (_, old_pair, new_pair) => {
      (some(earlier), some(later)) = (old_pair, new_pair) else return true
      later.shown == earlier.shown or earlier.inner == tx.user_id or later.inner != earlier.inner
    })

    tx.guard_rule("only I can show my partner more of my times", only_inner_shows)

    only_own_pair = pairs.all_old_rows(before.pairs, pair => pair.has(tx.user_id))
    tx.guard_rule("only a partner or the secretary changes a pair", only_own_pair or is_secretary)

    bays_are_untouched = bays.all_changes(before.bays, (_, _, _) => false)
      and pairs.all_changes(before.pairs, (_, old_pair, new_pair) => {
        new_pair is none or new_pair?.bay_id == old_pair?.bay_id
      })

    tx.guard_rule("only the secretary gives out bays", bays_are_untouched or is_secretary)
  }

  // These say how rows agree with each other. A new release also tests them on all the saved rows.
  fn invariants(before: State, after: State, edit checks: saved_state.Checks) {
    State { cars, pairs, bays, .. } = after

    one_partner = pairs.all_new_values(
      before.pairs,
      pair => (pair.inner, pair.outer),
      ((inner, outer)) => after.pair_count(inner) <= 1 and after.pair_count(outer) <= 1,
    )
    checks.guard_rule("each car has one partner at most", one_partner)

    // This can be broken by saving a pair, or by changing a car.
    only_approved = pairs.all_new_values(
      before.pairs,
      pair => (pair.inner, pair.outer),
      ((inner, outer)) => after.is_approved(inner) and after.is_approved(outer),
    )
      and cars.all_changes(
        before.cars,
        (id, _, _) => after.is_approved(id) or after.pair_count(id) == 0,
      )
    checks.guard_rule("only approved cars have partners", only_approved)

    one_pair = pairs.all_new_values(
      before.pairs,
      pair => pair.bay_id,
      given => {
        bay_id = given else return true
        after.tenant_count(bay_id) <= 1
      },
    )
    checks.guard_rule("no bay is given to two pairs", one_pair)

    bay_exists = pairs.all_new_values(
      before.pairs,
      pair => pair.bay_id,
      given => {
        bay_id = given else return true
        bays.has(bay_id)
      },
    ) and bays.all_changes(before.bays, (id, _, _) => bays.has(id) or after.tenant_count(id) == 0)
    checks.guard_rule("a pair's bay exists", bay_exists)
  }
}

// Whether this resident is in the pair, and the other has invited them to park that way round.
fn State.is_offered_to(self, id: Str, pair: Pair) -> Bool {
  (id == pair.outer and @invitations.get((pair.inner, id))?.senders_position == :inner)
    or (id == pair.inner and @invitations.get((pair.outer, id))?.senders_position == :outer)
}

fn has_same_places(earlier: Pair, later: Pair) -> Bool {
  later.inner == earlier.inner and later.outer == earlier.outer
}

// Whether the two have changed places, this resident is one of them, and the other asked for it.
fn is_agreed_swap(id: Str, earlier: Pair, later: Pair) -> Bool {
  later.inner == earlier.outer
    and later.outer == earlier.inner
    and ((id == earlier.inner and earlier.swap_asked_by == earlier.outer)
      or (id == earlier.outer and earlier.swap_asked_by == earlier.inner))
}
