// What the saved rows say, in the words that the claims use. None of this is built into the server,
// and it shares only clashes.stet with the routes, so that one slip can't change both.
part of state

pub spec fn State.timetable_of(self, id: Str) -> Timetable? {
  (try @timetables.row(id)).read(private_rows.read_as(id))?.timetable
}

pub spec fn Pair.read_agreed_times(self) -> List<Movement>? {
  @agreed_times.read(private_rows.read_as(@inner))?.times
}

// The counts for two residents' saved timetables, from the first one's side.
pub spec fn State.true_fit(self, id: Str, other_id: Str) -> Fit? {
  (mine, theirs) = (try @timetable_of(id), try @timetable_of(other_id))
  Fit { as_inner: true_tally(mine, theirs), as_outer: true_tally(theirs, mine) }
}

spec fn true_tally(inner: Timetable, outer: Timetable) -> Tally {
  Tally { moves: clashes.count(inner, outer), close_calls: clashes.close_call_count(inner, outer) }
}

// Whether these are the times that a partner should be told of, and the numbers that are withheld.
pub spec fn State.are_times_for(
  self,
  id: Str,
  pair: Pair,
  clash_times: [Movement],
  close_times: [Movement],
  withheld: Tally,
) -> Bool {
  inner = @timetable_of(pair.inner) else return false
  outer = @timetable_of(pair.outer) else return false
  agreed = pair.read_agreed_times() else return false
  pair.tells(id, clashes.between(inner, outer), agreed, clash_times, withheld.moves)
    and pair.tells(
      id,
      clashes.close_calls_between(inner, outer),
      agreed,
      close_times,
      withheld.close_calls,
    )
}

// The same rule holds for each kind of time.
spec fn Pair.tells(
  self,
  id: Str,
  all: [Movement],
  agreed: [Movement],
  times: [Movement],
  withheld: Int,
) -> Bool {
  withheld == all.count(time => not agreed.has(time))
    and if @bay_id is none {
      times.is_empty()
    } else if id == @inner {
      times == all
    } else {
      times == all.filter(time => agreed.has(time))
    }
}

pub spec fn State.is_clash(self, pair: Pair, time: Movement) -> Bool {
  @timetable_of(pair.inner) is some(inner)
    and @timetable_of(pair.outer) is some(outer)
    and clashes.between(inner, outer).has(time)
}

pub spec fn State.is_close_call(self, pair: Pair, time: Movement) -> Bool {
  @timetable_of(pair.inner) is some(inner)
    and @timetable_of(pair.outer) is some(outer)
    and clashes.close_calls_between(inner, outer).has(time)
}

// Whether this partner may be shown the time, if it's a clash or a close call.
pub spec fn Pair.may_show(self, id: Str, time: Movement) -> Bool {
  @bay_id is not none
    and (id == @inner or (@read_agreed_times() is some(agreed) and agreed.has(time)))
}

pub spec fn State.is_single(self, id: Str) -> Bool {
  every pair_id: Text {
    if @pairs.row(pair_id) is some(pair) { pair.inner != id and pair.outer != id }
  }
}

spec fn State.is_ready(self, id: Str) -> Bool {
  @cars.row(id)?.standing == :approved and @timetables.row(id) is not none
}

pub spec fn State.is_available(self, id: Str) -> Bool { @is_ready(id) and @is_single(id) }

pub spec fn State.may_meet(self, id: Str, other_id: Str) -> Bool {
  id != other_id and @is_available(id) and @is_available(other_id)
}

// ## What's always true of the saved rows
// rules.stet proves that every change keeps this true, and that no release starts without it.

pub spec fn State.is_valid(self) -> Bool {
  @timetables_are_owned()
    and @pairs_are_complete()
    and @no_car_is_shared()
    and @no_bay_is_shared()
    and @invitations_are_between_singles()
}

pub proof fn new_state_is_valid() { claim State {}.is_valid() }

spec fn State.timetables_are_owned(self) -> Bool {
  every id: Text {
    if @timetables.row(id) is some(row) { row.owner == id }
  }
}

// Partners have approved cars and timetables, and any bay that they've been given exists.
spec fn State.pairs_are_complete(self) -> Bool {
  every id: Text {
    if @pairs.row(id) is some(pair) {
      @is_ready(pair.inner)
        and @is_ready(pair.outer)
        and pair.agreed_times.owner == pair.inner
        and if pair.bay_id is some(bay_id) { @bays.row(bay_id) is not none }
    }
  }
}

spec fn State.no_car_is_shared(self) -> Bool {
  every id: Text {
    if @pairs.row(id) is some(pair) { @is_only_in(id, pair.inner) and @is_only_in(id, pair.outer) }
  }
}

spec fn State.no_bay_is_shared(self) -> Bool {
  every id: Text {
    if @pairs.row(id)?.bay_id is some(bay_id) { @is_only_given_to(id, bay_id) }
  }
}

spec fn State.is_only_in(self, pair_id: Str, car_id: Str) -> Bool {
  every id: Text {
    if id != pair_id and @pairs.row(id) is some(other) {
      other.inner != car_id and other.outer != car_id
    }
  }
}

spec fn State.is_only_given_to(self, pair_id: Str, bay_id: Str) -> Bool {
  every id: Text {
    if id != pair_id and @pairs.row(id) is some(other) { other.bay_id != bay_id }
  }
}

// An invitation is between two who are looking for a partner, and there's none the other way.
spec fn State.invitations_are_between_singles(self) -> Bool {
  every sender: Text, invitee: Text {
    if @invitations.row((sender, invitee)) is not none {
      @is_available(sender)
        and @is_available(invitee)
        and @invitations.row((invitee, sender)) is none
    }
  }
}
