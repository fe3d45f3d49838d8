// Who may see and do what. Queries and mutations get their rows from these functions, and don't
// test the user themselves.
import calls
import server/backend { Staff, User }
import server/private_rows { Private }
import ../share/clashes { Fit, Movement, Position, Tally }
import ./state { AgreedTimes, Bay, Car, Invitation, Notice, Pair, SavedTimetable, State }

pub fn own_car(db: State, user: User) -> Car? { db.cars.get(user.id) }

pub fn own_news(db: State, user: User) -> List<Notice> { db.news.get(user.id) else [] }

// Only those who are looking for a partner can see each other.
pub fn neighbors_car(db: State, user: User, neighbor_id: Str) -> Car? {
  if are_both_looking(db, user.id, neighbor_id) { db.cars.get(neighbor_id) } else { none }
}

fn are_both_looking(db: State, id: Str, other_id: Str) -> Bool {
  id != other_id and db.is_looking(id) and db.is_looking(other_id)
}

pub fn own_pair(db: State, user: User) -> (Text, Pair)? { db.pair_of(user.id) }

pub fn own_pair_by_id(db: State, user: User, id: Str) -> Pair {
  if db.pairs.get(id) is some(pair) and pair.has(user.id) { return pair }
  fail calls.not_found("That partnership has ended.")
}

// ## Timetables
// The claim in main.stet keeps all other code from looking inside one, apart from the rules.

pub fn own_timetable(db: State, user: User) -> SavedTimetable? {
  claim if result is not none {
    db.timetables.row(user.id) is some(row) and row.owner == user.id
  }

  claim result?.timetable == db.timetable_of(user.id)

  stored = try db.timetables.get(user.id)
  copy try stored.read(private_rows.read_as(user.id))
}

// A neighbor's timetable leaves this function only as the counts for both positions.
pub fn fit_with(db: State, user: User, neighbor_id: Str) -> Fit? {
  claim result
    == if db.may_meet(user.id, neighbor_id) { db.true_fit(user.id, neighbor_id) } else { none }

  if not are_both_looking(db, user.id, neighbor_id) { return none }
  mine = try own_timetable(db, user)
  stored = try db.timetables.get(neighbor_id)
  theirs = try stored.read(private_rows.read_as(neighbor_id))
  clashes.fit(mine.timetable, theirs.timetable)
}

// `withheld` counts those whose times the inner partner hasn't yet agreed to show.
pub data SharedWeek {
  fit: Fit,
  clashes: List<Movement>,
  close_calls: List<Movement>,
  withheld: Tally,
}

pub fn shared_week(db: State, user: User, pair_id: Str) -> SharedWeek? {
  week_seen_by(db, user.id, pair_id)
}

// What the user's partner sees, for writing a notice to them. It mustn't be sent to the user, so
// main.stet limits who can call this.
pub fn partners_week(db: State, user: User, pair_id: Str) -> SharedWeek? {
  // This is a step for the claim in `timetables.save`, and is in that one's words.
  claim if result is some(shared) and db.pairs.row(pair_id) is some(ours) {
    every time: Movement {
      may_see = ours.may_show(ours.partner_of(user.id), time)
      shared.clashes.has(time) == (may_see and db.is_clash(ours, time))
        and shared.close_calls.has(time) == (may_see and db.is_close_call(ours, time))
    }
  }

  pair = try db.pairs.get(pair_id)
  if not pair.has(user.id) { return none }
  week_seen_by(db, pair.partner_of(user.id), pair_id)
}

// Partners see their counts, and once they have a bay, the times of their clashes and close calls.
fn week_seen_by(db: State, id: Str, pair_id: Str) -> SharedWeek? {
  // Only a partner is answered, and with just the times that they may see.
  claim if result is some(shared) {
    db.pairs.row(pair_id) is some(ours)
      and (ours.inner == id or ours.outer == id)
      and db.are_times_for(id, ours, shared.clashes, shared.close_calls, shared.withheld)
  }

  // A partner is always answered, with the counts for their own timetable and the other's.
  claim if db.is_valid() and db.pairs.row(pair_id) is some(ours) {
    (if ours.inner == id { result?.fit == db.true_fit(ours.inner, ours.outer) })
      and (if ours.outer == id { result?.fit == db.true_fit(ours.outer, ours.inner) })
  }

  // The times add up to the counts, which `are_times_for` doesn't mention. Once there's a bay, each
  // one is listed, or counted as withheld.
  claim if result is some(shared)
      and db.pairs.row(pair_id) is some(ours)
      and ours.bay_id is not none {
    if ours.inner == id {
      shared.clashes.size == shared.fit.as_inner.moves
        and shared.close_calls.size == shared.fit.as_inner.close_calls
    } else {
      shared.clashes.size + shared.withheld.moves == shared.fit.as_outer.moves
        and shared.close_calls.size + shared.withheld.close_calls == shared.fit.as_outer.close_calls
    }
  }

  pair = try db.pairs.get(pair_id)
  if not pair.has(id) { return none }
  (inner_row, outer_row) = (try db.timetables.get(pair.inner), try db.timetables.get(pair.outer))
  inner = (try inner_row.read(private_rows.read_as(pair.inner))).timetable
  outer = (try outer_row.read(private_rows.read_as(pair.outer))).timetable
  agreed = (try pair.agreed_times.read(private_rows.read_as(pair.inner))).times

  position = pair.position_of(id)
  (all_clashes, all_calls) =
    (clashes.between(inner, outer), clashes.close_calls_between(inner, outer))
  SharedWeek {
    fit: if position is :inner { clashes.fit(inner, outer) } else { clashes.fit(outer, inner) },
    clashes: if pair.bay_id is none { [] } else { visible_from(position, all_clashes, agreed) },
    close_calls: if pair.bay_id is none { [] } else { visible_from(position, all_calls, agreed) },
    withheld: Tally {
      moves: all_clashes.count(clash => not agreed.has(clash)),
      close_calls: all_calls.count(call => not agreed.has(call)),
    },
  }
}

fn visible_from(position: Position, all: [Movement], agreed: [Movement]) -> List<Movement> {
  // The outer partner never sees a time that the inner one hasn't agreed to show.
  claim if position is :outer {
    every time in result { agreed.has(time) }
  }

  claim every time in all {
    if agreed.has(time) { result.has(time) }
  }

  if position is :inner { all } else { all.filter(time => agreed.has(time)) }
}

// Returns the clashes and close calls that two cars have now, to save in their Pair when the inner
// one agrees. The caller can't look inside.
pub fn new_agreed_times(db: State, inner_id: Str, outer_id: Str) -> Private<AgreedTimes> {
  // These are steps for the proofs in rules.stet of what a pair's agreed times are.
  claim result.owner == inner_id
  claim db.timetable_of(inner_id) is some(inner)
    and db.timetable_of(outer_id) is some(outer)
    and result.read(private_rows.read_as(inner_id))?.times == clashes.both_kinds(inner, outer)

  timetables = [inner_id, outer_id].map(id => {
    stored = db.timetables.get(id) else panic("partners have timetables")
    copy (stored.read(private_rows.read_as(id)) else panic("a timetable is its owner's")).timetable
  })

  Private(inner_id, AgreedTimes { times: clashes.both_kinds(timetables[0], timetables[1]) })
}

// ## Invitations
// Only the two at its ends know of one.

pub fn inviters(db: State, user: User) -> List<Text> {
  db.invitations.all_with_key(it => it.invitee, user.id).keys().map(key => key.0)
}

pub fn invitees(db: State, user: User) -> List<Text> {
  db.invitations.all().under(user.id).keys().map(key => key.1)
}

pub fn invitation_from(db: State, user: User, sender_id: Str) -> Invitation? {
  db.invitations.get((sender_id, user.id))
}

pub fn invitation_to(db: State, user: User, invitee_id: Str) -> Invitation? {
  db.invitations.get((user.id, invitee_id))
}

// ## The office

pub fn all_cars(db: State, _secretary: Staff) -> List<(Text, Car)> { db.cars.all().to_list() }

pub fn any_car(db: State, _secretary: Staff, id: Str) -> Car {
  db.cars.get(id) else fail calls.not_found("That car has been withdrawn by its owner.")
}

pub fn all_bays(db: State, _secretary: Staff) -> List<(Text, Bay)> { db.bays.all().to_list() }

pub fn any_bay(db: State, _secretary: Staff, id: Str) -> Bay {
  db.bays.get(id) else fail calls.not_found("That bay has been deleted.")
}

pub fn any_pair(db: State, _secretary: Staff, id: Str) -> Pair {
  db.pairs.get(id) else fail calls.not_found("Those two are no longer partners.")
}
