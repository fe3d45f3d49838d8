// Proves what a timetable can't show in. Each function makes a reply, replaces the timetable of
// `owner`, and makes the reply again. Nothing calls them. Add each new query here.
import server/backend { Staff, User }
import server/private_rows { Private }
import ./bays
import ./cars
import ./invitations
import ./matches
import ./news
import ./partnership
import ./register
import ./state { SavedTimetable, State }
import ./timetables

// A refusal could give a secret away too, so refusals are compared as well.
type Outcome<T, E> = replied(T) | refused(E)

fn outcome<T, E>(query: fn() -> T fails E) -> Outcome<T, E> {
  :replied(query() catch failure { return :refused(failure) })
}

fn with_timetable(db: State, owner: Str, other: SavedTimetable) -> State {
  var changed = copy db
  changed.timetables.put(owner, Private(owner, other))
  changed
}

pub fn hidden_from_the_office(
  db: State,
  secretary: Staff,
  owner: Str,
  other: SavedTimetable,
) -> ProofOnly<Bool> fails nothing {
  claim result

  changed = with_timetable(db, owner, other)
  before =
    (outcome(() => register.list(secretary, db)), outcome(() => bays.overview(secretary, db)))
  after = (
    outcome(() => register.list(secretary, changed)),
    outcome(() => bays.overview(secretary, changed)),
  )
  proof_only(identical(before, after))
}

pub fn hidden_from_own_screens(
  db: State,
  user: User,
  owner: Str,
  other: SavedTimetable,
) -> ProofOnly<Bool> fails nothing {
  claim result

  if owner == user.id { return proof_only(true) }
  changed = with_timetable(db, owner, other)
  before = (
    outcome(() => cars.mine(user, db)),
    outcome(() => news.mine(user, db)),
    outcome(() => timetables.mine(user, db)),
  )
  after = (
    outcome(() => cars.mine(user, changed)),
    outcome(() => news.mine(user, changed)),
    outcome(() => timetables.mine(user, changed)),
  )
  proof_only(identical(before, after))
}

// This covers an ex-partner too. What a partner is sent is in the claims of `partnership.mine`.
pub fn hidden_from_other_pairs(
  db: State,
  user: User,
  owner: Str,
  other: SavedTimetable,
) -> ProofOnly<Bool> fails nothing {
  claim result

  if db.pair_of(user.id) is some((_, ours)) and (ours.inner == owner or ours.outer == owner) {
    return proof_only(true)
  }

  changed = with_timetable(db, owner, other)
  before = outcome(() => partnership.mine(user, db))
  after = outcome(() => partnership.mine(user, changed))
  proof_only(identical(before, after))
}

// A neighbor may learn that there's a timetable, and while both are looking, their counts.
spec fn may_tell_apart(db: State, changed: State, id: Str, owner: Str) -> Bool {
  id == owner
    or db.timetables.row(owner) is none
    or (db.may_meet(id, owner) and db.true_fit(id, owner) != changed.true_fit(id, owner))
}

pub fn only_counts_are_suggested(
  db: State,
  user: User,
  owner: Str,
  other: SavedTimetable,
) -> ProofOnly<Bool> fails nothing {
  claim result

  changed = with_timetable(db, owner, other)
  before = matches.suggestions(user, db) catch _ { return proof_only(false) }
  after = matches.suggestions(user, changed) catch _ { return proof_only(false) }
  prove may_tell_apart(db, changed, user.id, owner) or identical(before.obstacle, after.obstacle)
  prove may_tell_apart(db, changed, user.id, owner) or identical(before.matches, after.matches)
  proof_only(may_tell_apart(db, changed, user.id, owner) or identical(before, after))
}

pub fn only_counts_are_offered(
  db: State,
  user: User,
  owner: Str,
  other: SavedTimetable,
) -> ProofOnly<Bool> fails nothing {
  claim result

  changed = with_timetable(db, owner, other)
  before = invitations.mine(user, db) catch _ { return proof_only(false) }
  after = invitations.mine(user, changed) catch _ { return proof_only(false) }
  prove may_tell_apart(db, changed, user.id, owner) or identical(before.received, after.received)
  prove may_tell_apart(db, changed, user.id, owner) or identical(before.sent, after.sent)
  proof_only(may_tell_apart(db, changed, user.id, owner) or identical(before, after))
}
