// A resident's own timetable.
import calls { Edit }
import server/backend { Tx, User }
import server/private_rows { Private }
import ../share/timetable { Timetable }
import ./access
import ./changed_times
import ./news
import ./state { Pair, SavedTimetable, ShownTimes, State }

// Someone who kept changing their timetable could work out their neighbors' from the counts. This
// makes that slow.
const changes_a_day = 6

// `is_entered` tells a car that stays at home from one whose owner hasn't said yet.
pub data MyTimetable { timetable: Timetable, is_entered: Bool }

export query mine(user: User, db: State) -> MyTimetable {
  saved = access.own_timetable(db, user)
  MyTimetable { timetable: saved?.timetable else Timetable {}, is_entered: saved is not none }
}

export mutation save(
  user: User,
  edit db: State,
  edit tx: Tx,
  change: Edit<Timetable>,
) -> Timetable {
  saved = access.own_timetable(db, user)
  var timetable = change.over(saved?.timetable else Timetable {})
  timetable.trips.sort_by(trip => trip.start())
  if timetable.problem() is some(problem) { fail calls.invalid(problem) }
  if saved?.timetable == timetable { return timetable }

  changes = one_more_change(db.timetable_changes.get(user.id) else [], tx.now)
  db.timetable_changes.put(user.id, changes)
  week = week_with_partner(db, user)
  db.timetables.put(user.id, Private(user.id, SavedTimetable { timetable }))
  if week is some(earlier) { update_pair(edit db, edit tx, user, earlier) }
  timetable
}

// `shared` is what the partner sees, and so all that their notice may name. It may leave out some
// times, so `all_times` has them all, sealed.
data PairsWeek { shared: access.SharedWeek, all_times: Private<ShownTimes> }

fn week_with_partner(db: State, user: User) -> PairsWeek? {
  (_, pair) = try access.own_pair(db, user)
  shared = try access.partners_week(db, user)
  PairsWeek { shared, all_times: access.sealed_times(db, pair.inner, pair.outer) }
}

fn update_pair(edit db: State, edit tx: Tx, user: User, earlier: PairsWeek) {
  (pair_id, saved) = access.own_pair(db, user) else return

  // Any request to change places was made for the old timetable.
  pair = Pair { ..saved, swap_asked_by: none }
  db.pairs.put(pair_id, pair)

  later = week_with_partner(db, user) else return
  partner_id = pair.partner_of(user.id)
  position = pair.position_of(partner_id)
  (was, now) = (earlier.shared.fit.tally(position), later.shared.fit.tally(position))

  // The clashes come first in `all_times`, so a time that changes its kind changes that or a count.
  if (pair.bay_id is not none and later.all_times != earlier.all_times)
      or later.shared.withheld != earlier.shared.withheld
      or now != was {
    changed = changed_times.between(earlier.shared, later.shared)
    news.report_save(edit db, edit tx, partner_id, news.kinds_in([was, now]), changed)
  }
}

fn one_more_change(earlier: [Moment], now: Moment) -> List<Moment> {
  var recent = earlier.filter(at => now - at < 24h)
  if recent.size >= changes_a_day {
    fail calls.invalid(
      "You've changed your timetable {changes_a_day} times in 24 hours. That's the limit, which helps to keep your neighbors' times private. Try again tomorrow."
    )
  }

  recent.push(now)
  recent
}
