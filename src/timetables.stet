// A resident's own timetable.
import calls { Edit }
import server/backend { Tx, User }
import server/private_rows { Private }
import ../share/clashes { Movement }
import ../share/timetable { Timetable }
import ./access
import ./changed_times { ChangedTimes }
import ./news
import ./state { Pair, SavedTimetable, ShownTimes, State }

// Someone who kept changing their timetable could work out their neighbors' from the counts. This
// makes that slow.
const changes_a_day = 6

// `is_entered` tells a car that stays at home from one whose owner hasn't said yet.
pub data MyTimetable { timetable: Timetable, is_entered: Bool }

export query mine(user: User, db: State) -> MyTimetable {
  saved = access.own_timetable(db, user)
  MyTimetable { timetable: saved?.timetable else Timetable {}, is_entered: saved is not none }
}

export mutation save(
  user: User,
  edit db: State,
  edit tx: Tx,
  change: Edit<Timetable>,
) -> Timetable {
  claim if succeeds {
    every news.report_save(_, _, reader_id, _, changed) returned _ {
      (old db).pair_of(user.id) is some((_, pair))
        and reader_id != user.id
        and pair.has(reader_id)
        and are_changes_for(reader_id, pair, old db, db, changed)
    }
  }

  saved = access.own_timetable(db, user)
  var timetable = change.over(saved?.timetable else Timetable {})
  timetable.trips.sort_by(trip => trip.start())
  if timetable.problem() is some(problem) { fail calls.invalid(problem) }
  if saved?.timetable == timetable { return timetable }

  changes = one_more_change(db.timetable_changes.get(user.id) else [], tx.now)
  db.timetable_changes.put(user.id, changes)
  week = week_with_partner(db, user, access.own_pair(db, user))
  db.timetables.put(user.id, Private(user.id, SavedTimetable { timetable }))
  if week is some(earlier) { update_pair(edit db, edit tx, user, earlier) }
  timetable
}

// Whether these are just the times that changed and that the reader may see, each under its
// heading.
spec fn are_changes_for(
  reader_id: Str,
  pair: Pair,
  was: State,
  now: State,
  changed: ChangedTimes,
) -> Bool {
  every time: Movement {
    (was_clash, is_clash) = (was.is_clash(pair, time), now.is_clash(pair, time))
    (was_close, is_close) = (was.is_close_call(pair, time), now.is_close_call(pair, time))
    may_see = pair.may_show(reader_id, time)
    changed.new_clashes.has(time) == (may_see and is_clash and not was_clash)
      and changed.new_close_calls.has(time) == (may_see and is_close and not was_close)
      and changed.gone.has(time)
        == (may_see and (was_clash or was_close) and not (is_clash or is_close))
  }
}

// `shared` is what the partner sees, and so all that their notice may name. It may leave out some
// times, so `all_times` has them all, sealed.
data PairsWeek { shared: access.SharedWeek, all_times: Private<ShownTimes> }

fn week_with_partner(db: State, user: User, ours: (Text, Pair)?) -> PairsWeek? {
  (pair_id, pair) = try ours
  shared = try access.partners_week(db, user, pair_id)
  PairsWeek { shared, all_times: access.sealed_times(db, pair.inner, pair.outer) }
}

fn update_pair(edit db: State, edit tx: Tx, user: User, earlier: PairsWeek) {
  (pair_id, saved) = access.own_pair(db, user) else return

  // Any request to change places was made for the old timetable.
  pair = Pair { ..saved, swap_asked_by: none }
  db.pairs.put(pair_id, pair)

  later = week_with_partner(db, user, (pair_id, copy pair)) else return
  partner_id = pair.partner_of(user.id)
  position = pair.position_of(partner_id)
  (was, now) = (earlier.shared.fit.tally(position), later.shared.fit.tally(position))

  // The clashes come first in `all_times`, so a time that changes its kind changes that or a count.
  if (pair.bay_id is not none and later.all_times != earlier.all_times)
      or later.shared.withheld != earlier.shared.withheld
      or now != was {
    changed = changed_times.between(earlier.shared, later.shared)
    news.report_save(edit db, edit tx, partner_id, news.kinds_in([was, now]), changed)
  }
}

fn one_more_change(earlier: [Moment], now: Moment) -> List<Moment> {
  var recent = earlier.filter(at => now - at < 24h)
  if recent.size >= changes_a_day {
    fail calls.invalid(
      "You've changed your timetable {changes_a_day} times in 24 hours. That's the limit, which helps to keep your neighbors' times private. Try again tomorrow."
    )
  }

  recent.push(now)
  recent
}
