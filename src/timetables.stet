// A resident's own timetable.
import calls { Edit }
import server/backend { Now, Tx, User }
import server/private_rows { Private }
import ../share/clashes { Movement }
import ../share/timetable { Timetable }
import ./access
import ./news
import ./state { Pair, SavedTimetable, State }

// Someone who kept changing their timetable could work out their neighbors' from the counts. This
// makes that slow.
const changes_a_day = 6

// `is_entered` tells a car that stays at home from one whose owner hasn't said yet.
pub data MyTimetable { timetable: Timetable, is_entered: Bool }

export query mine(user: User, db: State) -> MyTimetable {
  saved = access.own_timetable(db, user)
  MyTimetable { timetable: saved?.timetable else Timetable {}, is_entered: saved is not none }
}

export mutation save(
  user: User,
  now: Now,
  edit db: State,
  edit tx: Tx,
  change: Edit<Timetable>,
) -> Timetable {
  saved = access.own_timetable(db, user)
  var timetable = change.over(saved?.timetable else Timetable {})
  timetable.trips.sort_by(trip => trip.start())
  if timetable.problem() is some(problem) { fail calls.invalid(problem) }
  if saved?.timetable == timetable { return timetable }

  changes = one_more_change(saved?.changes else [], now)
  clashes_before = my_clashes(db, user)
  db.timetables.put(user.id, Private(user.id, SavedTimetable { timetable, changes }))
  update_partner(edit db, edit tx, user, clashes_before)
  timetable
}

fn my_clashes(db: State, user: User) -> List<Movement> {
  (pair_id, _) = access.own_pair(db, user) else return []
  access.shared_week(db, user, pair_id)?.clashes else []
}

fn update_partner(edit db: State, edit tx: Tx, user: User, clashes_before: [Movement]) {
  (pair_id, pair) = access.own_pair(db, user) else return

  // Any request to change places was made for the old timetable.
  db.pairs.put(pair_id, Pair { ..pair, swap_asked_by: none })
  if my_clashes(db, user) != clashes_before {
    deed = "has changed their timetable, which changes your clashes"
    news.report(edit db, edit tx, pair.partner_of(user.id), deed)
  }
}

fn one_more_change(earlier: [Moment], now: Moment) -> List<Moment> {
  var recent = earlier.filter(at => now - at < 24h)
  if recent.size >= changes_a_day {
    fail calls.invalid(
      "You've changed your timetable {changes_a_day} times in 24 hours. That's the limit, which helps to keep your neighbors' times private. Try again tomorrow."
    )
  }

  recent.push(now)
  recent
}
