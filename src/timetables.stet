// A resident's own timetable.
import calls { Edit }
import server/backend { Tx, User }
import server/private_rows { Private }
import ../share/timetable { Timetable }
import ./access
import ./save_notice { are_changes_for }
import ./state { Pair, SavedTimetable, State }

// Someone who changes their timetable can work out a neighbor's from the counts. This limits their
// tries, but doesn't stop them, since four can be enough to find a regular commuter's times.
const changes_a_day = 6

// `is_entered` tells a car that stays at home from one whose owner hasn't said yet.
pub data MyTimetable { timetable: Timetable, is_entered: Bool }

export query mine(user: User, db: State) -> MyTimetable {
  saved = access.own_timetable(db, user)
  MyTimetable { timetable: saved?.timetable else Timetable {}, is_entered: saved is not none }
}

export mutation save(
  user: User,
  edit db: State,
  edit tx: Tx,
  change: Edit<Timetable>,
) -> Timetable {
  claim if succeeds {
    every save_notice.send(_, _, reader_id, _, changed) returned _ {
      (old db).pair_of(user.id) is some((_, pair))
        and reader_id != user.id
        and pair.has(reader_id)
        and are_changes_for(reader_id, pair, old db, db, changed)
    }
  }

  saved = access.own_timetable(db, user)
  var timetable = change.over(saved?.timetable else Timetable {})
  timetable.trips.sort_by(trip => trip.start())

  // This is SavedTimetable's own condition, so the compiler needn't test it again below.
  if not timetable.is_possible() {
    fail calls.invalid(timetable.problem() else panic("an impossible timetable has a problem"))
  }

  if saved?.timetable == timetable { return timetable }

  changes = one_more_change(db.timetable_changes.get(user.id) else [], tx.now)
  db.timetable_changes.put(user.id, changes)
  week = save_notice.pairs_week(db, user)
  db.timetables.put(user.id, Private(user.id, SavedTimetable { timetable }))
  if week is some(earlier) { save_notice.tell_partner(edit db, edit tx, user, earlier) }
  end_swap_request(edit db, user)
  timetable
}

// Any request to change places was made for the old timetable.
fn end_swap_request(edit db: State, user: User) {
  (pair_id, pair) = access.own_pair(db, user) else return
  db.pairs.put(pair_id, Pair { ..pair, swap_asked_by: none })
}

fn one_more_change(earlier: [Moment], now: Moment) -> List<Moment> {
  var recent = earlier.filter(at => now - at < 24h)
  if recent.size >= changes_a_day {
    fail calls.invalid(
      "You've changed your timetable {changes_a_day} times in 24 hours. That's the limit, which helps to keep your neighbors' times private. Try again tomorrow."
    )
  }

  recent.push(now)
  recent
}
