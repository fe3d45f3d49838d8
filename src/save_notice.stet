// The notice that a partner gets when a timetable is saved: whether there is one, which times it
// names, and its words.
import server/backend { Tx, User }
import ../share/clashes { Movement, Tally }
import ../share/week { clock_text, day_of }
import ./access { SharedWeek }
import ./account
import ./news
import ./state { Pair, State }

// ## Whether the partner is told

// The inner partner sees all that the outer one does, so their view decides whether there's a
// notice. What the saver's partner sees is all that it may name. Those may be the same person.
pub type PairsWeek { partner_id: Text, seen_by_partner: SharedWeek, seen_by_inner: SharedWeek }

// Gives none if the user has no partner.
pub fn pairs_week(db: State, user: User) -> PairsWeek? {
  (pair_id, pair) = try access.own_pair(db, user)
  seen_by_partner = try access.partners_week(db, user, pair_id)
  seen_by_inner = match pair.position_of(user.id) {
    :inner => try access.shared_week(db, user, pair_id)
    :outer => copy seen_by_partner
  }

  PairsWeek { partner_id: pair.partner_of(user.id), seen_by_partner, seen_by_inner }
}

// The counts for the places that they're in now.
fn PairsWeek.tally(self) -> Tally { @seen_by_inner.fit.as_inner }

// Until there's a bay, the lists are empty, so only the counts can differ.
fn is_worth_telling(earlier: PairsWeek, later: PairsWeek) -> Bool {
  (was, now) = (earlier.seen_by_inner, later.seen_by_inner)
  later.tally() != earlier.tally()
    or now.withheld != was.withheld
    or now.clashes != was.clashes
    or now.close_calls != was.close_calls
}

// `earlier` is the pair's week from just before the user's new timetable was saved.
pub fn tell_partner(edit db: State, edit tx: Tx, user: User, earlier: PairsWeek) {
  later = pairs_week(db, user) else return
  if not is_worth_telling(earlier, later) { return }
  kinds = kinds_in([earlier.tally(), later.tally()])
  changed = between(earlier.seen_by_partner, later.seen_by_partner)
  send(edit db, edit tx, later.partner_id, kinds, changed)
}

// ## Which times it names

// Each list runs from Monday on. A time that has changed its kind is only under the new one.
pub data ChangedTimes {
  new_clashes: List<Movement>,
  new_close_calls: List<Movement>,
  gone: List<Movement>,
}

fn between(earlier: SharedWeek, later: SharedWeek) -> ChangedTimes {
  claim every time: Movement {
    (was_clash, is_clash) = (earlier.clashes.has(time), later.clashes.has(time))
    (was_close, is_close) = (earlier.close_calls.has(time), later.close_calls.has(time))
    result.new_clashes.has(time) == (is_clash and not was_clash)
      and result.new_close_calls.has(time) == (is_close and not was_close)
      and result.gone.has(time) == ((was_clash or was_close) and not (is_clash or is_close))
  }

  ChangedTimes {
    new_clashes: later.clashes.filter(time => not earlier.clashes.has(time)),
    new_close_calls: later.close_calls.filter(time => not earlier.close_calls.has(time)),
    gone: (earlier.clashes + earlier.close_calls)
      .filter(time => not later.clashes.has(time) and not later.close_calls.has(time))
      .sorted_by(time => time.at),
  }
}

// Whether these are just the times that changed and that the reader may see, each under its
// heading. `timetables.save` claims this of its notice.
pub spec fn are_changes_for(
  reader_id: Str,
  pair: Pair,
  was: State,
  now: State,
  changed: ChangedTimes,
) -> Bool {
  every time: Movement {
    (was_clash, is_clash) = (was.is_clash(pair, time), now.is_clash(pair, time))
    (was_close, is_close) = (was.is_close_call(pair, time), now.is_close_call(pair, time))
    may_see = pair.may_show(reader_id, time)
    changed.new_clashes.has(time) == (may_see and is_clash and not was_clash)
      and changed.new_close_calls.has(time) == (may_see and is_close and not was_close)
      and changed.gone.has(time)
        == (may_see and (was_clash or was_close) and not (is_clash or is_close))
  }
}

// ## Its words

// Even a repeat is mailed at once, or their latest mail could say "Gone" of a clash that's back.
pub fn send(edit db: State, edit tx: Tx, reader_id: Str, kinds: Str, changed: ChangedTimes) {
  // Whatever they were told before, their newest notice ends a letter that's due now.
  claim db.news.row(reader_id)?.first() is some(notice)
    and db.outbox.row(reader_id) is some(unmailed)
    and unmailed.texts.last() == notice.text
    and notice.at == tx.now
    and unmailed.due <= tx.now

  name = account.name_of(db, tx.user_id)
  opening = "{name} has changed their timetable, which changes your {kinds}."
  text = ([opening] + changed.parts()).join(" ")
  news.tell(edit db, edit tx, reader_id, text, repeats: :mailed_at_once)
}

// What a notice calls the times that these count.
pub fn kinds_in(tallies: [Tally]) -> Str {
  if tallies.all(tally => tally.close_calls == 0) { return "clashes" }
  if tallies.all(tally => tally.moves == 0) { "close calls" } else { "clashes or close calls" }
}

// What follows a notice's first sentence.
fn ChangedTimes.parts(self) -> List<Text> {
  [("New clashes", @new_clashes), ("New close calls", @new_close_calls), ("Gone", @gone)]
    .filter(((_, times)) => not times.is_empty())
    .map(((heading, times)) => "{heading}: {list_text(times)}.")
}

const most_named = 6

fn list_text(times: [Movement]) -> Text {
  named = times[..min(times.size, most_named)].map(time_text).join(", ")
  if times.size > most_named { "{named} and {times.size - most_named} more" } else { named }
}

fn time_text(time: Movement) -> Text {
  "{day_of(time.at).short} {clock_text(time.at)} ({time.direction.name})"
}
