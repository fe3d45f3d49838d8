// What two partners share: their places, their bay, and the clashes and close calls that remain.
import calls { Seen }
import server/backend { Tx, User }
import ../share/clashes { Fit, Movement, Position, Tally }
import ./access
import ./matches { Neighbor }
import ./news
import ./save_notice { kinds_in }
import ./state { Pair, State }

// `withheld` counts those whose times only the inner partner can see so far.
pub data OurBay {
  name: Text,
  location: Text,
  clashes: List<Movement>,
  close_calls: List<Movement>,
  withheld: Tally,
}

// A place in the queue is counted from 1.
pub type Parking = queued(place: Int) | given(bay: OurBay)

pub type Swap = unasked | i_asked | partner_asked

// All that a decision to change places depends on.
pub data Arrangement { pair_id: Text, my_position: Position, fit: Fit }

pub data Partnership {
  arrangement: Arrangement,
  swap: Swap,
  me: Neighbor,
  partner: Neighbor,
  partners_plate: Text,
  partners_phone: Text,
  parking: Parking,
}

export query mine(user: User, db: State) -> Partnership? {
  claim succeeds and (result is none) == db.is_single(user.id)
  claim if succeeds and result is some(ours) { is_true_of(db, user.id, ours) }

  (id, pair) = try access.own_pair(db, user)
  partner_id = pair.partner_of(user.id)
  partners_car = db.partners_car(partner_id)
  shared = shared_week(db, user, id)
  Partnership {
    arrangement: arrangement(user, id, pair, shared.fit),
    swap: swap(user, pair),
    me: Neighbor(db, user.id, db.partners_car(user.id)),
    partner: Neighbor(db, partner_id, partners_car),
    partners_plate: partners_car.details.plate,
    partners_phone: partners_car.details.phone,
    parking: parking(db, id, pair, shared),
  }
}

// Whether this is the resident's own pair, with its real places, counts and times, and their own
// partner's plate and phone number.
spec fn is_true_of(db: State, id: Str, ours: Partnership) -> Bool {
  pair = db.pairs.row(ours.arrangement.pair_id) else return false
  (me, partner) = if ours.arrangement.my_position is :inner {
    (pair.inner, pair.outer)
  } else {
    (pair.outer, pair.inner)
  }

  details = db.cars.row(partner)?.details else return false
  me == id
    and ours.partner.id == partner
    and ours.partners_plate == details.plate
    and ours.partners_phone == details.phone
    and ours.arrangement.fit == db.true_fit(me, partner)
    and match ours.parking {
      :queued(_) => pair.bay_id is none
      :given(bay) => pair.bay_id is some(bay_id)
        and db.bays.row(bay_id)?.name == bay.name
        and db.are_times_for(id, pair, bay.clashes, bay.close_calls, bay.withheld)
    }
}

fn shared_week(db: State, user: User, pair_id: Str) -> access.SharedWeek {
  access.shared_week(db, user, pair_id) else panic("partners have timetables")
}

fn arrangement(user: User, pair_id: Str, pair: Pair, fit: Fit) -> Arrangement {
  Arrangement { pair_id, my_position: pair.position_of(user.id), fit }
}

fn swap(user: User, pair: Pair) -> Swap {
  asker = pair.swap_asked_by else return :unasked
  if asker == user.id { :i_asked } else { :partner_asked }
}

fn parking(db: State, pair_id: Str, pair: Pair, shared: access.SharedWeek) -> Parking {
  bay_id = pair.bay_id else return :queued(db.queue().count(((id, _)) => id <= pair_id))
  bay = db.bays.get(bay_id) else panic("a pair's bay exists")
  :given(OurBay {
    name: bay.name,
    location: bay.location,
    clashes: shared.clashes,
    close_calls: shared.close_calls,
    withheld: shared.withheld,
  })
}

// The inner partner agrees to show the times that there are now. `seen` has the clashes, and then
// the close calls.
export mutation show_times(
  user: User,
  edit db: State,
  edit tx: Tx,
  pair_id: Text,
  seen: Seen<List<Movement>>,
) {
  claim if succeeds { db.pairs.row(pair_id)?.read_agreed_times() == seen.value }

  var pair = access.own_pair_by_id(db, user, pair_id)
  if pair.position_of(user.id) is :outer or pair.bay_id is none {
    fail calls.forbidden("Only the partner who parks inside a bay can show its times.")
  }

  shared = shared_week(db, user, pair_id)
  seen.check_unchanged(shared.clashes + shared.close_calls)
  pair.agreed_times = access.new_agreed_times(db, pair.inner, pair.outer)
  db.pairs.put(pair_id, pair)
  deed = "has shown you the times of your new {kinds_in([shared.withheld])}"
  news.report(edit db, edit tx, pair.outer, deed)
}

// ## Changing places
// This changes who has to move, and whose times are shown, so it takes both partners.

export mutation ask_to_swap(user: User, edit db: State, edit tx: Tx, seen: Seen<Arrangement>) {
  claim if succeeds { is_up_to_date(old db, user.id, seen.value) }

  var pair = unchanged_pair(db, user, seen)
  pair.swap_asked_by = user.id
  db.pairs.put(seen.value.pair_id, pair)
  news.report(edit db, edit tx, pair.partner_of(user.id), "asks to change places with you")
}

export mutation agree_to_swap(user: User, edit db: State, edit tx: Tx, seen: Seen<Arrangement>) {
  claim if succeeds { is_up_to_date(old db, user.id, seen.value) }

  pair = unchanged_pair(db, user, seen)
  if pair.swap_asked_by != pair.partner_of(user.id) {
    fail calls.invalid("Your partner hasn't asked to change places.")
  }

  agreed_times = access.new_agreed_times(db, pair.outer, pair.inner)
  swapped = Pair { ..pair, inner: pair.outer, outer: pair.inner, agreed_times, swap_asked_by: none }
  db.pairs.put(seen.value.pair_id, swapped)
  news.report(edit db, edit tx, pair.partner_of(user.id), "has agreed to change places")
}

// Whoever asked can take it back, and the other can say no.
export mutation drop_swap(user: User, edit db: State, edit tx: Tx, pair_id: Text) {
  pair = access.own_pair_by_id(db, user, pair_id)
  if pair.swap_asked_by is none { return }
  db.pairs.put(pair_id, Pair { ..pair, swap_asked_by: none })
  news.report(edit db, edit tx, pair.partner_of(user.id), "would rather not change places")
}

spec fn is_up_to_date(db: State, id: Str, seen: Arrangement) -> Bool {
  pair = db.pairs.row(seen.pair_id) else return false
  if seen.my_position is :inner {
    id == pair.inner and seen.fit == db.true_fit(id, pair.outer)
  } else {
    id == pair.outer and seen.fit == db.true_fit(id, pair.inner)
  }
}

fn unchanged_pair(db: State, user: User, seen: Seen<Arrangement>) -> Pair {
  id = seen.value.pair_id
  pair = access.own_pair_by_id(db, user, id)
  seen.check_unchanged(arrangement(user, id, pair, shared_week(db, user, id).fit))
  pair
}

// ## Parting

// Their bay becomes free, and both can look for another partner.
export mutation end(user: User, edit db: State, edit tx: Tx, pair_id: Text) {
  pair = access.own_pair_by_id(db, user, pair_id)
  db.pairs.remove(pair_id)
  news.report(edit db, edit tx, pair.partner_of(user.id), "has ended your partnership")
}
