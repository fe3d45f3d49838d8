// The association's double-length bays, which the secretary gives to pairs who have agreed.
import calls { Seen }
import server/backend { Staff, Tx }
import ./access
import ./matches { Neighbor }
import ./news
import ./state { Bay, BayName, Location, Pair, State, bay_key }

pub data ListedPair { key id: Text, inner: Neighbor, outer: Neighbor, agreed_at: Moment }
pub data ListedBay { key id: Text, name: Text, location: Text, pair: ListedPair? }

// `queue` has the pairs that have no bay, with the one that has waited longest first.
pub data Overview { bays: List<ListedBay>, queue: List<ListedPair> }

export query overview(secretary: Staff, db: State) -> Overview {
  Overview {
    bays: access.all_bays(db, secretary).map(((id, bay)) => listed_bay(db, id, bay)),
    queue: db.queue().map(((id, pair)) => listed_pair(db, id, pair)),
  }
}

fn listed_bay(db: State, id: Str, bay: Bay) -> ListedBay {
  pair = db.pair_in(id).map(((pair_id, pair)) => listed_pair(db, pair_id, pair))
  ListedBay { id, name: bay.name, location: bay.location, pair }
}

fn listed_pair(db: State, id: Str, pair: Pair) -> ListedPair {
  ListedPair {
    id,
    inner: Neighbor(db, pair.inner, db.partners_car(pair.inner)),
    outer: Neighbor(db, pair.outer, db.partners_car(pair.outer)),
    agreed_at: pair.agreed_at,
  }
}

export mutation add(_: Staff, edit db: State, edit tx: Tx, name: BayName, location: Location) {
  if db.bays.find(it => it.name, bay_key(name)) is not none {
    fail calls.invalid("There's already a bay with that number.", field: "name")
  }

  db.bays.insert(tx.new_id(), Bay { name, location })
}

export mutation delete(secretary: Staff, edit db: State, id: Text) {
  _ = free_bay(db, secretary, id)
  db.bays.remove(id)
}

export mutation give(secretary: Staff, edit db: State, edit tx: Tx, pair_id: Text, bay_id: Text) {
  var pair = access.any_pair(db, secretary, pair_id)
  if pair.bay_id is not none { fail calls.invalid("That pair has just been given a bay.") }
  bay = free_bay(db, secretary, bay_id)
  pair.bay_id = bay_id
  db.pairs.put(pair_id, pair)
  tell_both(edit db, edit tx, pair, "The secretary has given you bay {bay.name}.")
}

// The pair goes back to its old place in the queue.
export mutation take_back(secretary: Staff, edit db: State, edit tx: Tx, seen: Seen<ListedBay>) {
  id = seen.value.id
  seen.check_unchanged(listed_bay(db, id, access.any_bay(db, secretary, id)))
  (pair_id, pair) = db.pair_in(id) else return
  db.pairs.put(pair_id, Pair { ..pair, bay_id: none })
  tell_both(
    edit db,
    edit tx,
    pair,
    "The secretary has taken back your bay, and you're in the queue again.",
  )
}

fn free_bay(db: State, secretary: Staff, id: Str) -> Bay {
  bay = access.any_bay(db, secretary, id)
  if db.tenant_count(id) > 0 {
    fail calls.invalid("Bay {bay.name} has been given to a pair.")
  }

  bay
}

fn tell_both(edit db: State, edit tx: Tx, pair: Pair, text: Str) {
  news.tell(edit db, edit tx, pair.inner, text)
  news.tell(edit db, edit tx, pair.outer, text)
}
