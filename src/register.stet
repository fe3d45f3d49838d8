// The secretary's register of cars. Anyone can join, so a car is only matched once the secretary
// has checked that it belongs to a resident.
import calls { Seen }
import fields
import server/backend { Staff, Tx }
import ../share/car { CarDetails, PlateAndFlat, plate_key }
import ./access
import ./account
import ./news
import ./state { Car, Standing, State, disabled_notice, removed_notice }

pub data Entry {
  key id: Text,
  name: Text,
  car: CarDetails,
  standing: Standing,

  // What the office last approved or confirmed, if the car now has another plate or flat.
  changed_from: PlateAndFlat?,
}

pub Entry is fields.Fields

fn entry(db: State, id: Str, car: Car) -> Entry {
  claim result.id == id and if car.standing is :approved { shows_any_change(result, car) }

  Entry {
    id,
    name: account.name_of(db, id),
    car: car.details,
    standing: car.standing,
    changed_from: if car.is_changed() { car.last_approved() } else { none },
  }
}

export query list(secretary: Staff, db: State) -> List<Entry> {
  // No approved car is left out, or passes for the one that the office approved if it isn't.
  claim every id: Text {
    if succeeds and db.cars.row(id) is some(car) and car.standing is :approved {
      any listed in result { listed.id == id and shows_any_change(listed, car) }
    }
  }

  access.all_cars(db, secretary).map(((id, car)) => entry(db, id, car))
}

spec fn shows_any_change(listed: Entry, car: Car) -> Bool {
  (was, now) = (car.last_approved(), car.details)
  listed.car == now
    and if plate_key(was.plate) == plate_key(now.plate) and was.flat == now.flat {
      listed.changed_from is none
    } else {
      listed.changed_from == was
    }
}

export mutation approve(secretary: Staff, edit db: State, edit tx: Tx, seen: Seen<Entry>) {
  claim if succeeds { is_approved_as_seen(db, seen.value) }

  car = unchanged_car(db, secretary, seen)
  if tx.members.get(seen.value.id)?.disabled == true {
    fail calls.invalid("Their account is disabled. Enable it under Accounts first.")
  }

  db.check_plate_is_free(seen.value.id, car.details.plate)
  db.cars.put(seen.value.id, Car { ..car, standing: :approved, approved_as: none })
  news.tell(edit db, edit tx, seen.value.id, "The secretary has approved your car.")
}

// Accepts an approved car's new plate or flat.
export mutation confirm(secretary: Staff, edit db: State, seen: Seen<Entry>) {
  claim if succeeds { is_approved_as_seen(db, seen.value) }

  car = unchanged_car(db, secretary, seen)
  if not car.is_changed() { fail calls.invalid("That car has no change to confirm.") }
  db.cars.put(seen.value.id, Car { ..car, approved_as: none })
}

spec fn is_approved_as_seen(db: State, seen: Entry) -> Bool {
  car = db.cars.row(seen.id) else return false
  car.standing is :approved
    and car.last_approved() == PlateAndFlat { plate: seen.car.plate, flat: seen.car.flat }
}

// This is for an application that's turned down, and for a resident who has moved out.
export mutation remove(secretary: Staff, edit db: State, edit tx: Tx, seen: Seen<Entry>) {
  _ = unchanged_car(db, secretary, seen)
  take_off(edit db, edit tx, seen.value.id, :removed_by_secretary)
}

// Why a car is taken off the register.
pub type Reason = withdrawn_by_owner | removed_by_secretary | account_disabled

// Ends the car's invitations and any partnership, and tells its partner and its owner.
pub fn take_off(edit db: State, edit tx: Tx, id: Str, reason: Reason) {
  car = db.cars.get(id) else return
  end_partnership(edit db, edit tx, id)
  db.drop_invitations(id)
  db.cars.put(id, Car { ..car, standing: :removed })
  if owners_notice(reason, car.standing) is some(text) { news.tell(edit db, edit tx, id, text) }
}

table owners_notice(reason: Reason, was: Standing) -> Str? {
  :withdrawn_by_owner   | _        => none
  :removed_by_secretary | _        => removed_notice
  :account_disabled     | :removed => none
  :account_disabled     | _        => disabled_notice
}

fn end_partnership(edit db: State, edit tx: Tx, id: Str) {
  // This is a step for the proof in rules.stet that only approved cars have partners.
  claim if (old db).is_valid() { db.is_single(id) }

  (pair_id, pair) = db.pair_of(id) else return
  db.pairs.remove(pair_id)
  cause = "{account.name_of(db, id)}'s car is no longer on the register"
  news.tell(edit db, edit tx, pair.partner_of(id), "Your partnership has ended, since {cause}.")
}

fn unchanged_car(db: State, secretary: Staff, seen: Seen<Entry>) -> Car {
  car = access.any_car(db, secretary, seen.value.id)
  seen.check_unchanged(entry(db, seen.value.id, car))
  car
}
