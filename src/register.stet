// The secretary's register of cars. Anyone can join, so a car is only matched once the secretary
// has checked that it belongs to a resident.
import calls { Seen }
import fields
import server/backend { Staff, Tx }
import ../share/car { CarDetails }
import ./access
import ./account
import ./news
import ./state { Car, Standing, State }

pub data Entry { key id: Text, name: Text, car: CarDetails, standing: Standing }
pub Entry is fields.Fields

fn entry(db: State, id: Str, car: Car) -> Entry {
  Entry { id, name: account.name_of(db, id), car: car.details, standing: car.standing }
}

export query list(secretary: Staff, db: State) -> List<Entry> {
  access.all_cars(db, secretary).map(((id, car)) => entry(db, id, car))
}

export mutation approve(secretary: Staff, edit db: State, edit tx: Tx, seen: Seen<Entry>) {
  var car = unchanged_car(db, secretary, seen)
  if tx.members.get(seen.value.id)?.disabled == true {
    fail calls.invalid("Their account is disabled. Enable it under Accounts first.")
  }

  db.check_plate_is_free(seen.value.id, car.details.plate)
  car.standing = :approved
  db.cars.put(seen.value.id, car)
  news.tell(edit db, edit tx, seen.value.id, "The secretary has approved your car.")
}

// This is for an application that's turned down, and for a resident who has moved out.
export mutation remove(secretary: Staff, edit db: State, edit tx: Tx, seen: Seen<Entry>) {
  _ = unchanged_car(db, secretary, seen)
  take_off(edit db, edit tx, seen.value.id)
  news.tell(edit db, edit tx, seen.value.id, "The secretary has taken your car off the register.")
}

pub fn take_off(edit db: State, edit tx: Tx, id: Str) {
  var car = db.cars.get(id) else return
  car.standing = :removed
  db.cars.put(id, car)
  db.drop_invitations(id)

  (pair_id, pair) = db.pair_of(id) else return
  db.pairs.remove(pair_id)
  reason = "{account.name_of(db, id)}'s car is no longer on the register"
  news.tell(edit db, edit tx, pair.partner_of(id), "Your partnership has ended, since {reason}.")
}

fn unchanged_car(db: State, secretary: Staff, seen: Seen<Entry>) -> Car {
  car = access.any_car(db, secretary, seen.value.id)
  seen.check_unchanged(entry(db, seen.value.id, car))
  car
}
