// A resident's own car.
import calls { Edit }
import server/backend { Tx, User }
import ../share/car { CarDetails, plate_key }
import ./access
import ./news
import ./register { take_off }
import ./state { Car, Standing, State }

pub data MyCar { details: CarDetails, standing: Standing }

export query mine(user: User, db: State) -> MyCar? {
  car = try access.own_car(db, user)
  MyCar { details: car.details, standing: car.standing }
}

export mutation register(user: User, edit db: State, edit tx: Tx, details: CarDetails) {
  if access.own_car(db, user) is not none { fail calls.invalid("You've already registered a car.") }

  db.cars.insert(user.id, Car { details })
  announce_application(edit db, edit tx)
}

// For a car that the secretary has removed, this is also a new application.
export mutation update(
  user: User,
  edit db: State,
  edit tx: Tx,
  change: Edit<CarDetails>,
) -> CarDetails {
  saved = access.own_car(db, user) else fail calls.not_found("You haven't registered a car.")
  details = change.over(saved.details)
  if saved.standing is :approved {
    edit_approved_car(edit db, edit tx, user, saved, details)
  } else {
    db.cars.put(user.id, Car { details })
    if saved.standing is :removed { announce_application(edit db, edit tx) }
  }

  details
}

// The notices name no plate or flat, so that `news.tell` knows a repeat and holds back its mail.
fn edit_approved_car(edit db: State, edit tx: Tx, user: User, saved: Car, details: CarDetails) {
  is_new_plate = plate_key(details.plate) != plate_key(saved.details.plate)
  if is_new_plate { db.check_plate_is_free(user.id, details.plate) }
  car = Car { ..saved, details, approved_as: saved.last_approved() }
  db.cars.put(user.id, car)

  if car.is_changed() and not saved.is_changed() {
    news.tell_the_office(edit db, edit tx, "A car's new plate or flat is waiting to be confirmed.")
  }

  if is_new_plate and access.own_pair(db, user) is some((_, pair)) {
    news.report(edit db, edit tx, pair.partner_of(user.id), "has changed their car's number plate")
  }
}

// This is for someone who has sold their car or is moving out. Their timetable is deleted too.
export mutation withdraw(user: User, edit db: State, edit tx: Tx) {
  take_off(edit db, edit tx, user.id, :withdrawn_by_owner)
  db.cars.remove(user.id)
  db.timetables.remove(user.id)
}

fn announce_application(edit db: State, edit tx: Tx) {
  news.tell_the_office(edit db, edit tx, "A car is waiting for approval.")
}
