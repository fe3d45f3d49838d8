// A resident's own car.
import calls { Edit }
import server/backend { User }
import ../share/car { CarDetails }
import ./access
import ./state { Car, State }

export query mine(user: User, db: State) -> CarDetails? { access.own_car(db, user)?.details }

export mutation register(user: User, edit db: State, details: CarDetails) {
  if access.own_car(db, user) is not none { fail calls.invalid("You've already registered a car.") }

  db.cars.insert(user.id, Car { details })
}

export mutation update(user: User, edit db: State, change: Edit<CarDetails>) -> CarDetails {
  var car = access.own_car(db, user) else fail calls.not_found("You haven't registered a car.")
  car.details = change.over(car.details)
  db.cars.put(user.id, car)
  car.details
}
