// Who may see and do what. Queries and mutations get their rows from these functions, and don't
// test the user themselves.
import calls
import server/backend { Staff, User }
import ./state { Car, State }

pub fn own_car(db: State, user: User) -> Car? { db.cars.get(user.id) }

// ## The office

pub fn all_cars(db: State, _secretary: Staff) -> List<(Text, Car)> { db.cars.all().to_list() }

pub fn any_car(db: State, _secretary: Staff, id: Str) -> Car {
  db.cars.get(id) else fail calls.not_found("That car has been withdrawn by its owner.")
}
