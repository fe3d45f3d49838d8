// Who may see and do what. Queries and mutations get their rows from these functions, and don't
// test the user themselves.
import calls
import server/backend { Staff, User }
import server/private_rows
import ./state { Car, SavedTimetable, State }

pub fn own_car(db: State, user: User) -> Car? { db.cars.get(user.id) }

// ## Timetables
// The claim in main.stet keeps all other code from looking inside one.

pub fn own_timetable(db: State, user: User) -> SavedTimetable? {
  claim if result is not none { db.timetables.row(user.id)?.owner == user.id }

  stored = try db.timetables.get(user.id)
  copy try stored.read(private_rows.read_as(user.id))
}

// ## The office

pub fn all_cars(db: State, _secretary: Staff) -> List<(Text, Car)> { db.cars.all().to_list() }

pub fn any_car(db: State, _secretary: Staff, id: Str) -> Car {
  db.cars.get(id) else fail calls.not_found("That car has been withdrawn by its owner.")
}
