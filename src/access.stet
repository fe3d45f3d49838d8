// Who may see and do what. Queries and mutations get their rows from these functions, and don't
// test the user themselves.
import server/backend { User }
import ./state { Car, State }

pub fn own_car(db: State, user: User) -> Car? { db.cars.get(user.id) }
