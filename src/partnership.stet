// What two partners share: their places, their bay, and the clashes that remain.
import server/backend { User }
import ../share/clashes { Fit, Movement, Position }
import ./access
import ./matches { Neighbor }
import ./state { Pair, State }

pub data OurBay { name: Text, location: Text, clashes: List<Movement> }

// A place in the queue is counted from 1.
pub type Parking = queued(place: Int) | given(bay: OurBay)

pub data Partnership {
  id: Text,
  me: Neighbor,
  my_position: Position,
  partner: Neighbor,
  partners_plate: Text,
  partners_phone: Text,
  fit: Fit,
  parking: Parking,
}

export query mine(user: User, db: State) -> Partnership? {
  (id, pair) = try access.own_pair(db, user)
  partner_id = pair.partner_of(user.id)
  partners_car = db.partners_car(partner_id)
  shared = access.shared_week(db, user, id) else panic("partners have timetables")
  Partnership {
    id,
    me: Neighbor(db, user.id, db.partners_car(user.id)),
    my_position: pair.position_of(user.id),
    partner: Neighbor(db, partner_id, partners_car),
    partners_plate: partners_car.details.plate,
    partners_phone: partners_car.details.phone,
    fit: shared.fit,
    parking: parking(db, id, pair, shared.clashes),
  }
}

fn parking(db: State, pair_id: Str, pair: Pair, clashes: [Movement]) -> Parking {
  bay_id = pair.bay_id else return :queued(db.queue().count(((id, _)) => id <= pair_id))
  bay = db.bays.get(bay_id) else panic("a pair's bay exists")
  :given(OurBay { name: bay.name, location: bay.location, clashes })
}
