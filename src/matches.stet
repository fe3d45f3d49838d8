// The neighbors whom a resident could share a bay with, calmest first.
import fields
import server/backend { User }
import ../share/car { Color }
import ../share/clashes { Fit, Tally }
import ./access
import ./account
import ./state { Car, State }

// What any approved resident may know of another.
pub data Neighbor { id: Text, name: Text, flat: Text, model: Text, color: Color }

pub fn Neighbor.new(db: State, id: Str, car: Car) -> Neighbor {
  details = car.details
  name = account.name_of(db, id)
  Neighbor { id, name, flat: details.flat, model: details.model, color: details.color }
}

// `calmest` has the counts for the calmer position.
pub data Match { neighbor: Neighbor, fit: Fit, calmest: Tally }
pub Match is fields.Fields

// `obstacle` says why the resident can't look for a partner now.
pub data Suggestions { matches: List<Match> = [], obstacle: Text? = none }

export query suggestions(user: User, db: State) -> Suggestions {
  // Only neighbors who are looking are listed, each with the true counts for both positions.
  claim succeeds and every found in result.matches { is_true_of(db, user.id, found) }

  // Nobody who is looking is left out.
  claim every id: Text {
    if succeeds and db.may_meet(user.id, id) and db.true_fit(user.id, id) is not none {
      any found in result.matches { found.neighbor.id == id }
    }
  }

  claim succeeds and every i in 1..result.matches.size {
    not result.matches[i].calmest.is_calmer_than(result.matches[i - 1].calmest)
  }

  if db.obstacle_for(user.id) is some(obstacle) { return Suggestions { obstacle } }

  // The proof in privacy.stet can follow a timetable through `map`, but not `filter_map`.
  matches = db.cars.all().keys().map(id => match_with(db, user, id)).filter_map(found => found)
  Suggestions { matches: calmest_first(matches) }
}

spec fn is_true_of(db: State, id: Str, found: Match) -> Bool {
  db.may_meet(id, found.neighbor.id)
    and found.fit == db.true_fit(id, found.neighbor.id)
    and (found.calmest == found.fit.as_inner or found.calmest == found.fit.as_outer)
    and not found.fit.as_inner.is_calmer_than(found.calmest)
    and not found.fit.as_outer.is_calmer_than(found.calmest)
}

// Gives none unless both of them are looking for a partner.
pub fn match_with(db: State, user: User, neighbor_id: Str) -> Match? {
  car = try access.neighbors_car(db, user, neighbor_id)
  fit = try access.fit_with(db, user, neighbor_id)
  Match { neighbor: Neighbor(db, neighbor_id, car), fit, calmest: fit.tally(fit.calmest()) }
}

fn calmest_first(matches: [Match]) -> List<Match> {
  claim is_permutation(result, matches)
  claim every i in 1..result.size { not result[i].calmest.is_calmer_than(result[i - 1].calmest) }

  matches.sorted_by(
    found => (found.calmest.moves, found.calmest.close_calls, found.neighbor.name.lower_ascii())
  )
}
