// These tests break each rule on purpose. The mutations never do, so nothing else would notice if a
// rule were weakened or removed.
import ./cars { car_of }

// Asha and Bina have cars.
fn sample_state() -> State {
  var sample = State {}
  for id in ["asha", "bina"] { sample.cars.insert(id, Car { details: car_of(id) }) }
  sample
}

// Returns the name of the rule that stops `user_id` from making this edit, or none if they may.
fn broken_rule(user_id: Str, make_edit: fn(edit State)) -> Text? {
  role = if user_id == "secretary" { Role.secretary } else { Role.resident }
  before = sample_state()
  var after = copy before, tx = saved_state.fake_tx(user_id, Moment.epoch(), role.rank())
  make_edit(edit after)
  saved_state.run_rules(before, after, edit tx)
  tx.broken_rule.map(rule => "{rule.text()}")
}

test "only the secretary can set someone else's name" {
  expect broken_rule(each("asha", "secretary"), db => db.names.put("asha", "Asha")) is none
  expect broken_rule("bina", db => db.names.put("asha", "Asha"))
    == "only the secretary can set someone else's name"
}

test "only its owner can describe a car" {
  var car = sample_state().cars.get("asha") else never
  car.details.model = "Ambassador"
  expect broken_rule("asha", db => db.cars.put("asha", car)) is none

  (intruder, rule) = (each("bina", "secretary"), "only its owner can describe a car")
  expect broken_rule(intruder, db => db.cars.put("asha", car)) == rule
  expect broken_rule(intruder, db => db.cars.remove("asha")) == rule
}

test "only the secretary approves a car" {
  approved = Car { details: car_of("asha"), standing: :approved }
  expect broken_rule("secretary", db => db.cars.put("asha", approved)) is none
  expect broken_rule(each("asha", "bina"), db => db.cars.put("asha", approved))
    == "only the secretary approves a car"
}

test "only I can change my timetable" {
  saved = SavedTimetable { timetable: Timetable {} }
  (ashas, binas) = (Private("asha", saved), Private("bina", saved))
  rule = "only I can change my timetable"
  expect broken_rule("asha", db => db.timetables.put("asha", ashas)) is none
  expect broken_rule(each("bina", "secretary"), db => db.timetables.put("asha", ashas)) == rule
  expect broken_rule("asha", db => db.timetables.put("asha", binas)) == rule
}
