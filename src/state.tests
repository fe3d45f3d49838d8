// These tests break each rule on purpose. The mutations never do, so nothing else would notice if a
// rule were weakened or removed.
import ../share/clashes { moves }
import ../share/timetable { trip, with_leeway }
import ./helpers { car_of }

// Asha's car is waiting for approval. Bina has invited Chetan and Hari, with herself inside. Dev is
// Esha's partner, in bay 1. Farah and Gita are waiting, and Farah has asked to change places. Bay 2
// is free.
fn sample_state() -> State {
  var sample = State {}
  sample.cars.insert("asha", Car { details: car_of("asha") })
  for id in ["bina", "chetan", "dev", "esha", "farah", "gita", "hari"] {
    sample.cars.insert(id, Car { details: car_of(id), standing: :approved })
    sample.names.insert(id, id)
    sample.timetables.insert(id, Private(id, SavedTimetable { timetable: Timetable {} }))
  }

  sample.invitations.insert(("bina", "chetan"), invitation)
  sample.invitations.insert(("bina", "hari"), invitation)
  sample.pairs.insert("dev and esha", pair("dev", "esha", bay_id: "1"))
  sample.pairs.insert("farah and gita", Pair { ..pair("farah", "gita"), swap_asked_by: "farah" })
  for name in ["1", "2"] { sample.bays.insert(name, Bay { name, location: "" }) }
  sample
}

const invitation = Invitation {
  senders_position: :inner,
  offered: Tally { moves: 0, close_calls: 0 },
}

fn pair(inner: Str, outer: Str, bay_id: Text? = none) -> Pair {
  Pair {
    inner,
    outer,
    agreed_at: Moment.epoch(),
    agreed_times: Private(inner, AgreedTimes {}),
    bay_id,
  }
}

// Saves a new pair, as accepting an invitation does.
fn add_pair(edit db: State, added: Pair) {
  db.pairs.put("new", added)
  for id in [added.inner, added.outer] { db.drop_invitations(id) }
}

// Returns the name of the rule that stops `user_id` from making this edit, or none if they may.
fn broken_rule(user_id: Str, make_edit: fn(edit State)) -> Text? {
  broken_rule_from(sample_state(), user_id, make_edit)
}

fn broken_rule_from(before: State, user_id: Str, make_edit: fn(edit State)) -> Text? {
  role = if user_id == "secretary" { Role.secretary } else { Role.resident }
  var after = copy before, tx = saved_state.fake_tx(user_id, Moment.epoch(), role.rank())
  make_edit(edit after)
  saved_state.run_rules(before, after, edit tx)
  tx.broken_rule.map(rule => "{rule.text()}")
}

test "only the secretary can set someone else's name" {
  expect broken_rule(each("asha", "secretary"), db => db.names.put("asha", "Asha")) is none
  expect broken_rule("bina", db => db.names.put("asha", "Asha"))
    == "only the secretary can set someone else's name"
}

test "only its owner can describe a car" {
  var car = sample_state().cars.get("asha") else never
  car.details.model = "Ambassador"
  expect broken_rule("asha", db => db.cars.put("asha", car)) is none

  (intruder, rule) = (each("bina", "secretary"), "only its owner can describe a car")
  expect broken_rule(intruder, db => db.cars.put("asha", car)) == rule
  expect broken_rule(intruder, db => db.cars.remove("asha")) == rule
}

test "only the secretary approves a car" {
  approved = Car { details: car_of("asha"), standing: :approved }
  expect broken_rule("secretary", db => db.cars.put("asha", approved)) is none
  expect broken_rule(each("asha", "bina"), db => db.cars.put("asha", approved))
    == "only the secretary approves a car"
}

test "only the secretary confirms a car's plate and flat" {
  rule = "only the secretary confirms a car's plate and flat"
  details = each(
    CarDetails { ..car_of("hari"), plate: "UP 16 XY 9999" },
    CarDetails { ..car_of("hari"), flat: "C-7" },
  )
  confirmed = Car { details, standing: :approved }
  listed = Car { ..confirmed, approved_as: car_of("hari").plate_and_flat() }
  expect broken_rule("hari", db => db.cars.put("hari", listed)) is none
  expect broken_rule("hari", db => db.cars.put("hari", confirmed)) == rule

  var before = sample_state()
  before.cars.put("hari", listed)
  expect broken_rule_from(before, "secretary", db => db.cars.put("hari", confirmed)) is none
  expect broken_rule_from(before, "hari", db => db.cars.put("hari", confirmed)) == rule

  // Nor is a secretary's edit of their own car a confirmation.
  before.cars.put("secretary", Car { details: car_of("secretary"), standing: :approved })
  expect broken_rule_from(before, "secretary", db => db.cars.put("secretary", confirmed)) == rule
}

test "no car takes an approved car's plate" {
  rule = "no car takes an approved car's plate"
  twin = Car { details: CarDetails { ..car_of("hari"), flat: "C-7" }, standing: :approved }
  changed = Car { ..twin, approved_as: car_of("bina").plate_and_flat() }
  expect broken_rule("bina", db => db.cars.put("bina", changed)) == rule

  var before = sample_state()
  before.cars.put("asha", Car { ..twin, standing: each(:waiting, :removed) })
  expect broken_rule_from(before, "secretary", db => db.cars.put("asha", twin)) == rule

  // Two cars that an earlier release approved can still be edited.
  before.cars.put("asha", twin)
  repainted = Car { ..twin, details: CarDetails { ..twin.details, color: :red } }
  expect broken_rule_from(before, "asha", db => db.cars.put("asha", repainted)) is none
}

test "only I can change my timetable" {
  saved = SavedTimetable { timetable: Timetable {} }
  (ashas, binas) = (Private("asha", saved), Private("bina", saved))
  rule = "only I can change my timetable"
  expect broken_rule("asha", db => db.timetables.put("asha", ashas)) is none
  expect broken_rule(each("bina", "secretary"), db => db.timetables.put("asha", ashas)) == rule
  expect broken_rule("asha", db => db.timetables.put("asha", binas)) == rule
}

test "a change of timetable counts for 24 hours" {
  (now, rule) = (Moment.epoch(), "a change of timetable counts for 24 hours")
  var before = sample_state()
  before.timetable_changes.put("bina", [now - 24h, now - 23h])
  user_id = each("bina", "secretary")
  expect broken_rule_from(before, user_id, db => db.timetable_changes.put("bina", [now - 23h]))
    is none
  expect broken_rule_from(before, user_id, db => db.timetable_changes.put("bina", [now])) == rule
  expect broken_rule_from(before, user_id, db => db.timetable_changes.remove("bina")) == rule
}

test "nobody sends an invitation in my name" {
  expect broken_rule("chetan", db => db.invitations.put(("chetan", "hari"), invitation)) is none
  expect broken_rule(
    each("hari", "bina", "secretary"),
    db => db.invitations.put(("chetan", "hari"), invitation),
  ) == "nobody sends an invitation in my name"
}

test "a stranger can't end an invitation" {
  expect broken_rule(each("bina", "hari"), db => db.invitations.remove(("bina", "hari"))) is none
  expect broken_rule(each("chetan", "secretary"), db => db.invitations.remove(("bina", "hari")))
    == "a stranger can't end an invitation"
}

fn take_off_hari(edit db: State) {
  db.cars.put("hari", Car { details: car_of("hari"), standing: :removed })
  db.drop_invitations("hari")
  db.news.put("hari", [Notice { text: removed_notice, at: Moment.epoch() }])
  db.outbox.put("hari", Unmailed { texts: [removed_notice], due: Moment.epoch() })
}

test "only its owner or the secretary takes a car off the register" {
  expect broken_rule(each("hari", "secretary"), db => take_off_hari(edit db)) is none
  expect broken_rule(each("bina", "chetan"), db => take_off_hari(edit db))
    == "only its owner or the secretary takes a car off the register"
}

test "a resident is told when someone else takes their car off the register" {
  var before = sample_state()
  before.drop_invitations("hari")
  before.cars.put("hari", Car { details: car_of("hari"), standing: each(:waiting, :approved) })
  slip = each("no notice", "no mail", "an old notice", "another notice")
  take_off_badly = broken_rule_from(before, "secretary", db => {
    take_off_hari(edit db)
    match slip {
      "no notice" => db.news.remove("hari")
      "no mail" => db.outbox.remove("hari")
      "an old notice" =>
        db.news.put("hari", [Notice { text: removed_notice, at: Moment.epoch() - 1h }])
      else => {
        db.news.put("hari", [Notice { text: "Hello.", at: Moment.epoch() }])
        db.outbox.put("hari", Unmailed { texts: ["Hello."], due: Moment.epoch() })
      }
    }
  })

  expect take_off_badly == "a resident is told when someone else takes their car off the register"
}

test "only those who are looking have invitations" {
  rule = "only those who are looking have invitations, one between any two"
  var before = sample_state()
  before.timetables.put("asha", Private("asha", SavedTimetable { timetable: Timetable {} }))
  for invitee in ["asha", "dev", "chetan", "bina"] {
    expect broken_rule_from(
      before,
      "chetan",
      db => db.invitations.put(("chetan", invitee), invitation),
    ) == rule
  }

  expect broken_rule("dev", db => db.invitations.put(("dev", "hari"), invitation)) == rule
  expect broken_rule("chetan", db => db.pairs.put("new", pair("bina", "chetan"))) == rule
  leaver = each("bina", "hari")
  expect broken_rule(leaver, db => db.cars.remove(leaver)) == rule
  expect broken_rule(leaver, db => db.timetables.remove(leaver)) == rule
}

test "partners have both agreed to their places" {
  rule = "partners have both agreed to their places"
  expect broken_rule("chetan", db => add_pair(edit db, pair("bina", "chetan"))) is none
  expect broken_rule("chetan", db => add_pair(edit db, pair("chetan", "bina"))) == rule
  expect broken_rule(each("bina", "secretary"), db => add_pair(edit db, pair("bina", "chetan")))
    == rule
  expect broken_rule("dev", db => db.pairs.put("dev and esha", pair(each("esha", "bina"), "dev")))
    == rule
}

test "we change places only if we both agree" {
  swapped = pair("gita", "farah")
  expect broken_rule("gita", db => db.pairs.put("farah and gita", swapped)) is none
  expect broken_rule(each("farah", "secretary"), db => db.pairs.put("farah and gita", swapped))
    == "partners have both agreed to their places"

  reusable = Pair { ..swapped, swap_asked_by: "farah" }
  expect broken_rule("gita", db => db.pairs.put("farah and gita", reusable))
    == "partners have both agreed to their places"

  forged = Pair { ..pair("farah", "gita"), swap_asked_by: "gita" }
  expect broken_rule("farah", db => db.pairs.put("farah and gita", forged))
    == "nobody asks to change places in my name"
}

// ## Counts and clashes

fn set_trip(edit db: State, id: Str, leaves: Str, returns: Str) {
  timetable = Timetable { trips: [trip(:monday, leaves, returns)] }
  db.timetables.put(id, Private(id, SavedTimetable { timetable }))
}

// Returns the sample, in which the first is now out from 9 to 17, and the second from 8 to 16. So
// the first is blocked as they return, or if they're outside, the second is blocked as they leave.
fn with_trips(first: Str, second: Str) -> State {
  var sample = sample_state()
  set_trip(edit sample, first, "09:00", "17:00")
  set_trip(edit sample, second, "08:00", "16:00")
  sample
}

const first_leaves = Movement { at: 9 * 60, direction: :leaving }
const first_returns = Movement { at: 17 * 60, direction: :returning }
const second_leaves = Movement { at: 8 * 60, direction: :leaving }
const second_returns = Movement { at: 16 * 60, direction: :returning }

const not_the_times = "only clashes and close calls are shown to a partner"

fn agreed_to(plain: Pair, times: [Movement]) -> Pair {
  Pair { ..plain, agreed_times: Private(plain.inner, AgreedTimes { times }) }
}

test "only I can show my partner more of my times" {
  before = with_trips("dev", "esha")
  more = agreed_to(pair("dev", "esha", bay_id: "1"), [first_returns])
  expect broken_rule_from(before, "dev", db => db.pairs.put("dev and esha", more)) is none
  expect broken_rule_from(
    before,
    each("esha", "secretary"),
    db => db.pairs.put("dev and esha", more),
  ) == "only I can show my partner more of my times"

  all = agreed_to(more, [first_leaves, first_returns])
  expect broken_rule_from(before, "dev", db => db.pairs.put("dev and esha", all)) == not_the_times

  misfiled = Pair { ..more, agreed_times: Private("esha", AgreedTimes { times: [first_returns] }) }
  expect broken_rule_from(before, "dev", db => db.pairs.put("dev and esha", misfiled))
    == not_the_times
}

// Dev, who is inside, or Esha saves a timetable that keeps their clash, and saves their pair too.
fn rule_against_saving(saver: Str, times: [Movement]) -> Text? {
  broken_rule_from(with_trips("dev", "esha"), saver, db => {
    set_trip(edit db, saver, "08:30", if saver == "dev" { "17:00" } else { "16:00" })
    db.pairs.put("dev and esha", agreed_to(pair("dev", "esha", bay_id: "1"), times))
  })
}

test rule_against_saving {
  "dev", []               => none
  "esha", []              => none
  "dev", [first_returns]  => "saving a timetable shows no new time"
  "esha", [first_returns] => "only I can show my partner more of my times"
}

const over_the_offer = "nobody gets a partner with more moves or close calls than they offered"

// Bina has offered Chetan this many moves, and he saves their pair with these times.
fn rule_against_accepting(count: Int, times: [Movement]) -> Text? {
  var before = with_trips("bina", "chetan")
  before.invitations.put(("bina", "chetan"), Invitation { ..invitation, offered: moves(count) })
  broken_rule_from(
    before,
    "chetan",
    db => add_pair(edit db, agreed_to(pair("bina", "chetan"), times)),
  )
}

test rule_against_accepting {
  1, [first_returns]               => none
  2, [first_returns]               => none
  0, [first_returns]               => over_the_offer
  1, [first_leaves, first_returns] => not_the_times
  1, [second_leaves]               => not_the_times
  1, []                            => not_the_times
}

// Chetan, who goes out once, invites Hari, who stays at home.
fn rule_against_offering(senders_position: Position, count: Int) -> Text? {
  sent = Invitation { senders_position, offered: moves(count) }
  broken_rule_from(
    with_trips("bina", "chetan"),
    "chetan",
    db => db.invitations.put(("chetan", "hari"), sent),
  )
}

test rule_against_offering {
  :inner, 2 => none
  :outer, 0 => none
  :inner, 3 => over_the_offer
  :outer, 2 => over_the_offer
}

// Gives this resident a leeway of 120 and 120. In `with_trips`, that makes a close call of the
// movement that doesn't clash.
fn make_erratic(edit db: State, id: Str) {
  timetable = with_leeway(read_timetable(db, id) else never, 120, 120)
  db.timetables.put(id, Private(id, SavedTimetable { timetable }))
}

// Bina has offered Chetan these counts, and he accepts with one move and one close call.
fn rule_against_accepting_close_call(count: Int, close_calls: Int) -> Text? {
  var before = with_trips("bina", "chetan")
  make_erratic(edit before, "chetan")
  offered = moves(count, close_calls: close_calls)
  before.invitations.put(("bina", "chetan"), Invitation { ..invitation, offered })
  added = agreed_to(pair("bina", "chetan"), [first_returns, first_leaves])
  broken_rule_from(before, "chetan", db => add_pair(edit db, added))
}

test rule_against_accepting_close_call {
  1, 1 => none
  2, 0 => none
  1, 0 => over_the_offer
  0, 2 => over_the_offer
}

test "agreeing covers close calls too, and only I can show them" {
  var before = with_trips("dev", "esha")
  make_erratic(edit before, "esha")
  clash = agreed_to(pair("dev", "esha", bay_id: "1"), [first_returns])
  both = agreed_to(clash, [first_returns, first_leaves])
  expect broken_rule_from(before, "dev", db => db.pairs.put("dev and esha", both)) is none
  expect broken_rule_from(before, "dev", db => db.pairs.put("dev and esha", clash)) == not_the_times
  expect broken_rule_from(before, "esha", db => db.pairs.put("dev and esha", both))
    == "only I can show my partner more of my times"
}

// Bina invites Chetan again, when there's one move and one close call.
fn rule_against_offering_close_calls(close_calls: Int) -> Text? {
  var before = with_trips("bina", "chetan")
  make_erratic(edit before, "chetan")
  sent = Invitation { ..invitation, offered: moves(1, close_calls: close_calls) }
  broken_rule_from(before, "bina", db => db.invitations.put(("bina", "chetan"), sent))
}

test rule_against_offering_close_calls {
  1 => none
  0 => over_the_offer
  2 => over_the_offer
}

// Gita agrees to go inside, and saves these times.
fn rule_against_swapping(times: [Movement]) -> Text? {
  swapped = agreed_to(pair("gita", "farah"), times)
  broken_rule_from(
    with_trips("farah", "gita"),
    "gita",
    db => db.pairs.put("farah and gita", swapped),
  )
}

test rule_against_swapping {
  [second_leaves]                 => none
  [second_leaves, second_returns] => not_the_times
  [first_returns]                 => not_the_times
}

test "a new timetable ends a request to change places" {
  (rule, partner) = ("a new timetable ends a request to change places", each("farah", "gita"))
  expect broken_rule(partner, db => set_trip(edit db, partner, "08:00", "16:00")) == rule
  expect broken_rule(partner, db => {
    set_trip(edit db, partner, "08:00", "16:00")
    db.pairs.put("farah and gita", pair("farah", "gita"))
  }) is none

  // Nor can a timetable be slipped in with the change of places. That shows new times too, and that
  // rule comes first.
  var after = sample_state()
  set_trip(edit after, "gita", "08:00", "16:00")
  after.pairs.put("farah and gita", agreed_to(pair("gita", "farah"), [
    second_leaves,
    second_returns,
  ]))
  expect not swaps_are_for_same_timetables(sample_state(), after)
}

// ## Pairs and bays

test "only a partner or the secretary changes a pair" {
  expect broken_rule(each("dev", "esha", "secretary"), db => db.pairs.remove("dev and esha"))
    is none
  expect broken_rule("bina", db => db.pairs.remove("dev and esha"))
    == "only a partner or the secretary changes a pair"
}

test "each car has one partner at most" {
  var stale = sample_state()
  stale.invitations.insert(("dev", "bina"), invitation)
  expect broken_rule_from(stale, "bina", db => add_pair(edit db, pair("dev", "bina")))
    == "each car has one partner at most"
}

test "only approved cars have partners" {
  expect broken_rule("dev", db => db.cars.remove("dev")) == "only approved cars have partners"
  expect broken_rule("chetan", db => {
    db.cars.remove("chetan")
    add_pair(edit db, pair("bina", "chetan"))
  }) == "only approved cars have partners"
}

test "partners have timetables" {
  partner = each("dev", "esha")
  expect broken_rule(partner, db => db.timetables.remove(partner)) == "partners have timetables"

  // A new pair without one has no count either, and that rule comes first.
  var before = sample_state()
  before.timetables.remove(each("bina", "chetan"))
  var after = copy before
  add_pair(edit after, pair("bina", "chetan"))
  expect not partners_have_timetables(before, after)
}

// The proof only shows that a start refuses rows that aren't valid.
test "a start accepts valid rows" { expect has_valid_rows(sample_state()) }

fn move_farah_and_gita(edit db: State, bay_id: Text) {
  db.pairs.put("farah and gita", pair("farah", "gita", bay_id: bay_id))
}

test "only the secretary gives out bays" {
  rule = "only the secretary gives out bays"
  expect broken_rule("secretary", db => move_farah_and_gita(edit db, "2")) is none
  expect broken_rule("farah", db => move_farah_and_gita(edit db, "2")) == rule
  expect broken_rule("chetan", db => add_pair(edit db, pair("bina", "chetan", bay_id: "2"))) == rule
  expect broken_rule("farah", db => db.bays.remove("2")) == rule
}

test "no bay is given to two pairs" {
  expect broken_rule("secretary", db => move_farah_and_gita(edit db, "1"))
    == "no bay is given to two pairs"
}

test "a pair's bay exists" {
  expect broken_rule("secretary", db => move_farah_and_gita(edit db, "3")) == "a pair's bay exists"
  expect broken_rule("secretary", db => db.bays.remove("1")) == "a pair's bay exists"
}
