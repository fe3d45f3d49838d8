// What the server saves. Rows are held in memory, and each change is synced to a log on disk before
// the reply is sent.
part facts
part rules

import calls
import unicode
import server/members
import server/private_rows { Private }
import server/saved_state
import server/store
import ../share/car { CarDetails, PlateAndFlat, plate_key }
import ../share/clashes { Fit, Movement, Position, Tally }
import ../share/timetable { Timetable }
import ./roles { Role }

pub type UserName = Text
  where not it.is_blank() and it.char_count() <= 100, "Enter a name of up to 100 characters."

// Where a car stands with the secretary.
pub type Standing = waiting | approved | removed

pub data Car {
  details: CarDetails,
  standing: Standing = :waiting,

  // What the office last approved or confirmed. It's none until the car is edited after that.
  approved_as: PlateAndFlat? = none,
}

pub fn Car.last_approved(self) -> PlateAndFlat { @approved_as else @details.plate_and_flat() }

// Whether the office has a new plate or flat to confirm.
pub fn Car.is_changed(self) -> Bool {
  approved = @last_approved()
  @standing is :approved
    and (plate_key(@details.plate) != plate_key(approved.plate) or @details.flat != approved.flat)
}

// Only an approved car holds its plate, so a stranger can't reserve a resident's.
pub fn Car.held_plate(self) -> Text? {
  if @standing is :approved { plate_key(@details.plate) } else { none }
}

pub data CarIndexes { plate: store.Index<Text> }

// The key isn't unique, since old data may have one plate twice. A rule stops any new case.
pub CarIndexes is store.Indexes<Text, Car> {
  fn add_keys(edit self, _id: Text, car: Car) {
    if car.held_plate() is some(plate) { @plate.add(plate) }
  }
}

pub data SavedTimetable { timetable: Timetable } where timetable.is_possible()
pub SavedTimetable is store.Row { removed = ["changes"] }

// `offered` has the weekly counts that the sender saw, and so agreed to.
pub data Invitation { senders_position: Position, offered: Tally }

pub Invitation is store.Row {
  version = 2

  fn upgrade(take old: InvitationV1) -> Invitation {
    offered = Tally { moves: old.moves, close_calls: old.close_calls }
    Invitation { senders_position: old.senders_position, offered }
  }
}

data InvitationV1 { senders_position: Position, moves: Int, close_calls: Int = 0 }
pub InvitationV1 is store.Row

pub data InvitationIndexes { invitee: store.Index<Text> }

pub InvitationIndexes is store.Indexes<(Text, Text), Invitation> {
  fn add_keys(edit self, key: (Text, Text), _invitation: Invitation) { @invitee.add(key.1) }
}

// The clashes and close calls that there were when the inner partner last agreed, whichever kind
// they are now. Without this, the outer partner could see all of the inner car's times, by
// saying that their own car stays at home.
pub data AgreedTimes { times: List<Movement> = [] }

pub data Pair {
  inner: Text,
  outer: Text,
  agreed_at: Moment,  // when they became partners
  agreed_times: Private<AgreedTimes>,
  bay_id: Text? = none,
  swap_asked_by: Text? = none,
} where inner != outer

pub Pair is store.Row {
  agreed_times as "shown"
  version = 2

  // Version 1 doesn't say whether its times were agreed to, or just saved. A pair that's waiting
  // for a bay isn't shown any yet, so its times wait for Show.
  fn upgrade(take old: PairV1) -> Pair {
    Pair {
      inner: old.inner,
      outer: old.outer,
      agreed_at: old.agreed_at,
      agreed_times: if old.bay_id is none { Private(old.inner, AgreedTimes {}) } else { old.shown },
      bay_id: old.bay_id,
      swap_asked_by: old.swap_asked_by,
    }
  }
}

data PairV1 {
  inner: Text,
  outer: Text,
  agreed_at: Moment,
  shown: Private<AgreedTimes>,
  bay_id: Text? = none,
  swap_asked_by: Text? = none,
  is_outer_week_agreed: Bool = false,
} where inner != outer

pub PairV1 is store.Row

pub fn Pair.has(self, id: Str) -> Bool { @inner == id or @outer == id }

pub fn Pair.partner_of(self, id: Str) -> Str {
  if id == @inner { @outer } else { @inner }
}

pub fn Pair.position_of(self, id: Str) -> Position {
  if id == @inner { :inner } else { :outer }
}

pub data PairIndexes { car: store.Index<Text>, bay: store.Index<Text> }

pub PairIndexes is store.Indexes<Text, Pair> {
  fn add_keys(edit self, _id: Text, pair: Pair) {
    @car.add(pair.inner)
    @car.add(pair.outer)
    if pair.bay_id is some(bay_id) { @bay.add(bay_id) }
  }
}

pub type BayName = Text
  where not it.is_blank() and it.char_count() <= 12, "Enter a number of up to 12 characters."

pub type Location = Text where it.char_count() <= 60, "Keep this to 60 characters."

pub data Bay { name: BayName, location: Location }

pub fn bay_key(name: Str) -> Text { unicode.name_key(name) }

pub data BayIndexes { name: store.Index<Text> }

pub BayIndexes is store.Indexes<Text, Bay> {
  fn add_keys(edit self, _id: Text, bay: Bay) { @name.add_unique(bay_key(bay.name)) }
}

pub data Notice { text: Text, at: Moment }

// A rule has a resident told one of these whenever someone else takes their car off the register.
pub const removed_notice = "The secretary has taken your car off the register."
pub const disabled_notice = "The office has disabled your account. Your car is off the register, and has lost any partner and bay that it had."

// The notices that a resident hasn't been mailed yet, oldest first.
pub data Unmailed { texts: List<Text> = [], due: Moment }

pub data UnmailedIndexes { due: store.Due }

pub UnmailedIndexes is store.Indexes<Text, Unmailed> {
  fn add_keys(edit self, _id: Text, unmailed: Unmailed) { @due.add(unmailed.due) }
}

// A resident has one car, so a car goes by its owner's account id.
pub type State {
  pub names: store.Table<Text, UserName> = store.Table(),
  pub cars: store.Table<Text, Car, store.InMemory, CarIndexes> = store.Table(),
  pub timetables: store.Table<Text, Private<SavedTimetable>> = store.Table(),

  // When each resident last changed their timetable. There's a limit, so this outlasts their car.
  pub timetable_changes: store.Table<Text, List<Moment>> = store.Table(),

  // The key is the sender and then the invitee.
  pub invitations: store.Table<(Text, Text), Invitation, store.InMemory, InvitationIndexes> =
    store.Table(),
  pub pairs: store.Table<Text, Pair, store.InMemory, PairIndexes> = store.Table(),
  pub bays: store.Table<Text, Bay, store.InMemory, BayIndexes> = store.Table(),
  pub news: store.Table<Text, List<Notice>> = store.Table(),  // by the resident that it's for
  pub outbox: store.Table<Text, Unmailed, store.InMemory, UnmailedIndexes> = store.Table(),
}

pub State is store.Tables

// Says why this resident can't look for a partner now, or gives none if they can.
pub fn State.obstacle_for(self, id: Str) -> Text? {
  car = @cars.get(id) else return "Register your car first."
  if not @timetables.has(id) { return "Enter your timetable first." }
  if car.standing is not :approved { return "The secretary has to approve your car first." }
  if @pair_count(id) > 0 { return "You already have a partner." }
  none
}

pub fn State.is_looking(self, id: Str) -> Bool {
  claim result == @is_available(id)

  @obstacle_for(id) is none
}

fn State.is_approved(self, id: Str) -> Bool { @cars.get(id)?.standing == :approved }

pub fn State.pair_count(self, id: Str) -> Int {
  // This is a step for the proof that a start refuses a car with two partners.
  claim every pair_id: Text {
    if result <= 1 and @pairs.row(pair_id) is some(pair) and pair.has(id) {
      @is_only_in(pair_id, id)
    }
  }

  @pairs.count_by(it => it.car, id)
}

// Returns the pair that this car is in, with its id.
pub fn State.pair_of(self, id: Str) -> (Text, Pair)? {
  claim if result is some((found_id, found)) {
    @pairs.row(found_id) is some(saved) and identical(saved, found) and found.has(id)
  }

  pair_id = copy try @pairs.all_with_key(it => it.car, id).keys().first()
  (pair_id, try @pairs.get(pair_id))
}

pub fn State.partners_car(self, id: Str) -> Car {
  @cars.get(id) else panic("only approved cars have partners")
}

pub fn State.tenant_count(self, bay_id: Str) -> Int {
  // This is a step for the proof that a start refuses a bay with two pairs.
  claim every pair_id: Text {
    if result <= 1 and @pairs.row(pair_id) is some(pair) and pair.bay_id == bay_id {
      @is_only_given_to(pair_id, bay_id)
    }
  }

  @pairs.count_by(it => it.bay, bay_id)
}

// Returns the pair that has this bay, with its id.
pub fn State.pair_in(self, bay_id: Str) -> (Text, Pair)? {
  pair_id = copy try @pairs.all_with_key(it => it.bay, bay_id).keys().first()
  (pair_id, try @pairs.get(pair_id))
}

// The pairs that have no bay, in the order that they agreed, which is that of their ids.
pub fn State.queue(self) -> List<(Text, Pair)> {
  @pairs.all().to_list().filter(((_, pair)) => pair.bay_id is none)
}

// Removes every invitation that this resident has sent or been sent.
pub fn State.drop_invitations(edit self, id: Str) {
  // This is a step for the proofs of the rules about invitations.
  claim every sender: Text, invitee: Text {
    if sender == id or invitee == id {
      @invitations.row((sender, invitee)) is none
    } else {
      identical(@invitations.row((sender, invitee)), (old @invitations).row((sender, invitee)))
    }
  }

  keys =
    @invitations.all().under(id).keys() + @invitations.all_with_key(it => it.invitee, id).keys()
  prove every key in keys { key.0 == id or key.1 == id }
  prove every sender: Text, invitee: Text {
    if @invitations.row((sender, invitee)) is not none and (sender == id or invitee == id) {
      keys.has((sender, invitee))
    }
  }

  for done, key in keys {
    invariant every other: (Text, Text) {
      if keys[..done].has(other) {
        @invitations.row(other) is none
      } else {
        identical(@invitations.row(other), (old @invitations).row(other))
      }
    }

    @invitations.remove(key)
  }
}

fn State.holder_count(self, key: Str) -> Int { @cars.count_by(it => it.plate, key) }

pub fn State.check_plate_is_free(self, car_id: Str, plate: Str) {
  key = plate_key(plate)
  own = if @cars.get(car_id)?.held_plate() == key { 1 } else { 0 }
  if @holder_count(key) > own {
    fail calls.invalid("Another approved car has that number plate.")
  }
}

pub const database = saved_state.Database<State>.new()

// Users sign in with an email address that they've shown is theirs. Their session is in a cookie.
pub const store_options: saved_state.Options = saved_state.Options {
  members: members.Options {
    token_transport: :cookie,
    names: :confirmed_emails,
    top_role: Role.admin.rank(),  // This lets one admin remove another who has left.
  },
}
