// Plays generated actions on the server and on a plain model of NOTES.md. The rules about saved
// data would all hold on a server that refused everything, so this also checks what's accepted.
import calls { Edit, ExportCall, Seen }
import server/scenarios { TestClient, wait }
import ../share/clashes { Fit, Movement, Position, Tally, moves }
import ../share/timetable { LeewayMinutes, Timetable, trip, with_leeway }
import ./helpers {
  bay_of, entry_of, give_new_bay, headlines, match_of, partners, press_show, resident,
  set_timetable, signed_in, times_of,
}
import ./invitations { Offer, Offers }
import ./main { play }
import ./matches { Match, Neighbor }
import ./partnership { Arrangement, Swap }

// With three residents there's one pair at most, and someone who is left out of it.
type Who = asha | bina | chetan

// Each of these has one trip on Monday, apart from the last. Its leeway is in minutes.
table Week | leaves: Int | returns: Int | leaving: LeewayMinutes | returning: LeewayMinutes {
  early    | 8           | 16           | 10                     | 20
  usual    | 9           | 17           | 0                      | 0
  erratic  | 9           | 17           | 51                     | 120
  late     | 10          | 18           | 10                     | 60
  long     | 7           | 19           | 70                     | 0
  home     | 0           | 0            | 0                      | 0
}

type Action =
  | set_week(Who, Week)
  | invite(Who, Who, Position)
  | accept(Who, Who)
  | decline(Who, Who)
  | ask_to_swap(Who)
  | agree_to_swap(Who)
  | show_times(Who)
  | end(Who)
  | give_bay
  | take_bay_back
  | remove(Who)
  | approve(Who)

// ## The model

data Sent { from: Who, to: Who, position: Position, tally: Tally }

data Partners {
  inner: Who,
  outer: Who,
  agreed_times: List<Movement>,
  has_bay: Bool = false,
  asker: Who? = none,
}

type Model {
  weeks: [Week; 3] = [:early, :usual, :late],
  saves: [Int; 3] = [1, 1, 1],
  is_approved: [Bool; 3] = [true, true, true],
  sent: List<Sent> = [],
  pair: Partners? = none,
}

fn movements(week: Week) -> List<Movement> {
  if week is :home { return [] }
  [
    Movement { at: week.leaves * 60, direction: :leaving },
    Movement { at: week.returns * 60, direction: :returning },
  ]
}

fn Model.clashes(self, inner: Who, outer: Who) -> List<Movement> {
  (inside, outside) = (@weeks[Int(inner)], @weeks[Int(outer)])
  movements(inside).filter(time => not (outside.leaves * 60 <= time.at <= outside.returns * 60))
}

fn Model.close_calls(self, inner: Who, outer: Who) -> List<Movement> {
  (inside, outside) = (@weeks[Int(inner)], @weeks[Int(outer)])
  movements(inside).filter(time => {
    leeway = if time.direction is :leaving { inside.leaving } else { inside.returning }
    is_safe = time.at - leeway >= outside.leaves * 60 + outside.leaving
      and time.at + leeway <= outside.returns * 60 - outside.returning
    not is_safe and not @clashes(inner, outer).has(time)
  })
}

fn Model.times(self, inner: Who, outer: Who) -> List<Movement> {
  @clashes(inner, outer) + @close_calls(inner, outer)
}

fn Model.tally(self, inner: Who, outer: Who) -> Tally {
  Tally { moves: @clashes(inner, outer).size, close_calls: @close_calls(inner, outer).size }
}

fn Model.fit(self, me: Who, other: Who) -> Fit {
  Fit { as_inner: @tally(me, other), as_outer: @tally(other, me) }
}

// There are two close calls at most, so one move outweighs them.
fn fuss(tally: Tally) -> Int { tally.moves * 10 + tally.close_calls }

fn Model.offered(self, me: Who, other: Who, position: Position) -> Tally {
  if position is :inner { @tally(me, other) } else { @tally(other, me) }
}

fn Model.has_lapsed(self, sent: Sent) -> Bool {
  (seen, now) = (sent.tally, @offered(sent.from, sent.to, sent.position))
  now.moves > seen.moves or now.moves + now.close_calls > seen.moves + seen.close_calls
}

fn Model.withheld(self, pair: Partners) -> Tally {
  Tally {
    moves: @clashes(pair.inner, pair.outer).count(clash => not pair.agreed_times.has(clash)),
    close_calls: @close_calls(pair.inner, pair.outer)
      .count(call => not pair.agreed_times.has(call)),
  }
}

fn Model.pair_of(self, who: Who) -> Partners? {
  if @pair is some(pair) and (pair.inner == who or pair.outer == who) { copy pair } else { none }
}

fn Model.can_meet(self, me: Who, other: Who) -> Bool {
  me != other and [me, other].all(who => @is_approved[Int(who)] and @pair_of(who) is none)
}

fn Model.invitation(self, from: Who, to: Who) -> Sent? {
  copy try @sent.first_where(it => it.from == from and it.to == to)
}

// Returns whether the action is allowed.
fn Model.apply(edit self, action: Action) -> Bool {
  match action {
    :set_week(who, week) => return @set_week(who, week)
    :invite(from, to, position) => {
      if not @can_meet(from, to) { return false }
      @sent.retain(it => (it.from, it.to) != (from, to) and (it.from, it.to) != (to, from))
      @sent.push(Sent { from, to, position, tally: @offered(from, to, position) })
    }
    :accept(to, from) => {
      sent = @invitation(from, to) else return false
      if @has_lapsed(sent) { return false }
      (inner, outer) = if sent.position is :inner { (from, to) } else { (to, from) }
      @pair = Partners { inner, outer, agreed_times: @times(inner, outer) }
      @sent.clear()
    }
    :decline(to, from) => @sent.retain(it => (it.from, it.to) != (from, to))
    :ask_to_swap(who) => @pair = Partners { ..(@pair_of(who) else return false), asker: who }
    :agree_to_swap(who) => {
      pair = @pair_of(who) else return false
      if pair.asker is none or pair.asker == who { return false }
      agreed_times = @times(pair.outer, pair.inner)
      @pair = Partners { inner: pair.outer, outer: pair.inner, agreed_times, has_bay: pair.has_bay }
    }
    :show_times(who) => {
      pair = @pair_of(who) else return false
      if pair.inner != who or not pair.has_bay { return false }
      @pair = Partners { ..pair, agreed_times: @times(pair.inner, pair.outer) }
    }
    :end(who) => {
      if @pair_of(who) is none { return false }
      @pair = none
    }
    :give_bay => {
      if @pair?.has_bay != false { return false }
      if edit @pair is some(pair) { pair.has_bay = true }
    }
    :take_bay_back => if edit @pair is some(pair) { pair.has_bay = false }
    :remove(who) => {
      @is_approved[Int(who)] = false
      @sent.retain(it => it.from != who and it.to != who)
      if @pair_of(who) is not none { @pair = none }
    }
    :approve(who) => @is_approved[Int(who)] = true
  }

  true
}

fn Model.set_week(edit self, who: Who, week: Week) -> Bool {
  if @weeks[Int(who)] == week { return true }
  if @saves[Int(who)] == 6 { return false }
  @weeks[Int(who)] = week
  @saves[Int(who)] += 1

  pair = @pair_of(who) else return true
  @pair = Partners { ..pair, asker: none }
  true
}

// What `reader` is told of the save by `saver` that led from `was` to this model.
fn Model.notice_of_save(self, was: Model, saver: Who, reader: Who) -> Text? {
  pair = try @pair_of(saver)
  if reader == saver or @pair_of(reader) is none { return none }
  (inner, outer) = (pair.inner, pair.outer)
  (old_tally, tally) = (was.tally(inner, outer), @tally(inner, outer))
  parts = [
    ("New clashes", without(@clashes(inner, outer), was.clashes(inner, outer))),
    ("New close calls", without(@close_calls(inner, outer), was.close_calls(inner, outer))),
    ("Gone", without(was.times(inner, outer), @times(inner, outer))),
  ]
  is_told = if pair.has_bay {
    parts.any(((_, times)) => not times.is_empty())
  } else {
    tally != old_tally or @withheld(pair) != was.withheld(pair)
  }

  if not is_told { return none }
  kinds = match (old_tally.moves + tally.moves, old_tally.close_calls + tally.close_calls) {
    (_, 0) => "clashes"
    (0, _) => "close calls"
    else => "clashes or close calls"
  }

  var text = "{saver.name} has changed their timetable, which changes your {kinds}."
  for (heading, times) in parts {
    named = times.filter(time => pair.has_bay and (reader == inner or pair.agreed_times.has(time)))
    if not named.is_empty() { text.add(" {heading}: {named.map(written).join(", ")}.") }
  }

  text
}

fn without(times: [Movement], others: [Movement]) -> List<Movement> {
  times.filter(time => not others.has(time)).sorted_by(time => time.at)
}

// Every Week's times are whole hours on Monday, and none is noon or midnight.
fn written(time: Movement) -> Text {
  hour = time.at / 60
  "Mon {hour % 12}:00 {if hour < 12 { "am" } else { "pm" }} ({time.direction.name})"
}

// ## The server

// `pair_id` is the latest pair's, even if that has ended.
type Colony {
  office: TestClient,
  residents: List<TestClient>,
  neighbors: List<Neighbor>,
  pair_id: Text = "",
}

fn timetable_for(week: Week) -> Timetable {
  if week is :home { return Timetable {} }
  trips = [trip(:monday, "{week.leaves.zero_pad(2)}:00", "{week.returns}:00")]
  with_leeway(Timetable { trips }, week.leaving, week.returning)
}

fn Colony.new(model: Model) -> Colony {
  residents = Who.all.map(who => resident(who.name, timetable_for(model.weeks[Int(who)])))
  neighbors = Who.all.map(who => match_of(residents[(Int(who) + 1) % 3], who.name).neighbor)
  office = signed_in("admin")
  office.send(Server.bays.add("A7", ""))
  Colony { office, residents, neighbors }
}

fn Colony.match_for(self, model: Model, me: Who, other: Who) -> Match {
  fit = model.fit(me, other)
  calmest = [fit.as_inner, fit.as_outer].sorted_by(fuss)[0]
  Match { neighbor: @neighbors[Int(other)], fit, calmest }
}

fn Colony.offer_for(self, model: Model, me: Who, sent: Sent) -> Offer {
  tally = model.offered(sent.from, sent.to, sent.position)
  (other, my_position) = if me == sent.from {
    (sent.to, sent.position)
  } else {
    (sent.from, sent.position.opposite())
  }

  Offer { neighbor: @neighbors[Int(other)], my_position, tally, has_lapsed: model.has_lapsed(sent) }
}

// Someone who isn't in the pair passes for its outer partner.
fn Colony.arrangement_for(self, model: Model, me: Who) -> Arrangement {
  (inner, outer) = (model.pair?.inner else me, model.pair?.outer else me)
  if me == inner {
    return Arrangement { pair_id: @pair_id, my_position: :inner, fit: model.fit(inner, outer) }
  }

  Arrangement { pair_id: @pair_id, my_position: :outer, fit: model.fit(outer, inner) }
}

// Sends what an up-to-date screen would, whether or not that screen would offer the action.
fn Colony.send(self, model: Model, action: Action) -> Int {
  bay = copy @office.send(Server.bays.overview()).bays[0]
  reply = match action {
    :set_week(who, week) => {
      change = Edit.of(timetable_for(model.weeks[Int(who)]), timetable_for(week))
      @residents[Int(who)].post_call(Server.timetables.save(change))
    }
    :invite(from, to, position) => {
      seen = Seen.of(@match_for(model, from, to))
      @residents[Int(from)].post_call(Server.invitations.invite(seen, position))
    }
    :accept(to, from) => {
      sent = model.invitation(from, to) else Sent { from, to, position: :inner, tally: moves(2) }
      @residents[Int(to)].post_call(Server.invitations.accept(Seen.of(@offer_for(model, to, sent))))
    }
    :decline(to, from) =>
      @residents[Int(to)].post_call(Server.invitations.decline(@neighbors[Int(from)].id))
    :ask_to_swap(who) => @residents[Int(who)].post_call(
      Server.partnership.ask_to_swap(Seen.of(@arrangement_for(model, who)))
    )
    :agree_to_swap(who) => @residents[Int(who)].post_call(
      Server.partnership.agree_to_swap(Seen.of(@arrangement_for(model, who)))
    )
    :show_times(who) => {
      times = model.pair.map(pair => model.times(pair.inner, pair.outer)) else []
      @residents[Int(who)].post_call(Server.partnership.show_times(@pair_id, Seen.of(times)))
    }
    :end(who) => @residents[Int(who)].post_call(Server.partnership.end(@pair_id))
    :give_bay => @office.post_call(Server.bays.give(@pair_id, bay.id))
    :take_bay_back => @office.post_call(Server.bays.take_back(Seen.of(bay)))
    :remove(who) => @office.post_call(Server.register.remove(Seen.of(entry_of(@office, who.name))))
    :approve(who) =>
      @office.post_call(Server.register.approve(Seen.of(entry_of(@office, who.name))))
  }

  reply.status()
}

fn Colony.check_screens(edit self, model: Model, me: Who) {
  client = copy @residents[Int(me)]
  matches =
    Who.all.filter(other => model.can_meet(me, other)).map(other => @match_for(model, me, other))
  expect client.send(Server.matches.suggestions()).matches
    == matches.sorted_by(it => fuss(it.calmest))
  expect client.send(Server.invitations.mine()) == Offers {
    received: Who.all.filter_map(from => @offer_for(model, me, try model.invitation(from, me))),
    sent: Who.all.filter_map(to => @offer_for(model, me, try model.invitation(me, to))),
  }

  found = client.send(Server.partnership.mine())
  expect (found is none) == (model.pair_of(me) is none)
  (some(ours), some(pair)) = (found, model.pair_of(me)) else return
  @pair_id = ours.arrangement.pair_id
  expect ours.arrangement == @arrangement_for(model, me)
  expect ours.partner == @neighbors[Int(if me == pair.inner { pair.outer } else { pair.inner })]
  swap: Swap = if pair.asker is none {
    :unasked
  } else if pair.asker == me {
    :i_asked
  } else {
    :partner_asked
  }

  expect ours.swap == swap and (ours.parking is :given(_)) == pair.has_bay

  :given(bay) = ours.parking else return
  all = model.clashes(pair.inner, pair.outer)
  expect bay.clashes == all.filter(clash => me == pair.inner or pair.agreed_times.has(clash))
  calls = model.close_calls(pair.inner, pair.outer)
  expect bay.close_calls == calls.filter(call => me == pair.inner or pair.agreed_times.has(call))
  expect bay.withheld == model.withheld(pair)
}

// `earlier` is what they had before. A notice goes on top, and replaces one with the same text.
fn Colony.check_news(self, me: Who, earlier: List<Text>, notice: Text?) {
  all = if notice is some(text) {
    [copy text] + earlier.filter(it => it != text)
  } else {
    copy earlier
  }

  expect headlines(@residents[Int(me)]) == all[..min(all.size, 8)]
}

fn compare(actions: [Action]) {
  play(() => {
    var model = Model {}
    var colony = Colony(model)
    for action in actions {
      was = copy model
      news = if action is :set_week(_, _) { colony.residents.map(headlines) } else { [] }
      status = colony.send(model, action)
      expect status < 500 and (status < 400) == model.apply(action)
      for who in Who.all { colony.check_screens(model, who) }
      :set_week(saver, _) = action else continue
      for who in Who.all {
        colony.check_news(who, news[Int(who)], model.notice_of_save(was, saver, who))
      }
    }
  })
}

type Actions = List<Action> where 20 <= it.size <= 30

test "neighbors who are looking do as the model says" (actions: Actions) with scenarios {
  set_time_limit(2m)
  compare(actions)
}

// A pair with a bay seldom comes about by chance, or lasts long, so this begins with one.
test "partners do as the model says" (actions: Actions) with scenarios {
  set_time_limit(2m)
  opening: List<Action> = [:invite(:asha, :bina, :inner), :accept(:bina, :asha), :give_bay]
  compare(opening + actions.sorted_by(action => action is :end(_) | :remove(_)))
}

type PairStep = inner_saves(Week) | outer_saves(Week) | inner_shows
type PairSteps = List<PairStep> where 10 <= it.size <= 20

// Saves are rare among all the actions, so this has little else.
test "partners hear of each other's saves as the model says" (steps: PairSteps, has_bay: Bool)
    with scenarios {
  set_time_limit(2m)
  var actions: List<Action> = [:invite(:asha, :bina, :inner), :accept(:bina, :asha)]
  if has_bay { actions.push(:give_bay) }
  for step in steps {
    actions.push(match step {
      :inner_saves(week) => :set_week(:asha, week)
      :outer_saves(week) => :set_week(:bina, week)
      :inner_shows => :show_times(:asha)
    })
  }

  compare(actions)
}

// ## What must never happen
// The model could share a mistake with the server, so this doesn't use it.

test "the outer partner sees just the times that the inner one saw when they last agreed" (
  steps: PairSteps,
) with scenarios {
  set_time_limit(2m)
  play(() => {
    (inner, outer) = partners("asha", "bina", timetable_for(:usual), timetable_for(:early))
    give_new_bay(signed_in("admin"), "A7")
    var agreed = times_of(inner)
    for step in steps {
      match step {
        :inner_saves(week) => set_timetable(inner, timetable_for(week))
        :outer_saves(week) => set_timetable(outer, timetable_for(week))
        :inner_shows => {
          agreed = times_of(inner)
          press_show(inner)
        }
      }

      (all, outers) = (bay_of(inner), bay_of(outer))
      expect outers.clashes == all.clashes.filter(clash => agreed.has(clash))
      expect outers.close_calls == all.close_calls.filter(call => agreed.has(call))
      expect outers.clashes.size + outers.withheld.moves == all.clashes.size
      expect outers.close_calls.size + outers.withheld.close_calls == all.close_calls.size
      wait(5h)  // This keeps within the limit on changes.
    }
  })
}
