import calls { Seen }
import tasks
import test_tabs { css }
import server/scenarios {
  Checkpoint, TestClient, becomes_true, checkpoint, last_as_reply, set_peer, wait,
}
import ../share/timetable { Timetable, Trip, one_trip, trip, with_leeway }
import ./cars
import ./helpers {
  Commuter, acceptance, add_car, agree_to_change_places, approve_car, arrangement_of, asha_and_bina,
  ask_to_change_places, entry_of, give_new_bay, headlines, id_of, joined, match_of, partners,
  remove_car, resident, send_invitation, set_timetable, signed_in, take_back_bay, week_of,
  with_monday,
}
import ./invitations
import ./main { play }
import ./partnership
import ./people

test "each person hears what the others did, newest first" with scenarios, test_tabs {
  play(() => {
    ((asha, bina), office) = (asha_and_bina(), signed_in("admin"))
    give_new_bay(office, "A7")
    take_back_bay(office, "A7")
    remove_car(office, "bina")
    expect asha.open_tab("/").texts(css(".news li span")) == [
      "Your partnership has ended, since bina's car is no longer on the register.",
      "The secretary has taken back your bay, and you're in the queue again.",
      "The secretary has given you bay A7.",
      "bina has accepted your invitation.",
      "The secretary has approved your car.",
    ]
    expect headlines(bina)[0] == "The secretary has taken your car off the register."
    expect headlines(bina).has("asha has invited you to share a bay.")
    expect headlines(office) == ["A pair is waiting for a bay.", "A car is waiting for approval."]
  })
}

test "a partner hears of a new timetable only if it changes the clashes" with scenarios {
  play(() => {
    (asha, bina) = asha_and_bina()
    give_new_bay(signed_in("admin"), "A7")
    set_timetable(bina, one_trip(:monday, "07:00", "17:30"))
    expect headlines(asha)[0] == "The secretary has given you bay A7."
    set_timetable(bina, one_trip(:monday, "07:00", "19:00"))
    expect headlines(asha)[0]
      == "bina has changed their timetable, which changes your clashes. Gone: Mon 6:00 pm (returning)."
  })
}

test "the inner partner hears when one withheld clash gives way to another" with scenarios {
  play(() => {
    (asha, bina) = partners(
      "asha",
      "bina",
      one_trip(:monday, "09:00", "17:00"),
      one_trip(:monday, "08:00", "18:00"),
    )
    set_timetable(bina, one_trip(:monday, "10:00", "18:00"))
    give_new_bay(signed_in("admin"), "A7")

    // Asha is now blocked as she returns, and not as she leaves. Bina sees no difference.
    set_timetable(bina, one_trip(:monday, "08:00", "16:00"))
    expect headlines(asha)[0]
      == "bina has changed their timetable, which changes your clashes. New clashes: Mon 5:00 pm (returning). Gone: Mon 9:00 am (leaving)."
  })
}

test "a partner hears of a new leeway only if it changes the close calls" with scenarios {
  play(() => {
    outer = one_trip(:monday, "08:00", "18:00")
    (asha, bina) = partners("asha", "bina", one_trip(:monday, "09:00", "17:00"), outer)
    has_bay = each(true, false)
    if has_bay { give_new_bay(signed_in("admin"), "A7") }
    earlier = headlines(asha)
    set_timetable(bina, with_leeway(outer, 60, 60))
    expect headlines(asha) == earlier
    set_timetable(bina, with_leeway(outer, 61, 60))
    times = if has_bay { " New close calls: Mon 9:00 am (leaving)." } else { "" }
    expect headlines(asha)[0]
      == "bina has changed their timetable, which changes your close calls.{times}"
  })
}

test "the inner partner hears when one withheld close call gives way to another" with scenarios {
  play(() => {
    outer = one_trip(:monday, "08:00", "18:00")
    (asha, bina) = partners("asha", "bina", one_trip(:monday, "09:00", "17:00"), outer)
    set_timetable(bina, with_leeway(outer, 61, 0))
    give_new_bay(signed_in("admin"), "A7")
    set_timetable(bina, with_leeway(outer, 0, 61))
    expect headlines(asha)[0]
      == "bina has changed their timetable, which changes your close calls. New close calls: Mon 5:00 pm (returning). Gone: Mon 9:00 am (leaving)."
  })
}

test "a partner hears when a clash and a close call trade places" with scenarios {
  play(() => {
    inner = with_leeway(one_trip(:monday, "09:00", "17:00"))
    (asha, bina) = partners("asha", "bina", inner, one_trip(:monday, "09:01", "17:00"))
    give_new_bay(signed_in("admin"), "A7")

    // The counts are the same as before, and so are the times.
    set_timetable(bina, one_trip(:monday, "09:00", "16:59"))
    expect headlines(asha)[0]
      == "bina has changed their timetable, which changes your clashes or close calls. New clashes: Mon 5:00 pm (returning). New close calls: Mon 9:00 am (leaving)."
  })
}

test "an invitation is mailed once, however often it's sent" with scenarios, test_tabs {
  play(() => {
    (asha, bina) = (resident("asha", Timetable {}), resident("bina", Timetable {}))
    tab = bina.open_tab("/timetable")
    wait(1m)
    since = checkpoint()
    for _ in 0..3 { send_invitation(asha, "bina") }
    wait(1m)
    letters = since.outgoing_calls("MAIL bina@example.com")
    expect letters.size == 1
    expect last_as_reply(letters).body.starts_with("asha has invited you to share a bay.")
    expect headlines(bina).size == 2
    expect tab.texts(css("nav .count")) == ["1"]
  })
}

test "a neighbor who keeps on inviting and withdrawing causes one more mail an hour"
    with scenarios {
  play(() => {
    (asha, _) = (resident("asha", Timetable {}), resident("bina", Timetable {}))
    wait(2m)
    since = checkpoint()
    for _ in 0..15 {
      send_invitation(asha, "bina")
      wait(5m)
      asha.send(Server.invitations.withdraw(match_of(asha, "bina").neighbor.id))
      wait(5m)
    }

    // The first two go at once, and the others 70 and 130 minutes in.
    expect since.outgoing_calls("MAIL bina@example.com").size == 4
  })
}

test "a pair that's still waiting hears of a new count" with scenarios {
  play(() => {
    (asha, bina) = asha_and_bina()
    set_timetable(asha, Timetable {})
    expect headlines(bina)[0] == "asha has changed their timetable, which changes your clashes."
  })
}

test "a partner hears each step of changing places and parting" with scenarios {
  play(() => {
    (asha, bina) = asha_and_bina()
    ours = arrangement_of(asha)
    ask_to_change_places(asha)
    asha.send(Server.partnership.drop_swap(ours.pair_id))
    ask_to_change_places(bina)
    agree_to_change_places(asha)
    asha.send(Server.partnership.end(ours.pair_id))
    expect headlines(bina)[..4] == [
      "asha has ended your partnership.",
      "asha has agreed to change places.",
      "asha would rather not change places.",
      "asha asks to change places with you.",
    ]
  })
}

// ## Naming the times

fn with_trips(who: Commuter, more: [Trip]) -> Timetable {
  Timetable { ..week_of(who), trips: week_of(who).trips + more }
}

// They have a bay, with Chetan inside. Apart from these trips, they have no clash or close call.
fn chetan_and_esha(chetans: [Trip] = [], eshas: [Trip] = []) -> (TestClient, TestClient) {
  pair = partners("Chetan", "Esha", with_trips(:chetan, chetans), with_trips(:esha, eshas))
  give_new_bay(signed_in("admin"), "A7")
  pair
}

const esha_changed = "Esha has changed their timetable, which changes your"
const chetan_changed = "Chetan has changed their timetable, which changes your"

test "the first screen and the mail name a new clash, and then say that it has gone"
    with scenarios, test_tabs {
  play(() => {
    (chetan, esha) = chetan_and_esha()
    wait(5m)
    since = checkpoint()
    set_timetable(esha, with_monday(:esha, "08:00", "17:00"))
    set_timetable(esha, week_of(:esha))
    wait(5m)
    added = "{esha_changed} clashes. New clashes: Mon 6:00 pm (returning)."
    gone = "{esha_changed} clashes. Gone: Mon 6:00 pm (returning)."
    expect chetan.open_tab("/").texts(css(".news li span"))[..2] == [gone, added]
    expect mailed_news("Chetan", since) == [added, gone]
  })
}

test "a clash that comes back within an hour is mailed at once, and is on the first screen once"
    with scenarios, test_tabs {
  play(() => {
    (chetan, esha) = chetan_and_esha()
    wait(5m)
    since = checkpoint()
    for (returns, pause) in [("17:00", 5m), ("19:00", 5m), ("17:00", 1m)] {
      set_timetable(esha, with_monday(:esha, "08:00", returns))
      wait(pause)
    }

    added = "{esha_changed} clashes. New clashes: Mon 6:00 pm (returning)."
    gone = "{esha_changed} clashes. Gone: Mon 6:00 pm (returning)."
    expect mailed_news("Chetan", since) == [added, gone, added]
    expect since.outgoing_calls("MAIL Chetan@example.com").size == 3
    expect chetan.open_tab("/").texts(css(".news li span"))[..3]
      == [added, gone, "The secretary has given you bay A7."]
    wait(1h)
    expect mailed_news("Chetan", since) == [added, gone, added]
  })
}

test "a clash that becomes a close call is named as one, and hasn't gone" with scenarios {
  play(() => {
    (chetan, esha) = chetan_and_esha()
    set_timetable(esha, with_monday(:esha, "08:50", "17:00"))
    set_timetable(esha, with_monday(:esha, "08:00", "18:10"))
    opening = "{esha_changed} clashes or close calls."
    expect headlines(chetan)[..2] == [
      "{opening} New close calls: Mon 6:00 pm (returning). Gone: Mon 9:00 am (leaving).",
      "{opening} New clashes: Mon 6:00 pm (returning). New close calls: Mon 9:00 am (leaving).",
    ]
  })
}

test "a new leeway's ten close calls are named as six and 4 more" with scenarios {
  play(() => {
    (chetan, esha) = chetan_and_esha()
    set_timetable(esha, with_leeway(week_of(:esha), 120, 120))
    expect headlines(chetan)[0]
      == "{esha_changed} close calls. New close calls: Mon 9:00 am (leaving), Mon 6:00 pm (returning), Tue 9:00 am (leaving), Tue 6:00 pm (returning), Wed 9:00 am (leaving), Wed 6:00 pm (returning) and 4 more."
  })
}

test "the outer partner is told which agreed times have gone, or come back" with scenarios {
  play(() => {
    saturday = [trip(:saturday, "11:00", "12:00")]
    (chetan, esha) = chetan_and_esha(chetans: saturday)
    set_timetable(chetan, week_of(:chetan))
    times = "Sat 11:00 am (leaving), Sat 12:00 pm (returning)"
    expect headlines(esha)[0] == "{chetan_changed} clashes. Gone: {times}."
    set_timetable(chetan, with_trips(:chetan, saturday))
    expect headlines(esha)[0] == "{chetan_changed} clashes. New clashes: {times}."
  })
}

test "a return after Sunday's midnight is named before its departure" with scenarios {
  play(() => {
    (chetan, esha) =
      chetan_and_esha([trip(:sunday, "23:00", "00:30")], [trip(:sunday, "22:00", "02:00")])
    set_timetable(esha, week_of(:esha))
    expect headlines(chetan)[0]
      == "{esha_changed} clashes. New clashes: Mon 12:30 am (returning), Sun 11:00 pm (leaving)."
  })
}

test "a trip that changes no clash or close call brings no notice" with scenarios {
  play(() => {
    (chetan, esha) = chetan_and_esha()
    earlier = (headlines(chetan), headlines(esha))
    set_timetable(esha, with_trips(:esha, [trip(:saturday, "10:00", "12:00")]))
    expect (headlines(chetan), headlines(esha)) == earlier
  })
}

test "a time that waits for Show isn't named or counted, as it comes or as it goes" with scenarios {
  play(() => {
    (chetan, esha) = chetan_and_esha(chetans: [trip(:saturday, "11:00", "12:00")])
    wait(5m)
    since = checkpoint()
    set_timetable(chetan, with_trips(:chetan, [trip(:saturday, "11:00", "13:00")]))
    set_timetable(chetan, with_trips(:chetan, [trip(:saturday, "11:00", "14:00")]))
    set_timetable(chetan, with_leeway(week_of(:chetan), 120, 120))
    wait(5m)
    told = [
      "{chetan_changed} clashes. Gone: Sat 12:00 pm (returning).",
      "{chetan_changed} clashes.",
      "{chetan_changed} clashes or close calls. Gone: Sat 11:00 am (leaving).",
    ]
    expect headlines(esha)[..3] == told.reversed() and mailed_news("Esha", since) == told
  })
}

test "no time is named to either partner while they have no bay" with scenarios {
  play(() => {
    (chetan, esha) = chetan_and_esha(chetans: [trip(:saturday, "11:00", "12:00")])
    take_back_bay(signed_in("admin"), "A7")
    set_timetable(chetan, week_of(:chetan))
    set_timetable(esha, with_monday(:esha, "08:00", "17:00"))
    expect headlines(esha)[0] == "{chetan_changed} clashes."
    expect headlines(chetan)[0] == "{esha_changed} clashes."
  })
}

test "if both save at once, a new clash is named for the save that brought it" with scenarios {
  play(() => {
    // Esha's save brings one clash, and Chetan's takes away two others, whichever comes first.
    (chetan, esha) = chetan_and_esha(chetans: [trip(:saturday, "11:00", "12:00")])
    _ = tasks.all(
      () => set_timetable(chetan, week_of(:chetan)),
      () => set_timetable(esha, with_monday(:esha, "08:00", "17:00")),
    )
    expect headlines(chetan)[0] == "{esha_changed} clashes. New clashes: Mon 6:00 pm (returning)."
    expect headlines(esha)[0]
      == "{chetan_changed} clashes. Gone: Sat 11:00 am (leaving), Sat 12:00 pm (returning)."
  })
}

test "a withdrawal tells only the partner, whose earlier notice keeps its times" with scenarios {
  play(() => {
    (chetan, esha) = partners("Chetan", "Esha", week_of(:chetan), week_of(:esha))
    give_new_bay(signed_in("admin"), "A1")
    set_timetable(esha, with_monday(:esha, "08:00", "17:00"))
    wait(5m)
    (since, eshas_news) = (checkpoint(), esha.send(Server.news.mine()))
    esha.send(Server.cars.withdraw())
    wait(2h)
    expect headlines(chetan)[..2] == [
      "Your partnership has ended, since Esha's car is no longer on the register.",
      "Esha has changed their timetable, which changes your clashes. New clashes: Mon 6:00 pm (returning).",
    ]
    expect esha.send(Server.news.mine()) == eshas_news and mailed_news("Esha", since).is_empty()
  })
}

test "a long notice fits a phone's screen, and isn't cut short" with scenarios, test_tabs {
  play(() => {
    name = each("Esha", "W".repeat(100))
    (chetan, esha) = (resident("Chetan", week_of(:chetan)), joined("esha", full_name: name))
    add_car(esha, "esha")
    approve_car(signed_in("admin"), name)
    set_timetable(esha, with_monday(:esha, "10:00", "19:00"))
    send_invitation(chetan, name, :inner)
    esha.send(acceptance(esha, "Chetan"))
    give_new_bay(signed_in("admin"), "A7")
    var week = with_leeway(week_of(:anil), 120, 120)
    week.trips[0] = trip(:monday, "05:00", "17:00")
    set_timetable(esha, week)

    tab = chetan.open_tab("/")
    tab.resize(360, 800)
    for heading in ["New clashes:", "New close calls:", "Gone:"] {
      expect tab.has_text(css(".news li:first-child"), heading)
    }

    expect not tab.overflows_horizontally(css("html, .news, .news *"))
  })
}

// ## The order of mail

// The notices in the mail that someone has been sent, oldest first.
fn mailed_news(name: Str, since: Checkpoint) -> List<Text> {
  since.outgoing_calls("MAIL {name}@example.com")
    .flat_map(letter => letter.body.cut_text("\n\n").0.lines().map(line => Text(line)))
}

const taken_back = "The secretary has taken back your bay, and you're in the queue again."

test "the last mail doesn't give a bay that has been taken back" with scenarios {
  play(() => {
    (_, office, since) = (asha_and_bina(), signed_in("admin"), checkpoint())
    for name in ["A1", "A2"] {
      give_new_bay(office, name)
      wait(5m)
      take_back_bay(office, name)
      wait(5m)
    }

    wait(1h)
    expect mailed_news("asha", since).last() == taken_back
  })
}

test "mail that waited for the relay arrives in order" with scenarios {
  play(() => {
    (_, office, since) = (asha_and_bina(), signed_in("admin"), checkpoint())
    wait(5m)
    set_peer("smtp", :down)
    give_new_bay(office, "A1")
    wait(20m)
    take_back_bay(office, "A1")
    set_peer("smtp", :ok)
    wait(1h)
    expect mailed_news("asha", since).last() == taken_back
  })
}

test "a letter that an earlier release left waiting keeps its notices" {
  letter = json.decode_saved<Letter>(`{"resident_id": "asha", "text": "Approved.\nInvited."}`)
  expect letter == Letter { resident_id: "asha", texts: ["Approved.", "Invited."] }
}

type Event = invite | withdraw | remove_and_approve | short_wait | long_wait | relay_down | relay_up
type Events = List<Event> where 10 <= it.size <= 20

test "in the end, the mail tells the same story as the first screen" (events: Events)
    with scenarios {
  set_time_limit(2m)
  play(() => {
    (office, since) = (signed_in("admin"), checkpoint())
    (asha, bina) = (resident("asha", Timetable {}), resident("bina", Timetable {}))
    for event in events {
      match event {
        :invite => send_invitation(asha, "bina")
        :withdraw => asha.send(Server.invitations.withdraw(match_of(asha, "bina").neighbor.id))
        :remove_and_approve => {
          remove_car(office, "bina")
          approve_car(office, "bina")
        }
        :short_wait => wait(1m)
        :long_wait => wait(40m)
        :relay_down => set_peer("smtp", :down, optional: true)
        :relay_up => set_peer("smtp", :ok)
      }
    }

    set_peer("smtp", :ok)
    wait(90m)
    var story = List<Text>()
    for text in reverse mailed_news("bina", since)[1..] {  // Her first mail is the code to join.
      if not story.has(text) { story.push(text) }
    }

    expect story == headlines(bina)
  })
}

// With each of Esha's Mondays, Chetan has other clashes or close calls.
table Monday | leaves: Str | returns: Str {
  usual      | "08:00"     | "19:00"
  early      | "08:00"     | "17:00"
  close      | "08:00"     | "18:10"
  late       | "10:00"     | "19:00"
}

data Save { monday: Monday, is_in_a_hurry: Bool }
type Saves = List<Save> where 3 <= it.size <= 5

test "every notice of a save is in the mail within moments, in order" (saves: Saves)
    with scenarios {
  set_time_limit(2m)
  play(() => {
    (chetan, esha) = chetan_and_esha()
    wait(5m)
    since = checkpoint()
    var told = List<Text>(), monday = Monday.usual
    for i, save in saves {
      set_timetable(esha, with_monday(:esha, save.monday.leaves, save.monday.returns))
      if save.monday != monday { told.push(headlines(chetan)[0]) }
      monday = save.monday
      if save.is_in_a_hurry and i < saves.size - 1 { continue }

      wait(70s)  // A letter waits for a minute if the one before it is still on its way.
      expect mailed_news("Chetan", since) == told
    }
  })
}

test "saves that wait for the relay are all mailed, even the repeats" with scenarios {
  play(() => {
    (chetan, esha) = chetan_and_esha()
    wait(5m)
    since = checkpoint()
    set_peer("smtp", :down)
    for returns in ["17:00", "19:00", "17:00", "19:00"] {
      set_timetable(esha, with_monday(:esha, "08:00", returns))
      wait(5m)
    }

    set_peer("smtp", :ok)
    wait(1h)
    [gone, added, ..] = headlines(chetan) else panic("no news")
    expect mailed_news("Chetan", since) == [added, gone, added, gone]
  })
}

// ## Disabled accounts

const disabled = "The office has disabled your account. Your car is off the register, and has lost any partner and bay that it had."

fn set_disabled(office: TestClient, name: Str, is_disabled: Bool) {
  office.send(Server.people.set_disabled(id_of(office, name), is_disabled))
}

test "a disabled resident is mailed once that he has lost his bay, and sees it when he's enabled"
    with scenarios, test_tabs {
  play(() => {
    ((_, esha), office) = (chetan_and_esha(), signed_in("admin"))
    wait(5m)
    since = checkpoint()
    set_disabled(office, "Chetan", true)
    wait(1m)
    expect mailed_news("Chetan", since) == [disabled]
    expect headlines(esha)[0]
      == "Your partnership has ended, since Chetan's car is no longer on the register."

    set_disabled(office, "Chetan", false)
    wait(2h)
    expect signed_in("Chetan").open_tab("/").texts(css(".news li span"))[0] == disabled
    expect mailed_news("Chetan", since) == [disabled]
  })
}

test "disabling tells someone whose car is waiting, but not someone who has none" with scenarios {
  play(() => {
    add_car(joined("dev"), "dev")
    (_, office, since) = (joined("farah"), signed_in("admin"), checkpoint())
    for name in ["dev", "farah"] { set_disabled(office, name, true) }
    wait(2h)
    expect mailed_news("dev", since) == [disabled] and mailed_news("farah", since).is_empty()
    set_disabled(office, "farah", false)
    expect headlines(signed_in("farah")).is_empty()
  })
}

test "a disabled account isn't mailed the notices that were waiting" with scenarios {
  play(() => {
    (asha, _) = (resident("asha", Timetable {}), resident("bina", Timetable {}))
    send_invitation(asha, "bina")
    wait(5m)
    since = checkpoint()
    send_invitation(asha, "bina")  // This is a repeat, so its mail waits.
    set_disabled(signed_in("admin"), "bina", true)
    wait(2h)
    expect mailed_news("bina", since) == [disabled]
  })
}

type OfficeEvent = approve | remove | disable | enable | short_wait | relay_down | relay_up
type OfficeEvents = List<OfficeEvent> where 6 <= it.size <= 14

test "a disabled account is mailed just that, and only if it lost a car's place" (
  events: OfficeEvents,
) with scenarios {
  set_time_limit(2m)
  play(() => {
    add_car(joined("dev"), "dev")
    (office, start) = (signed_in("admin"), checkpoint())
    var is_disabled = false, is_owed = false
    for event in events {
      wait(1s)  // so that a mail that's on its way arrives first
      (since, entry) = (checkpoint(), entry_of(office, "dev"))
      match event {
        :approve if is_disabled => continue
        :approve => approve_car(office, "dev")
        :remove => remove_car(office, "dev")
        :disable | :enable => {
          is_disabled = event is :disable
          set_disabled(office, "dev", is_disabled)
          if is_disabled and entry.standing is not :removed { is_owed = true }
        }
        :short_wait => wait(10m)
        :relay_down => set_peer("smtp", :down, optional: true)
        :relay_up => set_peer("smtp", :ok)
      }

      if is_disabled {
        expect mailed_news("dev", since).all(text => text == disabled)
      }
    }

    since = checkpoint()
    set_peer("smtp", :ok)
    wait(3h)
    if is_disabled {
      expect mailed_news("dev", since).all(text => text == disabled)
    }

    expect mailed_news("dev", start).has(disabled) == is_owed
  })
}
