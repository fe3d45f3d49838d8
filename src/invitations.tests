import calls { ExportCall }
import tasks
import test_tabs { css }
import server/scenarios { TestClient, becomes_true, kill, start, stored_rows, wait }
import ../share/timetable { Timetable, weekdays, with_leeway }
import ./helpers {
  acceptance, commuter, joined, match_of, remove_car, resident, send_invitation, set_timetable,
  signed_in, week_of, with_monday,
}
import ./main { play }
import ./matches { Suggestions }
import ./news

fn office_worker(name: Str) -> TestClient { resident(name, weekdays("09:00", "17:00")) }

fn has_partner(person: TestClient) -> Bool {
  person.send(Server.matches.suggestions()).obstacle == "You already have a partner."
}

fn has_no_offers(person: TestClient) -> Bool {
  person.send(Server.invitations.mine()) == Offers { received: [], sent: [] }
}

test "accepting makes partners, who are no longer suggested or invited" with scenarios {
  play(() => {
    (asha, bina, chetan) = (office_worker("asha"), office_worker("bina"), office_worker("chetan"))
    bina_as_she_was = Seen.of(match_of(chetan, "bina"))
    send_invitation(asha, "bina")
    send_invitation(asha, "chetan")
    send_invitation(chetan, "bina")
    bina.send(acceptance(bina, "asha"))

    expect has_partner(asha) and has_partner(bina) and has_no_offers(chetan)
    expect chetan.send(Server.matches.suggestions()) == Suggestions {}
    expect chetan.send(Server.invitations.invite(bina_as_she_was, :inner)) fails e
      and e.message == "They're no longer looking for a partner."
    expect stored_rows().count(row => row.table == "invitations") == 0
  })
}

test "three neighbors accept one resident's invitations together, and one succeeds" with scenarios {
  play(() => {
    (asha, names) = (office_worker("asha"), ["bina", "chetan", "dev"])
    invitees = names.map(name => office_worker(name))
    for name in names { send_invitation(asha, name) }
    accepts = invitees.map(invitee => acceptance(invitee, "asha"))
    replies = simulate(only: [], () => tasks.map_index(3, i => invitees[i].post_call(accepts[i])))

    expect replies.count(reply => reply.contains("its sender has found a partner")) == 2
    expect invitees.count(has_partner) == 1 and has_partner(asha)
  })
}

test "a resident accepts two invitations together, and gets one partner" with scenarios {
  play(() => {
    (asha, senders) = (office_worker("asha"), [office_worker("bina"), office_worker("chetan")])
    for sender in senders { send_invitation(sender, "asha") }
    accepts = [acceptance(asha, "bina"), acceptance(asha, "chetan")]
    replies = simulate(only: [], () => tasks.map_index(2, i => asha.post_call(accepts[i])))

    expect replies.count(reply => reply.contains("You already have a partner.")) == 1
    expect senders.count(has_partner) == 1
  })
}

test "an acceptance is saved once, even if the server crashes or its disk fails" with scenarios {
  play(() => {
    (asha, bina) = (office_worker("asha"), office_worker("bina"))
    send_invitation(asha, "bina")
    (same_call, accepting) = (bina.with_header("idempotency-key", "k"), acceptance(bina, "asha"))
    _ = simulate(() => same_call.post_call(accepting))
    same_call.send(accepting)
    expect has_partner(asha) and stored_rows().count(row => row.table == "pairs") == 1
  })
}

test "only the invitee can accept, and not after a withdrawal or a refusal" with scenarios {
  play(() => {
    (asha, bina, chetan) = (office_worker("asha"), office_worker("bina"), office_worker("chetan"))
    (asha_id, bina_id) = (match_of(bina, "asha").neighbor.id, match_of(asha, "bina").neighbor.id)
    send_invitation(asha, "bina")
    accepting = acceptance(bina, "asha")
    expect has_no_offers(chetan)
    own_offer = Seen.of(asha.send(Server.invitations.mine()).sent[0])
    expect asha.send(Server.invitations.accept(own_offer)) fails _
    expect chetan.send(accepting) fails _
    expect joined("mallory").send(accepting) fails _

    if each(true, false) {
      asha.send(Server.invitations.withdraw(bina_id))
    } else {
      bina.send(Server.invitations.decline(asha_id))
    }

    expect bina.send(accepting) fails e and e.message.contains("was withdrawn")
    expect has_no_offers(asha) and not has_partner(asha)
  })
}

test "neither neighbor is held to more moves than they saw" with scenarios {
  play(() => {
    (asha, bina) = (office_worker("asha"), office_worker("bina"))
    send_invitation(asha, "bina")
    (as_first_seen, match_as_first_seen) = (acceptance(bina, "asha"), match_of(asha, "bina"))
    set_timetable(bina, Timetable {})
    expect bina.send(as_first_seen) fails e and e.code == "changed_elsewhere"
    expect asha.send(Server.invitations.invite(Seen.of(match_as_first_seen), :inner)) fails e
      and e.code == "changed_elsewhere"
    expect bina.send(acceptance(bina, "asha")) fails e and e.message.contains("more moves")

    // Bina's own invitation takes the place of Asha's.
    send_invitation(bina, "asha", :inner)
    expect asha.send(Server.invitations.mine()).sent.is_empty()
    asha.send(acceptance(asha, "bina"))
  })
}

test "an invitation still stands if its count goes down" with scenarios {
  play(() => {
    (asha, bina) = (office_worker("asha"), resident("bina", Timetable {}))
    send_invitation(asha, "bina")
    set_timetable(bina, weekdays("08:00", "18:00"))
    bina.send(acceptance(bina, "asha"))
    expect has_partner(asha)
  })
}

test "nobody invites or accepts on close calls that have changed" with scenarios {
  play(() => {
    (chetan, bina) = (commuter(:chetan), commuter(:bina))
    send_invitation(chetan, "bina")
    (accepting, match_as_first_seen) = (acceptance(bina, "chetan"), match_of(chetan, "bina"))
    set_timetable(bina, with_leeway(week_of(:bina), 0, 20))  // This leaves no close calls.
    expect bina.send(accepting) fails e and e.code == "changed_elsewhere"
    expect chetan.send(Server.invitations.invite(Seen.of(match_as_first_seen), :inner)) fails e
      and e.code == "changed_elsewhere"
  })
}

test "a close call that turns into a move makes an invitation lapse" with scenarios {
  play(() => {
    (chetan, bina) = (commuter(:chetan), commuter(:bina))
    send_invitation(chetan, "bina")
    set_timetable(bina, with_leeway(weekdays("09:01", "19:00")))
    expect match_of(bina, "chetan").fit.as_outer == Tally { moves: 5, close_calls: 0 }
    expect bina.send(acceptance(bina, "chetan")) fails e and e.message.contains("more moves")
  })
}

test "the sender is told of a refusal once, even if it's sent again" with scenarios {
  play(() => {
    (chetan, esha) = (resident("Chetan", week_of(:chetan)), resident("Esha", week_of(:esha)))
    send_invitation(chetan, "Esha")
    declining = Server.invitations.decline(match_of(esha, "Chetan").neighbor.id)
    esha.send(declining)
    told = chetan.send(Server.news.mine())
    expect told[0].text == "Esha has declined your invitation."

    wait(5m)
    esha.send(declining)
    expect chetan.send(Server.news.mine()) == told
  })
}

test "after a restart, each invitation is still held to the counts that its sender saw"
    with scenarios {
  play(() => {
    (chetan, dev) = (resident("Chetan", week_of(:chetan)), resident("Dev", week_of(:dev)))
    esha = resident("Esha", week_of(:esha))
    for name in ["Esha", "Dev"] { send_invitation(chetan, name, :inner) }
    told = chetan.send(Server.news.mine())
    set_timetable(esha, with_monday(:esha, "08:00", "17:00"))
    kill()
    start([])

    [eshas] = esha.send(Server.invitations.mine()).received else panic("not invited")
    expect eshas.has_lapsed and eshas.tally == Tally { moves: 1, close_calls: 0 }
    expect chetan.send(Server.news.mine()) == told

    [devs] = dev.send(Server.invitations.mine()).received else panic("not invited")
    expect not devs.has_lapsed and devs.tally == Tally { moves: 0, close_calls: 10 }
    dev.send(acceptance(dev, "Chetan"))
    expect has_partner(dev) and has_partner(chetan)
  })
}

test "a car that's taken off the register loses its invitations and its partner" with scenarios {
  play(() => {
    (asha, bina, chetan) = (office_worker("asha"), office_worker("bina"), office_worker("chetan"))
    office = signed_in("admin")
    send_invitation(chetan, "bina")
    remove_car(office, "chetan")
    expect stored_rows().count(row => row.table == "invitations") == 0

    send_invitation(asha, "bina")
    bina.send(acceptance(bina, "asha"))
    remove_car(office, "asha")
    expect bina.send(Server.matches.suggestions()) == Suggestions {}
  })
}

// ## Through the page

test "a resident invites a neighbor, who sees it from their own side and accepts"
    with scenarios, test_tabs {
  play(() => {
    (asha, bina) = (resident("asha", weekdays("08:00", "19:00")), office_worker("bina"))
    (ashas, binas) = (asha.open_tab("/partners"), bina.open_tab("/partners"))
    ashas.click("Invite bina")
    expect ashas.texts(css(".choice strong")) == ["10 moves a week", "No moves"]
    ashas.click("Send the invitation")
    expect ashas.texts(css(".sent small")) == ["With you outside: no moves and no close calls"]
    expect not ashas.is_visible("Invite bina")

    expect becomes_true(15s, () => binas.is_visible("Accept asha's invitation"))
    expect binas.has_text(css(".received"), "with you inside.")
    expect binas.texts(css(".match .status")) == ["Invited you"]
    binas.click("Accept asha's invitation")
    binas.set_network(each(:ok, :lost_reply(1)))
    binas.click("Become partners")
    expect becomes_true(45s, () => ashas.is_visible("You already have a partner."))
    expect becomes_true(45s, () => binas.address() == "/")
  })
}

test "a resident declines one invitation, and withdraws another" with scenarios, test_tabs {
  play(() => {
    (asha, bina, chetan) = (office_worker("asha"), office_worker("bina"), office_worker("chetan"))
    send_invitation(bina, "asha")
    tab = asha.open_tab("/partners")
    tab.click("Invite chetan from the list")
    tab.click(css("input[value=outer]"))
    tab.click("Send the invitation")
    expect chetan.send(Server.invitations.mine()).received[0].my_position is :inner

    tab.click("Decline bina's invitation")
    tab.click("Withdraw the invitation to chetan")
    expect has_no_offers(bina) and has_no_offers(chetan)
  })
}

test "whoever accepts second is told what happened" with scenarios, test_tabs {
  play(() => {
    (asha, bina, chetan) = (office_worker("asha"), office_worker("bina"), office_worker("chetan"))
    for name in ["bina", "chetan"] { send_invitation(asha, name) }
    tab = chetan.open_tab("/partners")
    tab.click("Accept asha's invitation")
    tab.set_network(:late_request(2s))
    tab.click("Become partners")
    bina.send(acceptance(bina, "asha"))
    expect becomes_true(10s, () => tab.has_text(css("body"), "its sender has found a partner"))
    expect not has_partner(chetan)
  })
}

test "a lapsed invitation can't be accepted, but either neighbor can send a new one"
    with scenarios, test_tabs {
  play(() => {
    (asha, bina) = (office_worker("asha"), office_worker("bina"))
    send_invitation(asha, "bina")
    set_timetable(bina, weekdays("10:00", "17:00"))
    (ashas, binas) = (asha.open_tab("/partners"), bina.open_tab("/partners"))
    expect binas.texts(css(".received .moves")) == ["5 moves a week"]
    expect not binas.is_visible("Accept asha's invitation") and binas.is_visible("Invite asha")
    expect ashas.is_visible("Count went up: invite again") and ashas.is_visible("Invite bina")
  })
}

test "an invitation lapses while it has more close calls, and moves may become close calls"
    with scenarios, test_tabs {
  play(() => {
    (chetan, bina, anil) = (commuter(:chetan), commuter(:bina), commuter(:anil))
    for name in ["bina", "anil"] { send_invitation(chetan, name) }
    counts = css(".received :is(.moves, .close-calls)")

    set_timetable(bina, with_leeway(week_of(:bina), 10, 41))
    binas = bina.open_tab("/partners")
    expect binas.texts(counts) == ["No moves", "10 close calls a week"]
    expect binas.count(css(".received .calm")) == 0
    expect not binas.is_visible("Accept chetan's invitation")
    expect bina.send(acceptance(bina, "chetan")) fails e and e.message.contains("or close calls")
    expect chetan.open_tab("/partners").texts(css(".sent small")).sorted() == [
      "With you inside: 5 moves a week and no close calls",
      "With you inside: no moves, but 10 close calls a week",
    ]

    set_timetable(bina, with_leeway(week_of(:bina), 10, 40))
    expect becomes_true(15s, () => binas.is_visible("Accept chetan's invitation"))
    expect binas.texts(counts) == ["No moves", "5 close calls a week"]

    at_five_moves = acceptance(anil, "chetan")
    set_timetable(anil, with_leeway(weekdays("08:00", "18:00")))
    expect anil.send(at_five_moves) fails e and e.code == "changed_elsewhere"
    anils = anil.open_tab("/partners")
    expect anils.texts(counts) == ["No moves", "5 close calls a week"]
    anils.click("Accept chetan's invitation")
    anils.click("Become partners")
    expect has_partner(anil) and has_partner(chetan)
  })
}

test "no count of close calls is cut off on a phone" with scenarios, test_tabs {
  play(() => {
    (chetan, dev, _) = (commuter(:chetan), commuter(:dev), commuter(:bina))
    send_invitation(chetan, "bina")
    send_invitation(dev, "chetan")
    tab = chetan.open_tab("/partners")
    tab.resize(360, 800)
    expect not tab.overflows_horizontally(css(".sent small"))
    boxes = tab.bounding_boxes(css(".close-calls"))
    expect boxes.size == 7 and boxes.all(box => box.width > 0.0 and box.x + box.width <= 360.0)
  })
}
