import tasks
import test_tabs { css }
import server/scenarios { TestClient }
import ./helpers { add_car, give_new_bay, invited, joined, partners, signed_in }
import ./main { play }

test "the secretary adds bays, gives one out, takes it back and deletes it"
    with scenarios, test_tabs {
  play(() => {
    _ = (partners("asha", "bina"), partners("dev", "chetan"))
    for name in ["esha", "farah"] { add_car(joined(name), name) }
    tab = invited("sec", :secretary).0.open_tab("/office")
    expect tab.texts(css(".queue .names")) == ["asha and bina", "dev and chetan"]
    for name in ["A1", "A2", "A3", "a1 "] {
      tab.type("Bay number", name)
      tab.click("Add the bay")
    }

    expect tab.is_visible("There's already a bay with that number.")
    tab.type("Bay for dev and chetan", "A2")
    tab.click("Give it to dev and chetan")
    expect tab.texts(css(".stats dd")) == ["1 of 3", "1", "2"]
    expect tab.texts(css(".queue .names")) == ["asha and bina"]
    expect tab.texts(css(".queue option")) == ["A1", "A3"]
    expect tab.texts(css(".bay-tile:nth-child(2) .place strong")) == ["dev", "chetan"]
    expect not tab.is_visible("Delete bay A2")

    tab.click("Take back bay A2")
    tab.click("Take it back")
    expect tab.texts(css(".queue .names")) == ["asha and bina", "dev and chetan"]
    tab.click("Delete bay A2")
    expect tab.texts(css(".bay-tile h3")) == ["Bay A1", "Bay A3"]
  })
}

test "two secretaries give one bay to different pairs together, and one succeeds" with scenarios {
  play(() => {
    _ = (partners("asha", "bina"), partners("chetan", "dev"))
    offices = [signed_in("admin"), invited("sec", :secretary).0]
    offices[0].send(Server.bays.add("A1", ""))
    seen = offices[0].send(Server.bays.overview())
    replies = simulate(only: [], () => tasks.map_index(2, i => {
      offices[i].post_call(Server.bays.give(seen.queue[i].id, seen.bays[0].id))
    }))

    expect replies.count(reply => reply.contains("Bay A1 has been given to a pair.")) == 1
    expect offices[0].send(Server.bays.overview()).queue.size == 1
  })
}

test "a screen that's out of date can't move a pair, or delete or take back their bay"
    with scenarios {
  play(() => {
    _ = (partners("asha", "bina"), partners("chetan", "dev"))
    office = signed_in("admin")
    office.send(Server.bays.add("A1", ""))
    give_new_bay(office, "A2")
    seen = office.send(Server.bays.overview())
    (free, taken) = (seen.bays[0], seen.bays[1])
    expect office.send(Server.bays.give(taken.pair?.id else never, free.id)) fails e
      and e.message == "That pair has just been given a bay."
    expect office.send(Server.bays.delete(taken.id)) fails e
      and e.message.contains("given to a pair")

    office.send(Server.bays.take_back(Seen.of(taken)))
    office.send(Server.bays.give(seen.queue[0].id, taken.id))
    expect office.send(Server.bays.take_back(Seen.of(taken))) fails e
      and e.code == "changed_elsewhere"
  })
}

test "partners can't give themselves a bay" with scenarios {
  play(() => {
    ((asha, _), office) = (partners("asha", "bina"), signed_in("admin"))
    office.send(Server.bays.add("A1", ""))
    seen = office.send(Server.bays.overview())
    expect asha.send(Server.bays.give(seen.queue[0].id, seen.bays[0].id)) fails e
      and e.kind is :forbidden
  })
}
