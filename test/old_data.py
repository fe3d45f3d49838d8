#!/usr/bin/env python3
# Starts the built server on the data that each earlier release saved, which is in data/.
import os, zipfile
from built_server import Client, server

plate_is_taken = (400, "Another approved car has that number plate.")


def signed_in(name):
    client = Client()
    client.send("account/sign_in", email=f"{name}@example.com", password="a-long-password")
    return client


def bay_of(client):
    bay = client.send("partnership/mine")["parking"]["given"]
    assert bay["close_calls"] == [] and bay["withheld"]["close_calls"] == 0
    return bay["name"], [clash["at"] for clash in bay["clashes"]], bay["withheld"]["moves"]


def entry_of(office, name):
    return next(entry for entry in office.send("register/list") if entry["name"] == name)


def edit_car(client, **changes):
    saved = client.send("cars/mine")["details"]
    client.send("cars/update", change={"was": saved, "now": saved | changes})


def set_timetable(client, timetable):
    saved = client.send("timetables/mine")["timetable"]
    client.send("timetables/save", change={"was": saved, "now": timetable})


# The counts of their one invitation, and whether it has lapsed.
def offer_to(client):
    [offer] = client.send("invitations/mine")["received"]
    return offer["tally"], offer["has_lapsed"]


def unpacked(release):
    data = os.path.abspath(release)
    os.mkdir(data, 0o700)
    zipfile.ZipFile(f"{os.path.dirname(__file__)}/data/{release}.zip").extractall(data)
    return data


def tally(moves, close_calls=0):
    return {"moves": moves, "close_calls": close_calls}


# This has the layout in saved/0002-*, and three pairs, in which the inner car is out on Monday from
# 9:00 to 18:00 and the outer one stays at home:
#
#   inner  plate           outer   bay   its times were shown by
#   asha   DL 3C AB 0123   chetan  A1    entering the partnership
#   bina   DL 03 C AB 123  dev     A2    entering the partnership
#   esha   DL 1C AA 3      faiz    none  saving her week afterward
def check_agreed_times_and_padded_plates():
    monday = [9 * 60, 18 * 60]
    office, chetan, dev, faiz = map(signed_in, ["admin", "chetan", "dev", "faiz"])
    assert bay_of(chetan) == ("A1", monday, 0) and bay_of(dev) == ("A2", monday, 0)
    assert not any("changed_from" in entry for entry in office.send("register/list"))

    # Getting a bay doesn't show the times that Esha only saved.
    overview = office.send("bays/overview")
    office.send("bays/give", pair_id=overview["queue"][0]["id"], bay_id=overview["bays"][2]["id"])
    assert bay_of(faiz) == ("A3", [], 2)

    # Asha's and Bina's plates now count as one. Both go on as before, until the office removes one.
    bina = signed_in("bina")
    edit_car(bina, flat="C-7", plate="DL3CAB123")
    assert entry_of(office, "bina")["changed_from"] == {"plate": "DL 03 C AB 123", "flat": "B-2"}
    office.send("register/confirm", seen=entry_of(office, "bina"))
    assert bay_of(bina) == ("A2", monday, 0)
    assert office.call("register/approve", seen=entry_of(office, "bina")) == plate_is_taken
    office.send("register/remove", seen=entry_of(office, "bina"))
    assert office.call("register/approve", seen=entry_of(office, "bina")) == plate_is_taken
    assert dev.send("partnership/mine") is None and bay_of(chetan) == ("A1", monday, 0)


# This has the layout in saved/0003-*, from before there was any leeway. Gita (Monday 9:00 to
# 18:00) is inside Hari (8:50 to 17:00) in bay A1. Chetan has invited Dev, with himself inside. They
# and three others have the weeks of `Commuter` in src/helpers.tests.
def check_weeks_without_leeway():
    everyone = [signed_in(name) for name in ["chetan", "dev", "gita", "hari", "anil", "bina", "esha"]]
    chetan, dev, gita, hari = everyone[:4]
    for person in everyone:
        assert person.send("timetables/mine")["timetable"]["leeway"] == {"leaving": 0, "returning": 0}

    for partner in [gita, hari]:
        assert bay_of(partner) == ("A1", [18 * 60], 0)
        fit = partner.send("partnership/mine")["arrangement"]["fit"]
        assert fit == {"as_inner": tally(1), "as_outer": tally(1)}

    matches = chetan.send("matches/suggestions")["matches"]
    assert [(it["neighbor"]["name"], it["fit"]["as_inner"], it["fit"]["as_outer"]) for it in matches] == [
        ("bina", tally(0), tally(10)),
        ("dev", tally(0), tally(0)),
        ("esha", tally(0), tally(10)),
        ("anil", tally(5), tally(5)),
    ]

    # Chetan saw no close calls, so Dev can't accept with any.
    assert offer_to(dev) == (tally(0), False)
    week = dev.send("timetables/mine")["timetable"]
    set_timetable(dev, week | {"leeway": {"leaving": 10, "returning": 20}})
    assert offer_to(dev) == (tally(0, 10), True)
    status, message = dev.call("invitations/accept", seen=dev.send("invitations/mine")["received"][0])
    assert status == 400 and "more moves or close calls than they agreed to" in message


# This has the layout in saved/0004-*, from before a plate's district was read by itself. It
# approved Asha's HR 26 0123, Bina's HR 26 123 and Chetan's HR 01 1234. Dev's HR 11 234 and Esha's
# hr26123 are waiting.
def check_plates_without_districts():
    office = signed_in("admin")
    edit_car(signed_in("bina"), color="red")
    office.send("register/approve", seen=entry_of(office, "dev"))
    assert office.call("register/approve", seen=entry_of(office, "esha")) == plate_is_taken
    for name in ["asha", "bina", "chetan", "dev"]:
        entry = entry_of(office, name)
        assert entry["standing"] == "approved" and "changed_from" not in entry


# This has the layout in saved/0005-*, in which an invitation's counts were two fields. Chetan has
# invited Bina, and Anil has invited Chetan, each with Chetan inside and the weeks of `Commuter`. Gita
# (Monday 9:00 to 18:00) is inside Hari in bay A1. She has agreed to show her return, but not her
# departure, which became a clash later.
def check_offered_counts_and_agreed_times():
    chetan, bina, gita, hari = map(signed_in, ["chetan", "bina", "gita", "hari"])
    assert bay_of(gita) == ("A1", [9 * 60, 18 * 60], 1) and bay_of(hari) == ("A1", [18 * 60], 1)
    assert offer_to(chetan) == (tally(5), False) and offer_to(bina) == (tally(0, 5), False)

    # Bina's five close calls were offered, but not as moves, and nor were any more.
    week = bina.send("timetables/mine")["timetable"]
    set_timetable(bina, week | {"trips": [trip | {"leaves": "09:01"} for trip in week["trips"]]})
    assert offer_to(bina) == (tally(5), True)
    set_timetable(bina, week | {"leeway": {"leaving": 10, "returning": 41}})
    assert offer_to(bina) == (tally(0, 10), True)
    set_timetable(bina, week)
    bina.send("invitations/accept", seen=bina.send("invitations/mine")["received"][0])


for release, check in [
    ("release_2", check_agreed_times_and_padded_plates),
    ("release_3", check_weeks_without_leeway),
    ("release_4", check_plates_without_districts),
    ("release_5", check_offered_counts_and_agreed_times),
]:
    with server(DATA=unpacked(release), DATA_THERE="1"):
        check()
