#!/usr/bin/env python3
"""Opens a home that the last release without marks saved, and makes its fridge cold.

before_marks.tgz is that release's data folder, with two made-up accounts. Maya can reach Counter (4) and
Fridge (6), but not Cupboard. Breakfast needs Milk, Oats and Toaster, and Sam has signed off once.
"""
import pathlib
import tarfile

from served import call, post, running, sign_in

with tarfile.open(pathlib.Path(__file__).with_suffix(".tgz")) as saved:
    saved.extractall("data")


def by_name(route):
    return {it["details"]["name"]: it for it in call(route, home_id=home)}


def marks():
    return {name: it["details"]["mark"] for name, it in by_name("things/list").items()}


def moves(list):
    return [(move["thing"], move["to"]) for step in list["steps"] for move in step["clear"] + [step["bring"]]]


def edit(listed, **fields):
    return {"home_id": home, "id": listed["id"], "change": {"was": listed["details"], "now": {**listed["details"], **fields}}}


with running():
    sign_in("maya")
    home = call("homes/mine")["homes"][0]["id"]
    places, things = by_name("places/list"), by_name("things/list")
    assert [it["details"]["kind"] for it in places.values()] == ["ordinary"] * 3
    assert marks() == dict.fromkeys(["Milk", "Juice", "Kettle", "Oats", "Toaster"], "unmarked")

    # This is the list that the old release gave.
    standing = {"readiness": "not_ready", "missing": ["Oats", "Toaster"], "warnings": []}
    today = call("today/summary", home_id=home)
    assert today["standing"] == standing
    assert moves(today["list"]) == [
        ("Kettle", "Cupboard (Kitchen)"),
        ("Toaster", "Counter (Kitchen)"),
        ("Oats", "Fridge (Kitchen)"),
    ]

    departure = call("visits/last_departure", home_id=home)
    assert (departure["who"], departure["handover"]) == ("Sam", {"standing": standing, "note": "Back at six"})
    assert len(call("history/list", home_id=home)) == 2

    make_cold = {**edit(places["Fridge"], kind="cold"), "keep_cold": [it["id"] for it in places["Fridge"]["things"]]}
    sign_in("sam")
    assert post("places/update", **make_cold)[0] == 403
    assert post("things/update", **edit(things["Kettle"], mark="dangerous"))[0] == 403

    sign_in("maya")
    call("places/update", **make_cold)
    assert {name: mark for name, mark in marks().items() if mark != "unmarked"} == {"Milk": "cold", "Juice": "cold"}
    today = call("today/summary", home_id=home)
    assert [it["name"] for it in today["list"]["no_room"]] == ["Oats"]
    assert today["standing"]["warnings"] == []
