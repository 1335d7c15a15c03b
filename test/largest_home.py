#!/usr/bin/env python3
"""Fills a home to every limit on the built server, and works through its whole list.

It then does the same with many lost things, and with marks, in the ways that were slowest to plan. It marks
every thing in one save, and puts each away. It has warnings that every place is held against.
Last, it has steps and warnings that all want the same room.
"""
import time

from served import call, expect_refusal, running, wait_for_log


def join():
    account = {"name": "Maya", "email": "maya@example.com", "password": "a-long-password"}
    call("account/join", **account, code=None)
    code = wait_for_log(r"mail: +(\w{4}-\w{4}-\w{4})").group(1)
    call("account/join", **account, code=code)


def name(kind, number):
    return f"{kind} {number} ".ljust(60, "é")


def furnish(home):
    """Each of 100 needed things starts up high, and each low place starts full of spares."""
    places = []
    for n in range(50):
        place = {"name": name("Place", n), "room": f"Room {n % 7}", "capacity": 8, "is_reachable": n < 25}
        places.append(call("places/add", home_id=home, details=place))
    expect_refusal("A home can have up to 50 places.", "places/add", home_id=home, details=place)

    for n in range(200):
        thing = {"name": name("Thing", n), "bulk": "medium", "is_essential": False, "note": "é" * 300}
        call("things/add", home_id=home, details=thing, place_id=places[n // 4])
    expect_refusal("A home can have up to 200 things.", "things/add", home_id=home, details=thing, place_id=None)

    for n in range(30):
        things = [name("Thing", 100 + (n * 10 + i) % 100) for i in range(40)]
        routine = {"name": name("Routine", n), "things": things, "spot": None}
        routine_id = call("routines/add", home_id=home, details=routine)
        call("routines/set_coming", id=routine_id, home_id=home, is_coming=True)
    expect_refusal("A home can have up to 30 routines.", "routines/add", home_id=home, details=routine)


def work_through_list(home):
    started = time.monotonic()
    steps = call("today/summary", home_id=home)["list"]["steps"]
    print(f"The list took {time.monotonic() - started:.3f} s.")
    assert len(steps) == 100, len(steps)
    for listed in steps:
        call("checklist/mark_done", home_id=home, seen=listed["step"])
    assert call("today/summary", home_id=home)["standing"]["readiness"] == "ready"


def furnish_with_lost_things(home):
    """Each low place has room for one of 50 large lost things, and for 3 of 100 small needed ones."""
    places = []
    for n in range(50):
        place = {"name": name("Place", n), "room": f"Room {n % 7}", "capacity": 7 if n < 25 else 200}
        places.append(call("places/add", home_id=home, details={**place, "is_reachable": n < 25}))

    for n in range(200):
        is_lost = n < 50
        thing = {"name": name("Thing", n), "bulk": "large" if is_lost else "small", "is_essential": is_lost, "note": ""}
        place = None if is_lost else places[n % 25 + (25 if n >= 100 else 0)]
        call("things/add", home_id=home, details=thing, place_id=place)

    for n in range(4):
        routine = {"name": name("Routine", n), "things": [name("Thing", 100 + n * 25 + i) for i in range(25)], "spot": None}
        routine_id = call("routines/add", home_id=home, details=routine)
        call("routines/set_coming", id=routine_id, home_id=home, is_coming=True)


def work_around_lost_things(home):
    started = time.monotonic()
    first = call("today/summary", home_id=home)["list"]
    print(f"The list with lost things took {time.monotonic() - started:.3f} s.")
    sizes = [len(first[part]) for part in ["lost_essentials", "held", "steps", "no_room"]]
    assert sizes == [50, 25, 75, 25], sizes
    for listed in first["steps"]:
        call("checklist/mark_done", home_id=home, seen=listed["step"])
    last = call("today/summary", home_id=home)["list"]
    assert last["steps"] == [] and last["held"] == first["held"]


KINDS = {"unmarked": "ordinary", "cold": "cold", "dangerous": "childproof"}
SPACES = {"small": 1, "medium": 2, "large": 4}


def furnish_with_marks(home):
    """Storage is full, lost things hold most of the room, and things of every kind wait for the rest."""
    marks = list(KINDS)
    things = [("large", "cold" if n < 3 else "dangerous" if n < 15 else "unmarked", True, None) for n in range(26)]
    things += [("small", marks[n % 3], False, n) for n in range(25)]
    for n in range(149):
        bulk = "small" if n % 2 else "medium" if n % 4 else "large"
        things.append((bulk, marks[n % 3 if n > 60 else n % 2 * 2], n % 11 == 0, 25 + n % 25))

    places = []
    for n in range(50):
        if n < 25:
            capacity, kind = 7, "childproof" if n % 8 else "cold" if n else "ordinary"
        else:
            capacity, kind = sum(SPACES[it[0]] for it in things if it[3] == n), KINDS[marks[(n - 25) % 3]]
        place = {"name": name("Place", n), "room": f"Room {n % 7}", "capacity": capacity, "kind": kind}
        places.append(call("places/add", home_id=home, details={**place, "is_reachable": n < 25}))

    for n, (bulk, mark, is_essential, at) in enumerate(things):
        thing = {"name": name("Thing", n), "bulk": bulk, "is_essential": is_essential, "mark": mark}
        call("things/add", home_id=home, details=thing, place_id=None if at is None else places[at])

    for n in range(51, 200, 40):
        routine = {"name": name("Routine", n), "things": [name("Thing", i) for i in range(n, min(n + 40, 200))], "spot": None}
        call("routines/set_coming", id=call("routines/add", home_id=home, details=routine), home_id=home, is_coming=True)


def work_around_marks(home):
    started = time.monotonic()
    first = call("today/summary", home_id=home)["list"]
    print(f"The list with marks took {time.monotonic() - started:.3f} s.")
    sizes = [len(first[part]) for part in ["lost_essentials", "held", "steps", "no_room"]]
    assert sizes == [26, 21, 54, 95], sizes
    for listed in first["steps"]:
        call("checklist/mark_done", home_id=home, seen=listed["step"])


def mark_everything(home):
    ordinary = {"name": name("Place", 0), "room": name("Room", 0), "capacity": 200, "is_reachable": True}
    cold = {**ordinary, "kind": "cold"}
    place = call("places/add", home_id=home, details=ordinary)
    things = [call("things/add", home_id=home, details={"name": name("Thing", n)}, place_id=place) for n in range(200)]
    call("places/update", home_id=home, id=place, change={"was": ordinary, "now": cold}, keep_cold=things)
    call("places/update", home_id=home, id=place, change={"was": cold, "now": ordinary})
    assert len(call("today/summary", home_id=home)["standing"]["warnings"]) == 200


def put_everything_away(home):
    """The 49 fridges have room for all but 4 of the things."""
    for n in range(1, 50):
        fridge = {"name": name("Place", n), "room": name("Room", n % 7), "capacity": 4, "is_reachable": n < 25}
        call("places/add", home_id=home, details={**fridge, "kind": "cold"})

    started = time.monotonic()
    lines = call("today/summary", home_id=home)["list"]["put_away"]
    print(f"The list with 200 warnings took {time.monotonic() - started:.3f} s.")
    assert len(lines) == 196, len(lines)
    shown = [{**line["move"], "to": other["move"]["to"]} for line, other in zip(lines, reversed(lines))]
    assert [line["move"] for line in call("checklist/put_away_keeping", home_id=home, shown=shown)] == shown
    for line in reversed(lines):
        call("checklist/put_away", home_id=home, seen=line["move"])
    assert len(call("today/summary", home_id=home)["standing"]["warnings"]) == 4


def warn_around_lost_things(home):
    """Lost things hold all 49 childproof places, and only an always-needed thing's warning may take one."""
    for n in range(50):
        place = {"name": name("Place", n), "room": f"Room {n % 7}", "capacity": 4 if n < 49 else 200, "is_reachable": True}
        drawer = call("places/add", home_id=home, details={**place, "kind": "childproof" if n < 49 else "ordinary"})

    for n in range(200):
        is_lost = n < 49
        thing = {"name": name("Thing", n), "bulk": "large" if is_lost else "small", "is_essential": n < 49 or n >= 198}
        thing["mark"] = "cold" if n == 199 else "dangerous"
        call("things/add", home_id=home, details=thing, place_id=None if is_lost else drawer)

    started = time.monotonic()
    found = call("today/summary", home_id=home)["list"]
    print(f"The list with warnings and lost things took {time.monotonic() - started:.3f} s.")
    sizes = [len(found[part]) for part in ["held", "put_away"]]
    assert sizes == [49, 1], sizes


def furnish_with_rivals(home):
    """Each of 24 lockboxes holds a spare, and milk that one of her large things is waiting to replace.
    Her 24 pills need the other 24, and 104 ordinary things would like any of them."""
    def add_place(n, capacity, kind, is_reachable):
        place = {"name": name("Place", n), "room": f"Room {n % 7}", "capacity": capacity, "kind": kind}
        return call("places/add", home_id=home, details={**place, "is_reachable": is_reachable})

    def add_thing(n, bulk, mark, is_essential, place):
        thing = {"name": name("Thing", n), "bulk": bulk, "mark": mark, "is_essential": is_essential}
        call("things/add", home_id=home, details=thing, place_id=place)

    boxes = [add_place(n, 4 if n < 24 else 2, "childproof", True) for n in range(48)]
    fridge, loft = add_place(48, 72, "cold", True), add_place(49, 200, "childproof", False)
    for n in range(24):
        add_thing(n, "small", "unmarked", False, boxes[n] if n % 2 else loft)
        add_thing(24 + n, "large", "unmarked", True, loft)
        add_thing(48 + n, "small", "dangerous", True, fridge)
        add_thing(72 + n, "medium", "cold", False, boxes[n])
    for n in range(96, 200):
        add_thing(n, "small", "unmarked", False, loft if n < 176 else None)
    for n in range(72, 200, 32):
        routine = {"name": name("Routine", n), "things": [name("Thing", i) for i in range(n, n + 32)], "spot": None}
        call("routines/set_coming", id=call("routines/add", home_id=home, details=routine), home_id=home, is_coming=True)


def work_around_warnings(home):
    started = time.monotonic()
    first = call("today/summary", home_id=home)["list"]
    print(f"The list with steps and warnings took {time.monotonic() - started:.3f} s.")
    sizes = [len(first[part]) for part in ["steps", "put_away", "kept_for"]]
    assert sizes == [24, 48, 48], sizes
    for listed in first["steps"]:
        call("checklist/mark_done", home_id=home, seen=listed["step"])
    for line in first["put_away"]:
        call("checklist/put_away", home_id=home, seen=line["move"])
    brought = {it["bring"]["thing"] for it in call("today/summary", home_id=home)["list"]["steps"]}
    assert brought == {name("Thing", 24 + n) for n in range(24)}, len(brought)


with running():
    join()
    home = call("homes/set_up")
    furnish(home)
    work_through_list(home)
    call("homes/close", home_id=home)
    home = call("homes/set_up")
    furnish_with_lost_things(home)
    work_around_lost_things(home)
    call("homes/close", home_id=home)
    home = call("homes/set_up")
    furnish_with_marks(home)
    work_around_marks(home)
    call("homes/close", home_id=home)
    home = call("homes/set_up")
    mark_everything(home)
    put_everything_away(home)
    call("homes/close", home_id=home)
    home = call("homes/set_up")
    warn_around_lost_things(home)
    call("homes/close", home_id=home)
    home = call("homes/set_up")
    furnish_with_rivals(home)
    work_around_warnings(home)
