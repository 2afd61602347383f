#!/usr/bin/env python3
"""Fills the largest grid that's allowed through the built server, and reads it back after a restart.
Then it objects to an outcome in every cell, and to every outcome in one.
Last, it reviews a combination whose discussion is larger than the memory that one request may use."""
from driver import SIZE, Person, fill_grid, invite, running_server, timed

COMMENTS = 70_000  # of 4 KB each


def object_everywhere(admin, engineer, id):
    outline = engineer.call("sequences/sheet", id=id)["outline"]
    states, events = ([term["id"] for term in outline[kind]] for kind in ("states", "events"))
    first = {"state": states[0], "event": events[0]}
    outcomes = [({"state": state, "event": event}, "cannot_happen") for state in states for event in events]
    outcomes += [(first, {"goes_to": state}) for state in states[1:]] + [(first, "stays")]
    for place, outcome in outcomes:
        admin.call("proposals/propose", id=id, place=place, answer={"outcome": outcome, "note": "n" * 500})
        version = engineer.call("cells/open", id=id, place=place)["proposals"][0]["version"]
        engineer.call("decisions/object", id=id, opened=version, reason="🔧" * 1000)
        if place == first:
            engineer.call("decisions/dismiss", id=id, opened=version)

    assert timed(admin, "sequences/list")[0]["objections"] == len(states) * len(events) - 1
    assert len(timed(engineer, "sequences/sheet", id=id)["objected"]) == len(outcomes)
    standing = timed(engineer, "cells/open", id=id, place=first)["objections"]
    assert len(standing) == len(states) + 1
    timed(engineer, "decisions/lift", id=id, shown=standing[0]["version"], reason="🔧" * 1000)
    seen = {"term": outline["events"][0], "agreements": len(states), "proposals": len(states) - 1, "objections": 2 * len(states) - 1}
    timed(engineer, "terms/remove", id=id, seen=seen)
    assert len(engineer.call("sequences/sheet", id=id)["objected"]) == len(states) * (len(events) - 1)


def review_long_discussion(admin, engineer):
    id, place = admin.call("example/start"), {"state": 1, "event": 9}
    for _ in range(COMMENTS):
        admin.call("cells/comment", id=id, place=place, text="🔧" * 1000)
    [proposal] = timed(engineer, "cells/open", id=id, place=place)["proposals"]
    timed(engineer, "decisions/agree", id=id, opened=proposal["version"])
    assert timed(engineer, "history/search", sequence_id=id, query={})["rows"][0]["deed"] == "agreed"
    assert timed(engineer, "history/search", sequence_id=id, query={"search": "🔧"})["total"] == COMMENTS
    revision = proposal["version"]["revision"]
    timed(engineer, "decisions/take_back", id=id, place=place, revision=revision, reason="Unsafe.")


with running_server():
    admin = Person("admin@example.com")
    id = fill_grid(admin, invite(admin, "Marco", "engineer"), "n" * 500)

with running_server():
    engineer = Person("marco@example.com")
    [summary] = timed(engineer, "sequences/list")
    assert (summary["agreed"], summary["unreachable"], summary["no_way_back"]) == (SIZE**2, 0, 1), summary
    assert len(timed(engineer, "sequences/sheet", id=id)["agreed"]) == SIZE**2
    assert timed(engineer, "history/search", sequence_id=id, query={"search": "marco"})["total"] == SIZE**2
    assert len(timed(engineer, "spreadsheet/agreed_behavior", id=id).splitlines()) == SIZE**2 + 1
    timed(engineer, "terms/move", id=id, term_id=1)

    # The trap is now last but one. It has an agreement for each event, and each other state has one to it.
    trap = engineer.call("sequences/sheet", id=id)["outline"]["states"][-2]
    going = 2 * SIZE - 1
    timed(engineer, "terms/remove", id=id, seen={"term": trap, "agreements": going, "proposals": 0})
    [summary] = engineer.call("sequences/list")
    assert (summary["agreed"], summary["no_way_back"]) == (SIZE**2 - going, 0), summary
    took_back = engineer.call("history/search", sequence_id=id, query={"search": "since removed"})
    assert took_back["total"] == going, took_back["total"]

    admin = Person("admin@example.com")
    object_everywhere(admin, engineer, id)
    review_long_discussion(admin, engineer)
