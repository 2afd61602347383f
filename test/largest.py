#!/usr/bin/env python3
"""Fills the largest grid that's allowed through the built server, and reads it back after a restart.
Then it reviews a combination whose discussion is larger than the memory that one request may use."""
import time
from driver import Person, invite, is_up, start_server, wait_for

SIZE = 50
COMMENTS = 70_000  # of 4 KB each


def fill_grid(admin, engineer):
    """Each event leads to its own state, apart from in the last state, which is a trap."""
    id = admin.call("sequences/start", details={"name": "Largest", "machine": "VM 800"})
    add = lambda kind, n: admin.call("terms/add", id=id, kind=kind, wording={"name": f"{kind} {n}"})
    states = [1] + [add("state", n) for n in range(1, SIZE)]
    for target in states:
        event = add("event", target)
        for state in states:
            place = {"state": state, "event": event}
            outcome = "stays" if state in (target, states[-1]) else {"goes_to": target}
            admin.call("proposals/propose", id=id, place=place, answer={"outcome": outcome, "note": "n" * 500})
            version = engineer.call("cells/open", id=id, place=place)["proposals"][0]["version"]
            engineer.call("decisions/agree", id=id, opened=version)
    return id


def timed(person, export, **arguments):
    began = time.monotonic()
    result = person.call(export, **arguments)
    print(f"{export} took {time.monotonic() - began:.3f} s")
    return result


def review_long_discussion(admin, engineer):
    id, place = admin.call("example/start"), {"state": 1, "event": 9}
    for _ in range(COMMENTS):
        admin.call("cells/comment", id=id, place=place, text="🔧" * 1000)
    [proposal] = timed(engineer, "cells/open", id=id, place=place)["proposals"]
    timed(engineer, "decisions/agree", id=id, opened=proposal["version"])
    assert timed(engineer, "history/search", sequence_id=id, query={})["rows"][0]["deed"] == "agreed"
    assert timed(engineer, "history/search", sequence_id=id, query={"search": "🔧"})["total"] == COMMENTS
    revision = proposal["version"]["revision"]
    timed(engineer, "decisions/take_back", id=id, place=place, revision=revision, reason="Unsafe.")


server = start_server()
try:
    wait_for("the server", is_up)
    admin = Person("admin@example.com")
    id = fill_grid(admin, invite(admin, "Marco", "engineer"))

    server.kill()
    server.wait()
    server = start_server()
    wait_for("the server", is_up)
    engineer = Person("marco@example.com")
    [summary] = timed(engineer, "sequences/list")
    assert (summary["agreed"], summary["unreachable"], summary["no_way_back"]) == (SIZE**2, 0, 1), summary
    assert len(timed(engineer, "sequences/sheet", id=id)["agreed"]) == SIZE**2
    assert timed(engineer, "history/search", sequence_id=id, query={"search": "marco"})["total"] == SIZE**2
    assert len(timed(engineer, "spreadsheet/agreed_behavior", id=id).splitlines()) == SIZE**2 + 1
    timed(engineer, "terms/move", id=id, term_id=1)

    # The trap is now last but one. It has an agreement for each event, and each other state has one to it.
    trap = engineer.call("sequences/sheet", id=id)["outline"]["states"][-2]
    going = 2 * SIZE - 1
    timed(engineer, "terms/remove", id=id, seen={"term": trap, "agreements": going, "proposals": 0})
    [summary] = engineer.call("sequences/list")
    assert (summary["agreed"], summary["no_way_back"]) == (SIZE**2 - going, 0), summary
    took_back = engineer.call("history/search", sequence_id=id, query={"search": "since removed"})
    assert took_back["total"] == going, took_back["total"]

    review_long_discussion(Person("admin@example.com"), engineer)
finally:
    server.kill()
    server.wait()
