#!/usr/bin/env python3
"""Releases the largest grid that's allowed through the built server, with the longest note on every outcome.
Then it changes them all and releases it again, and reads and compares the two after a restart."""
from driver import SIZE, Person, fill_grid, invite, running_server, settle, timed


def release(admin, engineer, id):
    prospect = timed(admin, "requests/prospect", id=id)
    reasons = [{"state": state["id"], "text": "🔧" * 1000} for state in prospect["cut_off"]]
    revision = timed(admin, "requests/submit", id=id, shown=prospect["edit_count"], note="🔧" * 500, reasons=reasons)
    assert len(timed(engineer, "requests/open", id=id, revision=revision)["reasons"]) == len(reasons)
    return timed(engineer, "requests/sign", id=id, revision=revision)


def count_changes(person, id, to):
    return len(timed(person, "releases/compare", **{"id": id, "from": 1, "to": to})["changes"])


with running_server():
    admin = Person("admin@example.com")
    engineer = invite(admin, "Marco", "engineer")
    id = fill_grid(admin, engineer, "🔧" * 500)
    assert release(admin, engineer, id) == 1
    file = timed(engineer, "spreadsheet/agreed_behavior", id=id, release=1)
    assert file.count("🔧" * 500) == SIZE**2 and count_changes(engineer, id, None) == 0

    # Nothing moves now, so every state but one needs a reason.
    for agreed in engineer.call("sequences/sheet", id=id)["agreed"]:
        settle(admin, engineer, id, agreed["place"], {"outcome": "stays", "note": "🔩" * 500})
    assert timed(engineer, "sequences/list")[0]["release"]["has_changed"]
    assert count_changes(engineer, id, None) == SIZE**2
    assert release(admin, engineer, id) == 2

with running_server():
    engineer = Person("marco@example.com")
    assert timed(engineer, "spreadsheet/agreed_behavior", id=id, release=1) == file
    assert [len(it["reasons"]) for it in timed(engineer, "releases/list", id=id)] == [SIZE - 1, 1]
    assert len(timed(engineer, "releases/open", id=id, number=2)["design"]["agreed"]) == SIZE**2
    assert count_changes(engineer, id, 2) == SIZE**2
    assert not timed(engineer, "sequences/list")[0]["release"]["has_changed"]
