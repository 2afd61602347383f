#!/usr/bin/env python3
"""Starts the built server on data that was saved while objections were still kept on proposals.

Giulia had proposed "Goes to Swinging" for each of four events in "At rest":
- Door opens: Elena objected, and Paolo proposed the same.
- Air fails: Elena objected. Paolo proposed the same, and Marco objected to that.
- Power fails: Elena objected, and Giulia cleared that by withdrawing it and proposing it again.
- Change asked: Marco agreed.
"""
from driver import Person, running_server, unpack_data

SWINGING, DOOR_OPENS, AIR_FAILS, POWER_FAILS, CHANGE_ASKED = 2, 3, 4, 5, 6


def cell(person, event):
    return person.call("cells/open", id=id, place={"state": 1, "event": event})


def objections(person, event):
    return sorted((it["engineer"], it["reason"]) for it in cell(person, event)["objections"])


def decidable(person, event):
    return [it for it in cell(person, event)["proposals"] if not it.get("refusal")]


unpack_data("before_lasting_objections.tar.gz")
with running_server():
    giulia, elena, marco = (Person(f"{name}@example.com") for name in ("giulia", "elena", "marco"))
    [summary] = giulia.call("sequences/list")
    id = summary["id"]
    assert summary["objections"] == 2, summary
    assert objections(giulia, DOOR_OPENS) == [("Elena", "The arm hits the door")]
    assert objections(giulia, AIR_FAILS) == [("Elena", "The arm drops"), ("Marco", "The cutter drops")]
    assert objections(giulia, POWER_FAILS) == []
    assert [it.call("sequences/list")[0]["to_review"] for it in (elena, marco)] == [2, 1]
    assert [len(decidable(it, DOOR_OPENS)) for it in (elena, marco)] == [2, 0]
    assert [len(decidable(it, AIR_FAILS)) for it in (elena, marco)] == [0, 0]

    # Nobody knows what these were called when they were proposed.
    marco.call("decisions/agree", id=id, opened=decidable(marco, POWER_FAILS)[0]["version"])
    change = {"was": {"name": "Swinging", "note": ""}, "now": {"name": "Clamping", "note": ""}}
    marco.call("terms/reword", id=id, term_id=SWINGING, change=change)
    rows = [line.replace('"', "").split(";") for line in marco.call("spreadsheet/agreed_behavior", id=id).splitlines()]
    assert [(row[2], row[7]) for row in rows[3:5]] == [("Goes to Clamping", "")] * 2, rows

    # One that has been lifted doesn't come back at the next start.
    [objection] = cell(elena, DOOR_OPENS)["objections"]
    elena.call("decisions/lift", id=id, shown=objection["version"], reason="The guard covers it")

with running_server():
    marco = Person("marco@example.com")
    assert objections(marco, DOOR_OPENS) == [] and len(decidable(marco, DOOR_OPENS)) == 2
    assert len(objections(marco, AIR_FAILS)) == 2
