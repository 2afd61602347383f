#!/usr/bin/env python3
"""Starts the built server on data that was saved before text had to be visible, or anything counted as passed over.

The sequence's name and machine, a saved walk's name and one person's can't be seen. Nor can these:
- Start in "At rest": Marco's objection to Giulia's proposal, and Paolo's comment.
- Start in "Paused": Giulia's reason why it can't happen.

Marco agreed to Giulia's proposals for "Door opens" in three states, and Paolo has one in each:
- Swinging: it was open by then.
- Clamping: it was open by then, and he has edited it since.
- Paused: he made it since.
"""
from driver import Person, running_server, unpack_data

AT_REST, PAUSED, START, DOOR_OPENS = 1, 4, 5, 6

unpack_data("before_visible_text.tar.gz")
with running_server():
    giulia, marco = Person("giulia@example.com"), Person("marco@example.com")
    [summary] = giulia.call("sequences/list")
    id, details = summary["id"], summary["details"]
    assert (details["name"], details["machine"]) == ("\u3164", "\u00ad"), details
    assert "\u3164" in [it["name"] for it in Person("admin@example.com").call("people/list")]

    lines = marco.call("columns/open", id=id, event_id=DOOR_OPENS)["lines"]
    passed_over = [(line["state"]["name"], line["is_passed_over"]) for line in lines]
    assert passed_over == [("Swinging", True), ("Clamping", False), ("Paused", False)], passed_over

    cell = lambda state: marco.call("cells/open", id=id, place={"state": state, "event": START})
    [objection] = cell(AT_REST)["objections"]
    assert (objection["reason"], cell(AT_REST)["history"][-1]["detail"]) == ("\u00ad", " \u200e")
    marco.call("decisions/lift", id=id, shown=objection["version"], reason="I gave no reason")
    assert cell(AT_REST)["objections"] == []
    marco.call("decisions/agree", id=id, opened=cell(PAUSED)["proposals"][0]["version"])
    assert cell(PAUSED)["agreement"]["answer"]["note"] == "\u3164"

    # Giulia may no longer change the machine, which mustn't stop her changing the rest.
    for change in ({"purpose": "Swaps the cutter"}, {"name": "Cutter change"}):
        details = giulia.call("sequences/describe", id=id, change={"was": details, "now": details | change})
    assert details == {"name": "Cutter change", "machine": "\u00ad", "purpose": "Swaps the cutter"}, details
    [walk] = giulia.call("sequences/sheet", id=id)["walks"]
    giulia.call("walks/remove", id=id, walk_id=walk["id"])
