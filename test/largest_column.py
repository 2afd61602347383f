#!/usr/bin/env python3
"""Agrees the largest grid that's allowed a column at a time through the built server, with the longest names and notes.
Every cell has a rival, which a second press is refused. Then it reads the grid back after a restart."""
from driver import SIZE, Person, invite, running_server, timed

NOTE = "🔧" * 500


def propose_everywhere(people):
    id = people[0].call("sequences/start", details={"name": "Largest", "machine": "VM 800"})
    add = lambda kind, n: people[0].call("terms/add", id=id, kind=kind, wording={"name": f"{n:02}" + "🔧" * 58, "note": NOTE})
    states = [1] + [add("state", n) for n in range(1, SIZE)]
    events = [add("event", n) for n in range(SIZE)]
    for person in people:
        for event in events:
            for state, target in zip(states, states[1:] + states[:1]):
                answer = {"outcome": {"goes_to": target}, "note": NOTE}
                person.call("proposals/propose", id=id, place={"state": state, "event": event}, answer=answer)
    return id, events


with running_server():
    admin = Person("admin@example.com")
    engineer = invite(admin, "Marco", "engineer")
    id, events = propose_everywhere([admin, invite(admin, "Paolo", "programmer")])
    for event in events:
        call = timed if event == events[-1] else Person.call
        lines = call(engineer, "columns/open", id=id, event_id=event)["lines"]
        assert [line["proposal"]["answer"]["note"] for line in lines] == [NOTE] * 2 * SIZE
        versions = [line["proposal"]["version"] for line in lines]
        shown = {"id": id, "event_id": event, "newest_shown": max(line["newest"] for line in lines)}
        tally = call(engineer, "decisions/agree_column", ticked=versions[::2], **shown)
        assert (len(tally["agreed"]), tally["refused"]) == (SIZE, []), tally
        tally = call(engineer, "decisions/agree_column", ticked=versions[1::2], **shown)
        assert (tally["agreed"], len(tally["refused"])) == ([], SIZE), tally

with running_server():
    engineer = Person("marco@example.com")
    [summary] = engineer.call("sequences/list")
    assert (summary["agreed"], summary["to_review"]) == (SIZE**2, SIZE**2), summary
    assert engineer.call("history/search", sequence_id=id, query={"search": "marco"})["total"] == SIZE**2
    lines = timed(engineer, "columns/open", id=id, event_id=events[0])["lines"]
    assert [line["replaces"]["note"] for line in lines] == [NOTE] * SIZE
    assert all(line["is_passed_over"] for line in lines)
