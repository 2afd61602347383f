import calls { Edit }
import test_tabs { css }
import server/scenarios
import ../share/design { Details }
import ./door { at_rest, door_in, with_door_column }
import ./main { play }
import ./sequences
import ./team { Team }

with scenarios

test "the history says who did what, newest first, and can be searched" with test_tabs {
  play(() => {
    team = Team(states: [], events: [])
    (giulia, marco, id, details) = (team.giulia, team.marco, team.id, team.sheet().details)
    _ = giulia.send(Server.sequences.start(Details { name: "Homing", machine: "VM 800" }))

    tab = marco.open_tab("/sequences/{id}/history")
    tab.click("More")
    tab.click("Edit details")
    tab.type("Name", "Tool change")
    tab.click("Save")
    expect tab.texts(css("tbody td:nth-child(1)")) == ["Tool change", "Cutter change"]
    expect tab.texts(css("tbody td:nth-child(2)")) == ["Edited details", "Started"]
    expect tab.texts(css("tbody td:nth-child(4)")) == ["marco", "giulia"]
    tab.visit("/sequences/{id}/history?search=giulia")
    expect tab.texts(css("tbody td:nth-child(2)")) == ["Started"]
    tab.visit("/sequences/{id}/history?search=t%C3%B2ol+MARCO")
    expect tab.texts(css("tbody td:nth-child(2)")) == ["Edited details"]
    tab.visit("/sequences/{id}/history?filter=deed:described")
    expect tab.texts(css("tbody td:nth-child(4)")) == ["marco"]

    // Giulia's form began before Marco's edit.
    late = Edit.of(details, Details { ..details, machine: "VM 900" })
    expect giulia.send(Server.sequences.describe(id, late)) fails e
      and e.code == "changed_elsewhere"
  })
}

test "a later page of a filtered history is the same after a reload" with test_tabs {
  play(() => {
    team = with_door_column()
    for n in 1..=30 { team.comment(team.paolo, door_in(at_rest), "Point {n}") }
    tab = team.open(team.marco, "history?filter=deed:commented")
    tab.click("Next page")
    oldest: List<Text> = ["Point 5", "Point 4", "Point 3", "Point 2", "Point 1"]
    expect tab.texts(css("tbody td:nth-child(3)")) == oldest
    tab.reload()
    expect tab.texts(css("tbody td:nth-child(3)")) == oldest
  })
}
