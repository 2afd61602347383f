import calls
import test_tabs { css }
import server/scenarios { TestClient, anonymous }
import ./account { signed_in }
import ./terms
import ./main { play }
import ./people { invited }
import ./team { Team, at_rest, door_opens, swinging }

with scenarios

test "a programmer starts a sequence, and a colleague sees it" with test_tabs {
  play(() => {
    tab = invited("giulia", :programmer).0.open_tab("/")
    expect tab.is_visible("No sequences yet")
    tab.click("New sequence")
    tab.type("Name", " ")
    tab.type("Machine", "VM 800")
    tab.click("Start sequence")
    expect tab.is_visible("Enter a name of up to 60 characters.")
    tab.type("Name", "Cutter change")
    tab.click("Start sequence")
    expect invited("rita").0.open_tab("/").texts(css("tbody a")) == ["Cutter change"]
  })
}

test "a reader can't start a sequence, and a stranger can't list them" with test_tabs {
  play(() => {
    (rita, _) = invited("rita")
    expect not rita.open_tab("/").is_visible("New sequence")
    starting = Server.sequences.start(Details { name: "Homing", machine: "VM 800" })
    expect rita.send(starting) fails e and e.message.starts_with("A reader can look and comment.")
    expect anonymous().send(Server.sequences.list()) fails e and e.kind is :signed_out
  })
}

test "an archived sequence leaves the first screen, and can be restored" with test_tabs {
  play(() => {
    team = Team()
    archiving = Server.sequences.set_archived(team.id, true)
    expect invited("rita").0.send(archiving) fails e and e.kind is :forbidden
    team.giulia.send(archiving)

    tab = team.marco.open_tab("/")
    expect tab.count(css("tbody a")) == 0
    tab.click("Include 1 archived")
    tab.click("Cutter change")
    expect tab.texts(css("h1")) == ["Cutter change Archived"]
    tab.click("More")
    tab.click("Restore from the archive")
    expect team.giulia.open_tab("/").texts(css("tbody a")) == ["Cutter change"]
  })
}

fn set_machine(team: Team, person: TestClient, machine: design.Name) {
  saved = team.sheet().details
  _ = person.send(Server.sequences.describe(team.id, Edit.of(saved, Details { ..saved, machine })))
}

test "only an engineer changes the rest state or the machine while an outcome is agreed" {
  play(() => {
    team = Team()
    place = Place { state: at_rest, event: door_opens }
    team.propose(team.giulia, place, :goes_to(swinging))
    for state in [swinging, at_rest] { team.giulia.send(Server.terms.set_rest(team.id, state)) }
    set_machine(team, team.giulia, "VM 900")

    team.agree(team.marco, place)
    why = "This sequence has an agreed outcome, so only a mechanical engineer can change its"
    for person in [copy team.giulia, signed_in("admin")] {
      expect person.send(Server.terms.set_rest(team.id, swinging)) fails e
        and e.message == "{why} rest state."
      expect set_machine(team, person, "VM 1000") fails e and e.message == "{why} machine."
    }

    team.elena.send(Server.terms.set_rest(team.id, swinging))
    set_machine(team, team.elena, "VM 1000")
    expect team.sheet().outline.rest == swinging and team.sheet().details.machine == "VM 1000"

    team.take_back(team.elena, place)
    team.giulia.send(Server.terms.set_rest(team.id, at_rest))
    set_machine(team, team.giulia, "VM 800")
  })
}

test "a programmer is told why the machine is locked, and changes the name and the purpose"
    with test_tabs {
  play(() => {
    team = Team()
    team.settle(at_rest, door_opens, :stays)
    tab = team.open(team.giulia, "grid")
    tab.click("More")
    tab.click("Edit details")
    expect tab.has_text(css("dialog"), "only a mechanical engineer can change its machine.")
    tab.type("Name", "Tool change")
    tab.type("What it does (optional)", "Swaps the tool.")
    tab.click("Save")
    expect team.sheet().details
      == Details { name: "Tool change", machine: "VM 800", purpose: "Swaps the tool." }
  })
}
