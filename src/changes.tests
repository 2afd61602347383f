// Scenes of the list of releases, and of comparing them.
import calls { Edit }
import test_tabs { BrowserTab, css }
import server/scenarios { TestClient, becomes_true }
import ../share/design { Details }
import ../share/snapshot { Reason }
import ./account { signed_in }
import ./cutter { done, ready_to_release, restart, start, swinging }
import ./main { play }
import ./people { invited }
import ./releases
import ./sequences
import ./terms

with scenarios, test_tabs

pub fn changes_in(tab: BrowserTab) -> List<Text> {
  tab.texts(css("tbody td")).chunks(3).map(cells => cells.join(" | "))
}

test "the tab lists each release, newest first, with its people, its note and its reasons" {
  play(() => {
    team = ready_to_release()
    tab = team.open(invited("rita").0, "grid")
    tab.click("Releases")
    expect tab.is_visible("No releases yet")

    _ = team.release("First machine")
    team.settle(swinging, done, :stays)
    reason = Reason { state: swinging, text: "Only a technician can free the arm" }
    _ = team.sign(team.elena, team.request(team.paolo, "", [reason]))
    expect becomes_true(15s, () => tab.count(css("tbody tr")) == 2)
    expect tab.texts(css("tbody td:first-child")) == ["Release 2", "Release 1"]
    expect tab.texts(css(".remarks p"))
      == ["“Swinging” has no way back: Only a technician can free the arm", "First machine"]
    expect tab.texts(css(".signature div")) == ["paolo", "elena", "giulia", "marco"]
    expect tab.texts(css(".signature small")).all(when => when.contains("2027"))

    tab.click("Release 1")
    expect tab.texts(css("h1")) == ["Cutter change Release 1"]
    tab.click("All releases")
    expect tab.texts(css("main nav a[aria-current]")) == ["Releases"]
  })
}

test "a renamed state, an added event and a new note are three changes" {
  play(() => {
    team = ready_to_release()
    _ = team.release()
    team.rename(team.marco, swinging, "Swinging", "Clamping")
    team.settle(swinging, start, :stays, "Raise alarm 2010")
    _ = team.add(:event, "Door opens")

    tab = team.open(team.paolo, "releases")
    tab.click("Compare release 1")
    expect tab.texts(css("h2")) == ["3 changes from release 1 to the working copy"]
    expect changes_in(tab) == [
      "State reworded | Swinging | Clamping",
      "Event added | None | Door opens",
      "“Start” in “Clamping” | Stays | Stays — Raise alarm 2010",
    ]
  })
}

test "an outcome that's agreed again is no change, though each release credits its own people" {
  play(() => {
    team = ready_to_release()
    id = team.id
    _ = team.release()
    team.take_back(team.marco, restart)
    tab = team.open(team.paolo, "releases/changes")
    expect changes_in(tab) == ["“Start” in “Swinging” | Stays | Unanswered"]

    team.propose(team.paolo, restart, :stays)
    team.agree(team.elena, restart, "paolo")
    expect becomes_true(15s, () => tab.is_visible("No changes from release 1 to the working copy"))
    expect team.refusal() == "Nothing has changed since release 1."

    details = team.sheet().details
    change = Edit.of(details, Details { ..details, machine: "VM 1000" })
    _ = team.elena.send(Server.sequences.describe(id, change))
    expect team.sign(team.marco, team.request(team.paolo)) == 2
    team.rename(team.marco, done, "Done", "Finished")
    tab.reload()
    tab.type("To", "Release 2")
    expect tab.texts(css("h2")) == ["1 change from release 1 to release 2"]
    expect changes_in(tab) == ["Machine | VM 800 | VM 1000"]
    tab.type("From", "Release 2")
    expect changes_in(tab) == ["Event reworded | Done | Finished"]

    for (number, people) in [
      (1, "giulia, and agreed by marco"),
      (2, "paolo, and agreed by elena"),
    ] {
      tab.visit("/sequences/{id}/release/{number}/grid/{swinging}/{start}")
      expect tab.has_text(css(".answer small"), "Proposed by {people}")
    }
  })
}

test "a release is only compared with a later one that exists" {
  play(() => {
    team = ready_to_release()
    _ = team.release()
    team.rename(team.marco, done, "Done", "Finished")
    _ = team.release()
    for (from, to, kind) in [
      (2, 1, "invalid"), (1, 1, "invalid"), (1, 3, "not_found"), (0, 1, "not_found"),
    ] {
      expect team.paolo.send(Server.releases.compare(team.id, from, to)) fails e
        and e.kind.name == kind
    }
  })
}

// The last two cells of the sequence's row on the first screen.
fn status(person: TestClient) -> Text {
  person.open_tab("/").texts(css("tbody td"))[4..].join(" | ").trim()
}

test "the first screen has the latest release, whether it has changed, and who a request waits for" {
  play(() => {
    team = ready_to_release()
    (giulia, marco, elena) = (team.giulia, team.marco, team.elena)
    revision = team.request(giulia, "First machine")
    expect [marco, elena].all(person => status(person) == "None yet | 1 release to sign")
    expect [giulia, team.paolo, signed_in("admin")].all(person => status(person) == "None yet |")

    _ = team.sign(marco, revision)
    giulia.send(Server.terms.move(team.id, done, start))
    expect status(elena) == "Release 1 Unchanged |"
    team.rename(marco, swinging, "Swinging", "Clamping")
    expect status(elena) == "Release 1 Changed since |"
    team.rename(marco, swinging, "Clamping", "Swinging")
    expect status(elena) == "Release 1 Unchanged |"

    team.settle(swinging, start, :stays, "Raise alarm 2010")
    second = team.request(marco)
    expect status(marco) == "Release 1 Changed since |"
    expect status(elena) == "Release 1 Changed since | 1 release to sign"
    _ = team.sign(elena, second)
    expect status(elena) == "Release 2 Unchanged |"
  })
}
