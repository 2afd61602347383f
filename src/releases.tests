// Scenes of reading a release.
import calls { Edit }
import csv
import test_tabs { BrowserTab, css }
import server/scenarios { kill }
import ../share/design { Details }
import ../share/snapshot { Reason }
import ./account { signed_in }
import ./cutter { at_rest, done, ready_to_release, restart, start, swinging }
import ./main { play }
import ./people
import ./people { id_of, invited }
import ./sequences
import ./spreadsheet
import ./terms

with scenarios, test_tabs

fn download(tab: BrowserTab) -> (Text, List<List<Text>>) {
  tab.click("More")
  tab.click("Download as a spreadsheet")
  file = copy tab.downloads().last() else panic("nothing was downloaded")
  (file.name, csv.rows(file.text().strip_prefix("\u{feff}") else file.text(), ';'))
}

test "each row of a spreadsheet says which sequence and which release it's from" {
  play(() => {
    team = ready_to_release()
    _ = team.release("First machine")
    for (screen, file_name, release) in [
      ("release/1/grid", "Cutter change, release 1.csv", "1"),
      ("grid", "Cutter change.csv", "Working copy"),
    ] {
      (name, rows) = download(team.open(team.paolo, screen))
      expect name == file_name and rows.size == 5
      expect rows[2][..6]
        == ["At rest", "Done", "Can't happen", "Nothing is moving", "giulia", "marco"]
      expect rows[1..].all(row => row[8..] == ["Cutter change", "VM 800", "At rest", release])
    }
  })
}

test "a release is as it was, whatever happens to the sequence and its people" {
  play(() => {
    team = ready_to_release()
    (id, marco) = (team.id, team.marco)
    _ = team.release()
    file = marco.send(Server.spreadsheet.agreed_behavior(id, 1))

    team.rename(marco, swinging, "Swinging", "Clamping")
    team.settle(swinging, start, :stays, "Raise alarm 2010")
    team.remove(marco, swinging)
    marco.send(Server.terms.move(id, done, start))
    change = Edit.of(team.sheet().details, Details { name: "Homing", machine: "VM 1000" })
    _ = marco.send(Server.sequences.describe(id, change))
    marco.send(Server.sequences.set_archived(id, true))
    signed_in("admin").send(Server.people.set_disabled(id_of("giulia"), true))
    kill()
    scenarios.start([])

    expect marco.send(Server.spreadsheet.agreed_behavior(id, 1)) == file
    tab = team.open(invited("rita").0, "release/1/grid")
    expect tab.texts(css("main > header hgroup > *")) == ["Cutter change Release 1", "VM 800"]
    expect tab.texts(css("thead th")) == ["In this state", "Start", "Done"]
    expect tab.texts(css(".square"))
      == ["Goes to Swinging", "Can't happen", "Stays", "Goes to At rest"]
    tab.click(css("#square-{at_rest}-{done}"))
    expect tab.texts(css(".answer"))[0].starts_with(
      "Agreed in release 1 Can't happen Nothing is moving Proposed by giulia, and agreed by marco"
    )

    tab.click("Drawing")
    expect tab.texts(css(".state .name")) == ["At rest", "Swinging"]
    expect tab.texts(css("#arrow-{at_rest}-{swinging} text")) == ["Start"]
    expect tab.texts(css("#arrow-{swinging}-{at_rest} text")) == ["Done"]
    tab.click("Try it")
    tab.click(css(".events button", text: "Start"))
    expect tab.texts(css("aside h2")) == ["Swinging"]
  })
}

test "each of its screens names the release, leads only within it, and offers no edits" {
  play(() => {
    team = ready_to_release()
    team.propose(team.paolo, restart, :goes_to(at_rest))
    _ = team.release()
    tab = team.open(team.marco, "grid")
    for screen in [
      "grid", "grid/{swinging}/{start}", "grid/9/9", "drawing?state={swinging}",
      "try?events={start}", "try?events={done}", "sign-off",
    ] {
      tab.visit("/sequences/{team.id}/release/1/{screen}")
      expect tab.texts(css("h1")) == ["Cutter change Release 1"]
      expect tab.count(css("main nav a[aria-current]")) == 1
      expect tab.count(css("main a:not([href*='/release/1/'], nav a)")) == 0
      expect tab.count(css("main form, .pending")) == 0 and not tab.is_visible("Take back…")
    }

    tab.click("More")
    expect tab.texts(css("[role=menuitem]")) == ["Download as a spreadsheet", "Print this screen"]
    tab.visit("/sequences/{team.id}/release/2/grid")
    expect tab.is_visible("There's no such release.")
  })
}

test "its sign-off has its people, its note and its reasons, under the names of the time" {
  play(() => {
    team = ready_to_release()
    team.settle(swinging, done, :stays)
    reason = Reason { state: swinging, text: "Only a technician can free the arm" }
    _ = team.release("First machine", [reason])
    team.rename(team.marco, swinging, "Swinging", "Clamping")
    tab = team.open(team.paolo, "release/1/sign-off")
    expect tab.has_text(css("section"), "Signed by marco on ")
    expect tab.has_text(css("section"), "Requested by giulia on ")
    expect tab.texts(css(".remarks p"))
      == ["First machine", "“Swinging” has no way back: Only a technician can free the arm"]
  })
}
