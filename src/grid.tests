// Scenes of the grid, read back through the page.
import test_tabs { BrowserTab, css }
import server/scenarios { becomes_true }
import ../share/outcomes { Place }
import ./main { play }
import ./team { Team, at_rest, change_asked, door_opens, starting, swinging, unclamping }
import ./decisions

with scenarios, test_tabs

fn legend(tab: BrowserTab) -> List<Text> { tab.texts(css(".legend li")) }

test "the grid shows where each combination stands, and a blank as a blank" {
  play(() => {
    team = Team()
    team.settle(at_rest, change_asked, :goes_to(unclamping))
    team.propose(team.giulia, starting, :goes_to(swinging))
    team.settle(at_rest, door_opens, :stays)
    disputed = Place { state: unclamping, event: door_opens }
    team.propose(team.giulia, disputed, :stays)
    team.marco.send(Server.decisions.object(team.id, team.opened(disputed), "A cutter is loose."))
    contested = Place { state: swinging, event: change_asked }
    team.propose(team.giulia, contested, :stays)
    team.propose(team.marco, contested, :goes_to(at_rest))
    team.marco.send(Server.decisions.object(team.id, team.opened(contested), "No."))

    tab = team.open(team.marco, "grid")
    expect tab.texts(css("thead th")) == ["In this state", "Change asked", "Door opens"]
    expect tab.texts(css(".state-name")) == ["At rest Rest state", "Unclamping", "Swinging"]
    expect tab.texts(css(".square")) == [
      "Goes to Unclamping Change proposed", "Stays",
      "Blank", "Stays Objected to",
      "2 proposals Proposed", "Blank",
    ]
    expect legend(tab) == ["Agreed 2", "Proposed 1", "Objected to 1", "Blank 2"]
  })
}

test "the grid follows what colleagues do" {
  play(() => {
    team = Team()
    tab = team.open(team.marco, "grid")
    team.propose(team.giulia, starting, :stays)
    expect becomes_true(
      15s,
      () => legend(tab) == ["Agreed 0", "Proposed 1", "Objected to 0", "Blank 5"],
    )
  })
}
