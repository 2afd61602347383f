// Scenes of the grid, read back through the page.
import test_tabs { BrowserTab, css }
import server/scenarios { becomes_true }
import ../share/outcomes { Outcome, Place }
import ./main { play }
import ./team { Team, at_rest, change_asked, door_opens, starting, swinging, unclamping }

with scenarios, test_tabs

const disputed_cells = "Cells with a standing objection"

fn legend(tab: BrowserTab) -> List<Text> { tab.texts(css(".legend li")) }

test "the grid shows where each combination stands, and a blank as a blank" {
  play(() => {
    team = Team()
    team.settle(at_rest, change_asked, :goes_to(unclamping))
    team.propose(team.giulia, starting, :goes_to(swinging))
    team.settle(at_rest, door_opens, :stays)
    disputed = Place { state: unclamping, event: door_opens }
    team.propose(team.giulia, disputed, :stays)
    team.object(team.marco, disputed, "A cutter is loose.")
    contested = Place { state: swinging, event: change_asked }
    team.propose(team.giulia, contested, :stays)
    team.propose(team.marco, contested, :goes_to(at_rest))
    team.object(team.marco, contested, "No.")

    tab = team.open(team.marco, "grid")
    expect tab.texts(css("thead th")) == ["In this state", "Change asked", "Door opens"]
    expect tab.texts(css(".state-name")) == ["At rest Rest state", "Unclamping", "Swinging"]
    expect tab.texts(css(".square")) == [
      "Goes to Unclamping Change proposed", "Stays",
      "Blank", "Stays Objected to",
      "2 proposals Proposed Objection", "Blank",
    ]
    expect legend(tab)
      == ["Agreed 2", "Proposed 1", "Objected to 1", "Blank 2", "{disputed_cells} 2"]
  })
}

test "a cell is marked for as long as an objection stands there, even with nothing proposed" {
  play(() => {
    (team, is_agreed) = (Team(), each(true, false))
    if is_agreed { team.settle(at_rest, change_asked, :stays) }
    team.propose(team.giulia, starting, :goes_to(swinging))
    team.object(team.marco, starting, "It's clamped.")
    team.dismiss(team.marco, starting)

    tab = team.open_cell(team.marco, starting)
    words = if is_agreed { "Stays" } else { "Blank" }
    expect tab.texts(css(".square"))[..2] == ["{words} Objection", "Blank"]
    expect legend(tab)[2] == "Objected to 0" and legend(tab)[4] == "{disputed_cells} 1"
    tab.click("Lift…")
    tab.type("Why can it be lifted?", "It's released first.")
    tab.click("Lift the objection")
    expect tab.texts(css(".square"))[0] == words and legend(tab)[4] == "{disputed_cells} 0"
  })
}

test "the key counts a cell once, however many objections stand there" {
  play(() => {
    team = Team()
    for outcome in [Outcome.stays, Outcome.goes_to(swinging)] {
      team.propose(team.giulia, starting, outcome)
      team.object(team.marco, starting, "No.")
      team.dismiss(team.marco, starting)
    }

    expect legend(team.open(team.giulia, "grid"))[4] == "{disputed_cells} 1"
  })
}

test "the grid follows what colleagues do" {
  play(() => {
    team = Team()
    tab = team.open(team.marco, "grid")
    team.propose(team.giulia, starting, :stays)
    expect becomes_true(
      15s,
      () => legend(tab)
        == ["Agreed 0", "Proposed 1", "Objected to 0", "Blank 5", "{disputed_cells} 0"],
    )
  })
}

test "an engineer goes from one proposal to the next, and round to the first" {
  play(() => {
    team = Team()
    team.propose(team.giulia, starting, :stays)
    team.propose(team.marco, Place { state: unclamping, event: door_opens }, :stays)
    team.propose(team.giulia, Place { state: swinging, event: change_asked }, :stays)

    // His own proposal isn't his to review.
    tab = team.open(team.marco, "grid")
    expect tab.texts(css(".next-links a")) == ["Next to review (2)", "Next blank (3)"]
    tab.click("Next to review")
    tab.click("Next to review")
    expect tab.texts(css("aside h2")) == ["What if Change asked in Swinging?"]
    expect tab.attribute(css(".square[aria-current]"), "id") == "square-{swinging}-{change_asked}"
    tab.click("Agree")
    tab.click("Next to review")
    tab.click("Object…")
    tab.type("What's wrong with it?", "It has to start.")
    tab.click("Send objection")
    expect tab.texts(css(".next-links a")) == ["Next blank (3)"]

    giulia = team.open(team.giulia, "grid")
    giulia.click("Next objection")
    expect giulia.texts(css("aside h2")) == ["What if Change asked in At rest?"]
  })
}

test "the arrow keys move around the grid, and stop at its edge" {
  play(() => {
    team = Team()
    tab = team.open(team.marco, "grid")
    tab.focus(css("#square-{at_rest}-{change_asked}"))
    for key in ["down", "right", "right", "enter"] { tab.press(key) }
    expect tab.texts(css("aside h2")) == ["What if Door opens in Unclamping?"]
  })
}

test "a grid whose last event is removed says what to do" {
  play(() => {
    team = Team()
    tab = team.open(team.marco, "grid/{at_rest}/{door_opens}")
    for event in [change_asked, door_opens] { team.remove(team.giulia, event) }

    expect becomes_true(15s, () => tab.is_visible("The grid needs at least one event."))
  })
}

test "the longest list of states is all in the grid" {
  play(() => {
    team = Team()
    for n in 4..=50 { _ = team.add(:state, "Step {n}") }

    tab = team.open(team.marco, "grid")
    expect tab.count(css(".square")) == 100 and tab.texts(css(".state-name"))[49] == "Step 50"
  })
}
