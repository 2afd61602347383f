// Scenes of stepping through events.
import test_tabs { BrowserTab, css }
import server/scenarios { becomes_true }
import ../share/outcomes { Place }
import ./main { play }
import ./people { invited }
import ./team { Team, at_rest, change_asked, door_opens, swinging, unclamping }

with scenarios, test_tabs

// A change goes round all three states. The door is only answered at rest and while swinging.
pub fn round_trip() -> Team {
  team = Team()
  team.settle(at_rest, change_asked, :goes_to(unclamping), "Release the drawbar.")
  team.settle(unclamping, change_asked, :goes_to(swinging))
  team.settle(swinging, change_asked, :goes_to(at_rest))
  team.settle(at_rest, door_opens, :stays)
  team.settle(swinging, door_opens, :cannot_happen, "It's bolted.")
  team
}

fn position(tab: BrowserTab) -> Text { copy tab.texts(css("aside h2"))[0] }

test "a reviewer steps forward and back, and the address has the walk" {
  play(() => {
    team = round_trip()
    tab = team.open(invited("rita").0, "try")
    tab.click(css(".events button", text: "Door opens"))
    tab.click(css(".events button", text: "Change asked"))
    expect position(tab) == "Unclamping"
    expect tab.is_visible("Quickest way back: Change asked → Change asked")
    expect tab.texts(css(".steps li")) == [
      "2 Change asked Goes to Unclamping Release the drawbar.",
      "1 Door opens Stays",
      "Started in At rest",
    ]
    expect tab.texts(css(".state[aria-pressed=true] .name")) == ["Unclamping"]
    expect tab.attribute(css(".arrow.is-lit"), "id") == "arrow-{at_rest}-{unclamping}"

    expect position(team.marco.open_tab(tab.address())) == "Unclamping"
    tab.click("Step back")
    expect position(tab) == "At rest" and tab.count(css(".steps li")) == 2
  })
}

test "a walk stops at a blank, even with a proposal there, and goes on once that's agreed" {
  play(() => {
    (team, blank) = (round_trip(), Place { state: unclamping, event: door_opens })
    team.propose(team.giulia, blank, :stays)
    tab = team.open(
      team.giulia,
      "try?events={change_asked}&events={door_opens}&events={change_asked}",
    )
    expect position(tab) == "Unclamping"
    expect tab.has_text(css(".alert"), "Nothing has been agreed for “Door opens” in “Unclamping”")

    team.agree(team.marco, blank)
    expect becomes_true(15s, () => position(tab) == "Swinging") and tab.count(css(".alert")) == 0
  })
}

test "an event that can't happen says why, and another can be tried in its place" {
  play(() => {
    team = round_trip()
    tab = team.open(team.giulia, "try?from={swinging}")
    tab.click(css(".events button", text: "Door opens"))
    expect tab.has_text(css(".alert"), "can't happen: It's bolted.")
    tab.click(css(".events button", text: "Change asked"))
    expect tab.texts(css(".steps li")) == ["1 Change asked Goes to At rest", "Started in Swinging"]
  })
}

test "an old link to a removed event is explained" {
  play(() => {
    team = Team()
    tab = team.open(team.giulia, "try?from={swinging}&events=99")
    expect tab.has_text(css(".alert"), "has been removed")
    expect tab.is_visible("There's no agreed way back to rest from here.")
  })
}

test "a walk can start in any state, where the unanswered events are marked" {
  play(() => {
    team = round_trip()
    tab = team.open(team.marco, "try")
    expect tab.count(css(".events .is-blank")) == 0
    tab.press_in(css("#state-{unclamping}"), "enter")
    expect position(tab) == "Unclamping" and tab.texts(css(".events .is-blank")) == ["Door opens"]
  })
}
