// Scenes of the drawing, read back through the page.
import test_tabs { css }
import server/scenarios
import ../share/outcomes { Place }
import ./main { play }
import ./team { Team, at_rest, change_asked, door_opens, swinging, unclamping }

with scenarios, test_tabs

test "only agreed moves are drawn, and each state says what's wrong with it" {
  play(() => {
    team = Team()
    team.settle(at_rest, change_asked, :goes_to(unclamping))
    team.settle(at_rest, door_opens, :stays)
    team.settle(swinging, change_asked, :goes_to(at_rest), "Park the arm.")
    team.settle(swinging, door_opens, :goes_to(at_rest))
    team.propose(team.giulia, Place { state: unclamping, event: change_asked }, :goes_to(swinging))

    tab = team.open(team.marco, "drawing")
    expect tab.count(css(".arrow")) == 2
    expect tab.texts(css("#arrow-{at_rest}-{unclamping} text")) == ["Change asked"]
    expect tab.texts(css("#arrow-{swinging}-{at_rest} text")) == ["Change asked", "Door opens"]
    expect tab.texts(css("#state-{at_rest} text")) == ["At rest", "Rest state"]
    expect tab.texts(css("#state-{unclamping} text"))
      == ["Unclamping", "No way back", "2 unanswered"]
    expect tab.texts(css("#state-{swinging} text")) == ["Swinging", "Unreachable"]

    tab.click(css("#state-{swinging}"))
    expect tab.texts(css("dd")) == ["Goes to At rest Park the arm.", "Goes to At rest"]
    tab.click(css("#state-{unclamping}"))
    expect tab.texts(css("dd")) == ["Unanswered", "Unanswered"]
  })
}

test "each arrowhead points at its target, whichever side it comes from" {
  play(() => {
    team = Team()
    team.settle(at_rest, change_asked, :goes_to(unclamping))
    team.settle(at_rest, door_opens, :goes_to(swinging))
    team.settle(swinging, door_opens, :goes_to(at_rest))
    tab = team.open(team.marco, "drawing")
    for (from, to, turn) in [
      (at_rest, unclamping, 90),
      (at_rest, swinging, 180),
      (swinging, at_rest, 0),
    ] {
      tip = (tab.attribute(css("#arrow-{from}-{to} polyline"), "points") else "").cut_last(' ').1
        else ""
      expect tab.attribute(css("#arrow-{from}-{to} path"), "transform")
        == "translate({tip.replace(",", " ")}) rotate({turn})"
    }
  })
}
