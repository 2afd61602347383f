// Scenes of the findings, and of the figures on the first screen.
import test_tabs { css }
import server/scenarios { becomes_true }
import ../share/outcomes { Place }
import ./door
import ./main { play }
import ./team { Team, at_rest, change_asked, door_opens, swinging, unclamping }
import ./terms

with scenarios, test_tabs

const way_back = Place { state: unclamping, event: door_opens }

// Unclamping has a way in, but its way back is only proposed. Swinging has a way out, but none in.
fn with_a_trap() -> Team {
  team = Team()
  team.settle(at_rest, door_opens, :goes_to(unclamping))
  team.settle(swinging, change_asked, :goes_to(at_rest))
  team.propose(team.giulia, way_back, :goes_to(at_rest))
  team
}

test "a proposal clears no finding until it's agreed" {
  play(() => {
    team = with_a_trap()
    tab = team.open(team.marco, "findings")
    expect tab.texts(css("main h2")) == ["No way back 1", "Unreachable 1", "Unanswered 4"]
    expect tab.texts(css("main nav .badge")) == ["6"]
    expect tab.texts(css("#no-way-back li > div"))
      == ["Unclamping The machine gets stuck here after: Door opens"]
    expect tab.texts(css("#unreachable li > div")) == ["Swinging No agreed outcome leads here."]
    expect tab.texts(css("#unanswered dt")) == ["At rest", "Unclamping", "Swinging"]
    expect tab.texts(css("#unanswered a"))
      == ["Change asked", "Change asked", "Door opens Proposed", "Door opens"]

    team.agree(team.marco, way_back)
    expect becomes_true(
      15s,
      () => tab.texts(css("main h2")) == ["No way back 0", "Unreachable 1", "Unanswered 3"],
    )
  })
}

test "the way into a trap can be tried" {
  play(() => {
    team = with_a_trap()
    tab = team.open(team.marco, "findings")
    tab.click("Try getting stuck in Unclamping")
    expect tab.texts(css("aside h2")) == ["Unclamping"] and tab.count(css(".steps li")) == 2
  })
}

test "choosing another rest state changes the findings" {
  play(() => {
    team = with_a_trap()
    team.marco.send(Server.terms.set_rest(team.id, swinging))
    tab = team.open(team.marco, "findings")
    expect tab.texts(css("#no-way-back b")) == ["At rest", "Unclamping"]
    expect tab.texts(css("#unreachable b")).is_empty()
  })
}

test "the first screen has each sequence's figures, and what's waiting for this person" {
  play(() => {
    team = with_a_trap()
    team.marco.send(Server.terms.set_rest(team.id, unclamping))
    (marco, giulia) = (team.marco.open_tab("/"), team.giulia.open_tab("/"))
    expect marco.texts(css("tbody td"))
      == ["Cutter change", "VM 800", "2 of 6", "2 unreachable", "None yet", "1 to review"]
    expect giulia.texts(css("tbody td"))[5] == ""

    team.object(team.marco, way_back, "Not with the door open.")
    team.marco.send(Server.terms.set_rest(team.id, swinging))
    expect becomes_true(
      15s,
      () => giulia.texts(css("tbody td"))[3..] == ["2 with no way back", "None yet", "1 objection"],
    )
    expect becomes_true(15s, () => marco.texts(css("tbody td"))[5] == "")
  })
}

test "states that only lead to each other are all unreachable" {
  play(() => {
    team = Team()
    team.settle(unclamping, change_asked, :goes_to(swinging))
    expect team.open(team.marco, "findings").texts(css("#unreachable li > div")) == [
      "Unclamping No agreed outcome leads here.",
      "Swinging Only other unreachable states lead here.",
    ]
  })
}

test "a state that's cut off both ways is a finding twice, and needs one reason" {
  play(() => {
    team = door.with_door_column()
    team.propose(team.giulia, door.start_in(door.swinging), :goes_to(door.at_rest))
    for state in [door.clamping, door.paused] {
      team.propose(team.giulia, door.start_in(state), :stays)
    }

    for proposed in team.sheet().proposed { team.agree(team.marco, proposed.place) }

    tab = team.open(team.giulia, "findings")
    expect tab.texts(css("#no-way-back li > div")) == [
      "Clamping It can't be reached yet either.",
      "Paused The machine gets stuck here after: Start → Door opens",
    ]
    expect tab.texts(css("#unreachable b")) == ["Clamping"]
    expect tab.texts(css("main nav .badge")) == ["3"]
    tab.visit("/")
    expect tab.texts(css("tbody td"))[2..4] == ["8 of 8", "2 with no way back 1 unreachable"]
    tab.visit("/sequences/{team.id}/releases/request")
    expect tab.texts(css("form label"))[1..] == [
      "“Clamping” is unreachable and has no way back. Why is that right?",
      "“Paused” has no way back. Why is that right?",
    ]
  })
}
