// Scenes of the panel in which a combination is proposed, discussed and decided.
import calls
import test_tabs { BrowserTab, css }
import server/scenarios { becomes_true, wait }
import ../share/design { Remark }
import ../share/outcomes { Place }
import ./main { play }
import ./people { invited }
import ./team { Team, at_rest, change_asked, starting, swinging, unclamping }

with scenarios, test_tabs

fn shows(tab: BrowserTab, text: Str) -> Bool {
  becomes_true(15s, () => tab.has_text(css("body"), text))
}

test "a proposal is made, objected to, edited and agreed" {
  play(() => {
    team = Team()
    giulia = team.open(team.giulia, "grid")
    giulia.click(css("#square-{at_rest}-{change_asked}"))
    expect giulia.texts(css("aside h2")) == ["What if Change asked in At rest?"]
    giulia.click("Go to another state")
    giulia.type("Which state", "Swinging")
    giulia.click("Propose")
    expect shows(giulia, "Goes to Swinging") and not giulia.is_visible("Agree")

    marco = team.open_cell(team.marco, starting)
    marco.click("Object…")
    marco.type("What's wrong with it?", "It's still clamped.")
    marco.click("Send objection")
    expect shows(giulia, "marco objects: It's still clamped.")
    giulia.click("Edit")
    giulia.type("Which state", "Unclamping")
    giulia.type("What else does it do? (optional)", "Release the drawbar.")
    giulia.click("Save")

    marco.reload()
    marco.click("Agree")
    expect team.agreed() == [:goes_to(unclamping)]
    expect shows(giulia, "Proposed by giulia, and agreed by marco")
    expect giulia.texts(css("aside li p")) == [
      "Goes to Swinging",
      "Goes to Swinging: “It's still clamped.”",
      "Goes to Unclamping — Release the drawbar.",
      "Goes to Unclamping — Release the drawbar.",
    ]
  })
}

test "the form has no default outcome, and asks why something can't happen" {
  play(() => {
    team = Team()
    tab = team.open_cell(team.giulia, starting)
    tab.click("Propose")
    expect tab.count(css(".field-error")) == 1
    tab.click("This can't happen here")
    tab.click("Propose")
    expect shows(tab, "Say why it can't happen") and team.sheet().proposed.is_empty()
  })
}

test "an edit that arrives while a proposal is open stops Agree until it has been read" {
  play(() => {
    team = Team()
    team.propose(team.giulia, starting, :stays)
    tab = team.open_cell(team.marco, starting)
    team.revise(team.giulia, starting, :goes_to(swinging))
    expect shows(tab, "This proposal was edited after you opened it.")
    wait(1h)
    expect tab.is_disabled("Agree") and tab.is_disabled("Object…")
    tab.click("I've read it as it is now")
    tab.click("Agree")
    expect team.agreed() == [:goes_to(swinging)]
  })
}

test "so does a proposal that arrives after the cell was opened" {
  play(() => {
    team = Team()
    tab = team.open_cell(team.marco, starting)
    team.propose(team.giulia, starting, :stays)
    expect shows(tab, "This was proposed after you opened the cell.") and tab.is_disabled("Agree")
  })
}

test "so does an edit to a proposal that the engineer has come Back to" {
  play(() => {
    team = Team()
    team.propose(team.giulia, starting, :stays)
    tab = team.open_cell(team.marco, starting)
    tab.click("Close")
    tab.set_network(:late_request(3s), only: "cells/open")
    tab.back()
    expect tab.texts(css(".answer .outcome")) == ["Stays"] and tab.is_enabled("Agree")

    team.revise(team.giulia, starting, :goes_to(swinging))
    wait(10s)
    expect tab.texts(css(".answer .outcome")) == ["Goes to Swinging"] and tab.is_disabled("Agree")
    expect shows(tab, "This proposal was edited after you opened it.")
  })
}

test "so does a new name for its target, or a change to the agreed outcome" {
  play(() => {
    team = Team()
    team.settle(at_rest, change_asked, :stays)
    team.propose(team.giulia, starting, :goes_to(swinging))
    tab = team.open_cell(team.marco, starting)
    if each(true, false) {
      team.rename(team.giulia, swinging, "Swinging", "Parking")
      expect shows(tab, "Its state or event was reworded after you opened it.")
    } else {
      team.take_back(team.marco, starting)
      expect shows(tab, "The agreed outcome changed after you opened this.")
    }

    expect tab.is_disabled("Agree")
    tab.click("I've read it as it is now")
    tab.click("Agree")
    expect team.agreed() == [:goes_to(swinging)]
  })
}

test "reading one edited proposal again doesn't let its edited rival be agreed" {
  play(() => {
    team = Team()
    team.propose(team.giulia, starting, :stays)
    team.propose(team.paolo, starting, :stays)
    tab = team.open_cell(team.marco, starting)
    team.revise(team.giulia, starting, :goes_to(swinging))
    team.revise(team.paolo, starting, :goes_to(unclamping))
    expect shows(tab, "Goes to Swinging") and shows(tab, "Goes to Unclamping")

    (giulias, paolos) = ("[aria-label^=giulia]", "[aria-label^=paolo]")
    tab.click(css("{paolos} [role=alert] button"))
    expect tab.is_disabled(css("{giulias} .primary"))
    tab.click(css("{paolos} .primary"))
    expect team.agreed() == [:goes_to(unclamping)]
  })
}

test "an Agree that's overtaken by an edit is refused, and the engineer is told" {
  play(() => {
    team = Team()
    team.propose(team.giulia, starting, :stays)
    tab = team.open_cell(team.marco, starting)
    tab.set_network(:late_request(2s))
    tab.click("Agree")
    team.revise(team.giulia, starting, :goes_to(swinging))
    expect shows(tab, "Read it again before you decide.") and team.agreed().is_empty()
  })
}

test "an agreement is saved once, whatever the network does" {
  play(() => {
    team = Team()
    team.propose(team.giulia, starting, :stays)
    tab = team.open_cell(team.marco, starting)
    tab.set_network(each(:lost_request(1), :lost_reply(1), :repeat(5s)))
    tab.click("Agree")
    wait(45s)
    expect team.agreed() == [:stays] and tab.count(css("aside li")) == 2
    expect not tab.has_text(css("body"), "has just been agreed")
  })
}

test "an engineer is told why they can't agree to their own proposal, and withdraws it" {
  play(() => {
    team = Team()
    team.propose(team.marco, starting, :stays)
    tab = team.open_cell(team.marco, starting)
    expect shows(tab, "This is your own proposal") and not tab.is_visible("Agree")
    tab.click("Withdraw")
    expect team.sheet().proposed.is_empty()
  })
}

test "an engineer takes an agreement back" {
  play(() => {
    team = Team()
    team.settle(at_rest, change_asked, :stays)
    expect not team.open_cell(team.giulia, starting).is_visible("Take back…")
    tab = team.open_cell(team.marco, starting)
    tab.click("Take back…")
    tab.type("Why is it wrong?", "It has to start.")
    tab.click("Leave it unanswered")
    expect tab.is_visible("Unanswered. Nothing has been agreed.") and team.agreed().is_empty()
  })
}

test "a reader can only comment" {
  play(() => {
    team = Team()
    team.propose(team.giulia, starting, :stays)
    tab = team.open_cell(invited("rita").0, starting)
    tab.type("Your comment", "What does the operator see?")
    tab.click("Comment")
    expect tab.texts(css("aside li p")) == ["Stays", "What does the operator see?"]
    expect tab.texts(css("aside button")) == ["Comment"]
  })
}

test "a long discussion shows its latest entries, and leads to the rest" {
  play(() => {
    team = Team()
    for n in 1..=200 {
      text = Remark.of("Point {n}") else panic("it's short")
      team.comment(team.giulia, starting, text)
    }

    tab = team.open_cell(team.marco, starting)
    expect tab.count(css("aside li")) == 200 and not tab.is_visible("The history has them all.")
    tab.type("Your comment", "Enough.")
    tab.click("Comment")
    lines = tab.texts(css("aside li p"))
    expect lines.size == 200 and lines[0] == "Point 2" and lines[199] == "Enough."
    expect shows(tab, "These are the latest 200 of 201 entries.")

    // The sequence was started and got four terms before the first comment.
    tab.click("The history has them all.")
    tab.visit("{tab.address()}?page=9")
    expect tab.texts(css("tbody td:nth-child(3)"))[0] == "Point 1"
    expect tab.count(css("tbody tr")) == 6
  })
}

test "one answer is proposed in several blank states at once" {
  play(() => {
    team = Team()
    clamping = team.add(:state, "Clamping")
    team.propose(team.marco, Place { state: unclamping, event: change_asked }, :stays)
    parking = team.add(:state, "Parking")
    team.settle(parking, change_asked, :stays)
    tab = team.open_cell(team.giulia, starting)
    tab.click("Propose the same in other blank states")
    expect tab.texts(css("details label")) == ["Swinging", "Clamping"]
    tab.click("Go to another state")
    tab.type("Which state", "Swinging")
    expect tab.texts(css("details label")) == ["Clamping"]
    tab.click(css("details input"))
    tab.click("Propose")
    proposed =
      team.sheet().proposed.filter(it => it.is_mine).map(it => (it.place.state, it.outcome))
    expect proposed == [(at_rest, :goes_to(swinging)), (clamping, :goes_to(swinging))]
  })
}

test "a proposal can be dismissed, but only while an objection to it stands" {
  play(() => {
    team = Team()
    team.propose(team.giulia, starting, :stays)
    dismissing = Server.decisions.dismiss(team.id, team.opened(starting))
    expect not team.open_cell(team.marco, starting).is_visible("Dismiss this proposal")
    expect team.marco.send(dismissing) fails e and e.message.starts_with("Object first")

    team.revise(team.giulia, starting, :goes_to(swinging))
    team.object(team.marco, starting, "It's still clamped.")
    expect team.marco.send(dismissing) fails e and e.code == "changed_elsewhere"
    team.open_cell(team.elena, starting).click("Dismiss this proposal")
    expect team.sheet().proposed.is_empty()
  })
}
