import calls
import test_tabs { css }
import server/scenarios { becomes_true }
import ./main { play }
import ./people { invited }
import ./team { at_rest, change_asked, door_opens, starting, swinging, unclamping }
import ./trying { round_trip }

with scenarios

test "a saved walk becomes a finding when a later decision changes where it ends" with test_tabs {
  play(() => {
    team = round_trip()
    tab = team.open(team.giulia, "try?events={change_asked}&events={change_asked}")
    tab.type("Name this walk", "Half a change")
    tab.click("Save walk")
    expect tab.texts(css(".walks small")) == ["Ends in Swinging, as when it was saved."]
    tab.click("Start again")
    tab.click("Half a change")
    expect tab.texts(css("aside h2")) == ["Swinging"]

    findings = team.open(team.marco, "findings")
    expect findings.count(css(".walks li")) == 0 and findings.texts(css("main nav .badge")) == ["1"]
    team.settle(at_rest, change_asked, :goes_to(swinging))
    expect becomes_true(15s, () => findings.is_visible("Now ends in At rest, not Swinging."))

    // The door is unanswered while unclamping, that state is now unreachable, and the walk is off.
    expect findings.texts(css("main nav .badge")) == ["3"]
    team.take_back(team.marco, starting)
    expect becomes_true(
      15s,
      () => tab.is_visible("Now stops at step 1. It used to end in Swinging."),
    )

    tab.click("Remove Half a change")
    tab.click("Remove")
    expect team.sheet().walks.is_empty()
  })
}

test "a walk isn't saved if it meets a blank, or doesn't end where the person saw it end" {
  play(() => {
    team = round_trip()
    events: List<Int> = each([change_asked, door_opens], [change_asked, change_asked], [])
    saving = Server.walks.save(team.id, at_rest, events, unclamping, "A walk")
    expect team.giulia.send(saving) fails e and e.kind is :invalid
  })
}

test "a reader can't save a walk or remove one" with test_tabs {
  play(() => {
    (team, (rita, _)) = (round_trip(), invited("rita"))
    saving = Server.walks.save(team.id, at_rest, [door_opens], at_rest, "Door")
    team.giulia.send(saving)
    tab = team.open(rita, "try?events={door_opens}")
    expect tab.is_visible("Door")
      and not tab.is_visible("Save walk")
      and not tab.is_visible("Remove Door")
    expect rita.send(saving) fails e and e.kind is :forbidden
    expect rita.send(Server.walks.remove(team.id, team.sheet().walks[0].id)) fails e
      and e.kind is :forbidden
  })
}
