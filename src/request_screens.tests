// Scenes of requesting and signing a release, played through the page.
import calls
import test_tabs { BrowserTab, css }
import server/scenarios { TestClient, becomes_true, wait }
import ../share/outcomes { Answer, Place }
import ./account { signed_in }
import ./changes { changes_in }
import ./cutter { at_rest, done, ready_to_release, restart, start, swinging }
import ./main { play }
import ./people { invited }
import ./releases
import ./team { Team }

with scenarios, test_tabs

fn open_request(team: Team, person: TestClient) -> BrowserTab {
  tab = team.open(person, "releases")
  tab.click("Open the request")
  tab
}

fn buttons(tab: BrowserTab) -> List<Text> { tab.texts(css("section button")) }

test "a programmer gives a reason for a trap, and an engineer reads it and signs" {
  play(() => {
    team = ready_to_release()
    team.settle(swinging, done, :stays)
    expect not team.open(invited("rita").0, "releases").is_visible("Request a release")
    giulia = team.open(team.giulia, "releases")
    giulia.click("Request a release")
    giulia.type("Note (optional)", "First machine")
    giulia.click("Send request")
    expect giulia.count(css(".field-error")) == 1 and team.requests().is_empty()
    giulia.type(
      "“Swinging” has no way back. Why is that right?",
      "Only a technician can free the arm",
    )
    giulia.click("Send request")
    expect buttons(giulia) == ["Withdraw"]
    expect buttons(open_request(team, each(team.paolo, signed_in("admin")))).is_empty()

    remarks: List<Text> = [
      "First machine",
      "“Swinging” has no way back: Only a technician can free the arm",
    ]
    marco = open_request(team, team.marco)
    expect marco.texts(css("h2")) == ["giulia's request for release 1", "This is the first release"]
    expect marco.texts(css(".remarks p")) == remarks
    expect marco.has_text(css(".contents"), "No proposals are open.")
    marco.set_network(each(:ok, :lost_reply(1)))
    marco.click("Sign release 1")
    expect becomes_true(30s, () => marco.texts(css("h1")) == ["Cutter change Release 1"])
    expect marco.texts(css(".remarks p")) == remarks
  })
}

test "a state is said to be unreachable, to have no way back, or both, as it was when released" {
  play(() => {
    team = ready_to_release()
    (blocked, words) = each(
      ([(at_rest, start)], "is unreachable"),
      ([(swinging, done)], "has no way back"),
      ([(at_rest, start), (swinging, done)], "is unreachable and has no way back"),
    )
    for (state, event) in blocked { team.settle(state, event, :stays) }
    giulia = team.open(team.giulia, "releases/request")
    giulia.type("“Swinging” {words}. Why is that right?", "It's bolted")
    giulia.click("Send request")
    marco = open_request(team, team.marco)
    expect marco.texts(css(".remarks")) == ["“Swinging” {words}: It's bolted"]
    marco.click("Sign release 1")

    team.settle(at_rest, start, :goes_to(swinging))
    team.settle(swinging, done, :goes_to(at_rest))
    marco.reload()
    expect marco.texts(css(".remarks")) == ["“Swinging” {words}: It's bolted"]
  })
}

test "the form says what's in the way, and its first press after an edit is stopped" {
  play(() => {
    team = ready_to_release()
    id = team.id
    _ = team.release()
    tab = team.open(team.giulia, "releases/request")
    expect tab.texts(css(".obstacles li")) == ["Nothing has changed since release 1."]
    tab.type("Note (optional)", "Second machine")

    team.rename(team.marco, swinging, "Swinging", "Clamping")
    expect becomes_true(15s, () => changes_in(tab) == ["State reworded | Swinging | Clamping"])
    wait(5s)
    tab.click("Send request")
    expect team.requests().size == 2
    tab.click("Send request")
    expect team.requests()[2] == "giulia requested Second machine"

    marco = open_request(team, team.marco)
    expect marco.texts(css("h2")) == ["giulia's request for release 2", "1 change since release 1"]
    expect changes_in(marco) == ["State reworded | Swinging | Clamping"]
  })
}

test "an engineer's own request is withdrawn, or decided by another" {
  play(() => {
    team = ready_to_release()
    _ = team.request(team.marco)
    expect buttons(open_request(team, team.marco)) == ["Decline…", "Withdraw"]
    elena = open_request(team, team.elena)
    elena.click("Decline…")
    elena.type("Why shouldn't it be released?", "Wait for the trial run")
    elena.click("Decline the request")
    _ = team.request(team.marco)
    open_request(team, team.marco).click("Withdraw")
    elena.click("See how it ended")
    expect elena.texts(css("tbody td:nth-child(2)"))[..4]
      == ["Withdrew a request", "Requested a release", "Declined a request", "Requested a release"]
  })
}

test "open proposals are counted, and are no part of the release" {
  play(() => {
    team = ready_to_release()
    (id, elena) = (team.id, team.elena)
    _ = team.request(team.giulia)
    team.propose(team.paolo, restart, :stays, "Raise alarm 2010")
    team.object(elena, restart, "No.", "paolo")
    tab = open_request(team, team.marco)
    expect tab.texts(css(".obstacles li"))
      == ["An objection stands to what's agreed for “Start” in “Swinging”."]

    team.lift(elena, restart)
    finishing = Place { state: swinging, event: done }
    team.propose(team.paolo, finishing, :stays)
    team.object(elena, finishing, "It would be stuck.", "paolo")
    expect becomes_true(15s, () => tab.has_text(css(".contents"), "2 proposals are open"))
    expect tab.count(css(".obstacles")) == 0
    tab.click("Sign release 1")

    released = elena.send(Server.releases.open(id, 1)).design.agreed
    expect released.values().map(it => it.answer) == [
      Answer { outcome: :goes_to(swinging) },
      Answer { outcome: :cannot_happen, note: "Nothing is moving" },
      Answer { outcome: :stays },
      Answer { outcome: :goes_to(at_rest) },
    ]
    expect team.sheet().proposed.size == 2
      and team.sheet().objected.map(it => it.place) == [finishing]
  })
}

test "a later request never takes the place of the one that an engineer opened" {
  play(() => {
    team = ready_to_release()
    _ = team.request(team.giulia)
    tab = open_request(team, team.marco)
    tab.set_network(:late_request(20s))
    tab.click("Sign release 1")
    team.rename(team.elena, swinging, "Swinging", "Clamping")
    team.rename(team.elena, swinging, "Clamping", "Swinging")
    _ = team.request(team.giulia)
    tab.set_network(:ok)
    wait(1m)
    expect tab.is_visible("This request is no longer open") and not tab.is_visible("Sign release 1")
    expect team.marco.send(Server.releases.list(team.id)).is_empty()

    tab.click("Releases")
    tab.click("Open the request")
    tab.click("Sign release 1")
    expect tab.texts(css("h1")) == ["Cutter change Release 1"]
  })
}
