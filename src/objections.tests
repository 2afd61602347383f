// Scenes of an objection's life, from the moment that it's made.
import calls { Edit, Seen }
import tasks
import test_tabs { css }
import server/scenarios { TestClient, becomes_true, kill, start, wait }
import ../share/outcomes { Outcome, Place }
import ./account { signed_in }
import ./cutter
import ./decisions
import ./main { play }
import ./people
import ./people { id_of }
import ./sequences
import ./team { Team, at_rest, change_asked, door_opens, swinging, unclamping }
import ./terms { Wording }

with scenarios

const place = Place { state: at_rest, event: door_opens }
const swings = Outcome.goes_to(swinging)
const standing = "elena: Goes to Swinging: The arm hits the door"

// Giulia has proposed going to Swinging, and Elena has objected.
fn with_objection() -> Team {
  team = Team()
  team.propose(team.giulia, place, swings, "Slowly")
  team.object(team.elena, place, "The arm hits the door")
  team
}

// Whether Marco is refused both ways, because of the objection.
fn is_held(team: Team, author: Str = "giulia") -> Bool {
  why = "Another engineer has objected."
  (team.agree(team.marco, place, author) fails e and e.message.starts_with(why))
    and (team.object(team.marco, place, "No.", author) fails e and e.message.starts_with(why))
}

fn objections(team: Team) -> List<Text> {
  cell = team.cell(place)
  cell.objections.map(it => "{it.engineer}: {it.version.outcome.words(cell.outline)}: {it.reason}")
}

// What the first screen has for Elena and Marco to review, and for Giulia to answer.
fn waiting(team: Team) -> (Int, Int, Int) {
  (summary(team.elena).to_review, summary(team.marco).to_review, summary(team.giulia).objections)
}

fn summary(person: TestClient) -> sequences.Summary { person.send(Server.sequences.list())[0] }

test "a full stop hands the proposal to the objector alone, whose agreement ends the objection"
    with test_tabs {
  play(() => {
    team = with_objection()
    expect waiting(team) == (0, 0, 1)
    team.revise(team.giulia, place, swings, "Slowly.")
    expect waiting(team) == (1, 0, 0) and is_held(team)

    marco = team.open_cell(team.marco, place)
    expect marco.texts(css(".answer h3"))
      == ["Proposed, and held by an objection", "Standing objection to"]
    expect not marco.is_visible("Agree") and not marco.is_visible("Object…")
    expect marco.is_visible("Dismiss this proposal")
    team.open_cell(team.elena, place).click("Agree")
    expect team.agreed() == [swings] and objections(team).is_empty()
  })
}

test "an objection outlasts an edit there and back, and the agreement of another outcome" {
  play(() => {
    team = with_objection()
    team.revise(team.giulia, place, :stays, "Slowly")
    expect waiting(team) == (1, 1, 0)
    team.revise(team.giulia, place, swings, "Slowly")
    expect waiting(team) == (1, 0, 0) and is_held(team)
    team.revise(team.giulia, place, :stays, "Slowly")
    team.agree(each(team.marco, team.elena), place)
    expect team.agreed() == [:stays] and objections(team) == [standing]
  })
}

test "it outlasts its proposal and a restart, and holds one that's made later" with test_tabs {
  play(() => {
    team = with_objection()
    if each(true, false) {
      team.dismiss(team.marco, place)
    } else {
      team.withdraw(team.giulia, place)
    }

    kill()
    start([])
    tab = team.open_cell(team.giulia, place)
    expect tab.is_visible("Unanswered. Nothing has been agreed.")
    expect tab.texts(css(".answer"))
      == ["Standing objection to Goes to Swinging elena objects: The arm hits the door"]

    team.propose(team.paolo, place, swings)
    team.rename(team.marco, swinging, "Swinging", "Parking")
    expect is_held(team, "paolo") and waiting(team) == (1, 0, 0)
    team.dismiss(team.marco, place, "paolo")
    expect objections(team) == ["elena: Goes to Parking: The arm hits the door"]
  })
}

test "it holds nothing at another combination, and changes nothing that's agreed" {
  play(() => {
    team = with_objection()
    team.settle(at_rest, change_asked, swings)
    team.agree(team.elena, place)
    team.propose(team.paolo, place, swings, "Quickly")
    team.object(team.elena, place, "Too fast", "paolo")
    expect team.agreed() == [swings, swings] and team.cell(place).agreement?.author == "giulia"
  })
}

test "objecting again replaces the reason, and it lasts until neither proposal is in dispute" {
  play(() => {
    team = with_objection()
    team.propose(team.paolo, place, swings, "Only with the guard down")
    team.object(team.elena, place, "It also hits the cable", "paolo")
    expect objections(team) == ["elena: Goes to Swinging: It also hits the cable"]
    expect waiting(team) == (0, 0, 1) and summary(team.paolo).objections == 1

    is_edited = each(true, false)
    if is_edited { team.revise(team.giulia, place, swings, "Slowly.") }
    team.agree(team.elena, place, "paolo")
    expect objections(team).is_empty() == is_edited and is_held(team) != is_edited
  })
}

test "the objector's own proposal of that outcome is held, and they can't agree to it" {
  play(() => {
    team = with_objection()
    team.propose(team.elena, place, swings)
    expect is_held(team, "elena") and waiting(team) == (1, 0, 1)
    expect team.agree(team.elena, place, "elena") fails e
      and e.message.starts_with("This is your own proposal")
  })
}

test "it goes with its target, which only an engineer may remove" with test_tabs {
  play(() => {
    team = with_objection()
    team.dismiss(team.marco, place)
    why = "An objection mentions this, so only a mechanical engineer can rename or remove it."
    giulia = team.open(team.giulia, "outline")
    giulia.click("Change Swinging")
    expect giulia.is_visible(why) and not giulia.is_visible("Remove…")
    expect not giulia.is_visible("Rename or describe")

    team.propose(team.paolo, place, swings)
    elena = team.open(team.elena, "outline")
    elena.click("Change Swinging")
    elena.click("Remove…")
    expect elena.is_visible("0 agreed outcomes, 1 proposal and 1 objection will go with it.")
    elena.click("Remove")
    cell = team.cell(place)
    expect cell.proposals.is_empty() and cell.objections.is_empty()
    expect cell.history.last()?.detail
      == "elena's objection to Goes to Swinging, since “Swinging” was removed"
  })
}

test "it goes with its state or its event too, and with no other" {
  play(() => {
    team = with_objection()
    team.remove(team.giulia, change_asked)
    team.giulia.send(Server.terms.set_rest(team.id, unclamping))
    removing =
      Server.terms.remove(team.id, Seen.of(team.usage(each(at_rest, door_opens, swinging))))
    for person in [copy team.giulia, signed_in("admin")] {
      expect person.send(removing) fails e and e.message.starts_with("An objection mentions this")
    }

    expect objections(team) == [standing]
    team.marco.send(removing)
    expect team.sheet().objected.is_empty()
  })
}

test "only an engineer changes the name or the note of what it mentions" {
  play(() => {
    team = with_objection()
    team.dismiss(team.marco, place)
    term = team.usage(each(at_rest, door_opens, swinging)).term
    typed = each(Wording { name: "Paused" }, Wording { name: term.name, note: "Nothing moves." })
    rewording = Server.terms.reword(team.id, term.id, Edit.of(Wording { name: term.name }, typed))
    for person in [copy team.giulia, signed_in("admin")] {
      expect person.send(rewording) fails e and e.message.starts_with("An objection mentions this")
    }

    expect team.marco.send(rewording) == typed
    team.rename(team.giulia, unclamping, "Unclamping", "Releasing")
  })
}

test "a state isn't removed if an objection has come to mention it since the engineer looked" {
  play(() => {
    team = Team()
    team.propose(team.giulia, place, swings)
    seen = Seen.of(team.usage(swinging))
    team.object(team.elena, place, "No.")
    expect team.marco.send(Server.terms.remove(team.id, seen)) fails e
      and e.code == "changed_elsewhere"
  })
}

test "agreeing to a rival leaves the objection, until its engineer lifts it" with test_tabs {
  play(() => {
    team = with_objection()
    team.propose(team.paolo, place, swings, "Only with the guard down")
    team.agree(team.elena, place, "paolo")
    expect waiting(team) == (0, 0, 1) and is_held(team)

    tab = team.open_cell(team.elena, place)
    tab.click("Lift…")
    tab.type("Why can it be lifted?", "The guard covers it")
    tab.click("Lift the objection")
    expect tab.texts(css(".answer h3")) == ["Agreed", "Proposed change"]
    expect team.cell(place).agreement?.author == "paolo" and waiting(team) == (1, 1, 0)
  })
}

test "another engineer only lifts it once the objector is disabled or no longer an engineer"
    with test_tabs {
  play(() => {
    (team, admin) = (with_objection(), signed_in("admin"))
    for person in [team.marco, team.giulia, admin] {
      expect team.lift(person, place) fails e and e.kind is :forbidden
    }

    tab = team.open_cell(team.marco, place)
    expect tab.has_text(css("aside"), "Only the engineer who objected can lift this")
    expect not tab.is_visible("Lift…")
    admin.send(
      each(
        Server.people.set_disabled(id_of("elena"), true),
        Server.people.set_role(id_of("elena"), :reader),
      )
    )

    for person in [team.giulia, admin] {
      expect team.lift(person, place) fails e and e.kind is :forbidden
    }

    expect is_held(team) and becomes_true(15s, () => tab.is_visible("Lift…"))
    tab.click("Lift…")
    tab.type("Why can it be lifted?", " ")
    tab.click("Lift the objection")
    expect tab.count(css(".field-error")) == 1 and objections(team) == [standing]
    tab.type("Why can it be lifted?", "The arm was shortened")
    tab.click("Lift the objection")
    expect team.open(admin, "history").texts(css("tbody td"))[1..4] == [
      "Lifted an objection",
      "elena's objection to Goes to Swinging: “The arm was shortened”",
      "marco",
    ]
    expect team.agreed().is_empty()
    tab.click("Agree")
    expect team.agreed() == [swings]
  })
}

test "what waited for the objector waits for every engineer, but only while the objector is away" {
  play(() => {
    (team, admin) = (with_objection(), signed_in("admin"))
    id = id_of("elena")
    (leaving, returning) = each(
      (Server.people.set_disabled(id, true), Server.people.set_disabled(id, false)),
      (Server.people.set_role(id, :admin), Server.people.set_role(id, :engineer)),
    )
    team.propose(team.paolo, place, swings)
    admin.send(leaving)
    expect summary(team.marco).to_review == 1 and is_held(team, "paolo")
    expect summary(team.giulia).to_review == 0 and summary(team.giulia).objections == 1
    admin.send(returning)
    expect summary(team.marco).to_review == 0 and summary(signed_in("elena")).to_review == 1
    expect team.lift(team.marco, place) fails e and e.kind is :forbidden
  })
}

test "a lift is refused if the objection has changed since it was shown" with test_tabs {
  play(() => {
    team = with_objection()
    (first, second) = (team.open_cell(team.elena, place), team.open_cell(team.elena, place))
    late = Server.decisions.lift(team.id, Seen.of(team.cell(place).objections[0].version), "OK")
    second.click("Lift…")
    second.type("Why can it be lifted?", "The door was moved")
    first.click("Object…")
    first.type("What's wrong with it?", "It also hits the cable")
    first.click("Send objection")
    expect becomes_true(15s, () => second.has_text(css("blockquote"), "It also hits the cable"))
    wait(5s)
    second.click("Lift the objection")
    expect team.elena.send(late) fails e and e.code == "changed_elsewhere"
    expect objections(team) == ["elena: Goes to Swinging: It also hits the cable"]

    // Nor does it lift a new objection that has the first one's words.
    team.lift(team.elena, place)
    expect team.elena.send(late) fails e and e.kind is :not_found
    team.object(team.elena, place, "The arm hits the door")
    expect team.elena.send(late) fails e and e.code == "changed_elsewhere"
  })
}

test "of an objection to one proposal and an agreement to its twin at once, just one succeeds" {
  play(() => {
    team = with_objection()
    team.propose(team.paolo, place, swings)
    team.lift(team.elena, place)
    (engineers, decided) = (
      [team.elena, team.marco],
      [
        Server.decisions.object(team.id, team.opened(place), "The arm hits the door"),
        Server.decisions.agree(team.id, team.opened(place, "paolo")),
      ],
    )
    simulate(only: [], () => {
      went_through = tasks.map_index(2, i => not (engineers[i].send(decided[i]) fails _))
      expect went_through[0] != went_through[1]
      expect objections(team).is_empty() == went_through[1]
      expect team.agreed().is_empty() == went_through[0]
    })
  })
}

test "it marks an agreed cell, and locks a new state, after its proposal is dismissed"
    with test_tabs {
  play(() => {
    team = cutter.ready_to_release()
    Team { id, giulia, marco, elena, .. } = team
    wording = Wording { name: "Paused" }
    paused = team.add(:state, wording.name)
    team.propose(giulia, cutter.restart, :goes_to(paused))
    team.object(marco, cutter.restart, "The arm is out.")
    team.dismiss(elena, cutter.restart)
    expect team.open(giulia, "grid").texts(css(".square"))[2] == "Stays Objection"

    typed = each(Wording { name: "Waiting" }, Wording { ..wording, note: "Nothing moves." })
    rewording = Server.terms.reword(id, paused, Edit.of(wording, typed))
    expect giulia.send(rewording) fails e and e.kind is :forbidden
    expect marco.send(rewording) == typed
  })
}
