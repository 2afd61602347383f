// Scenes of an objection's life, from the moment that it's made.
import calls { Edit, Seen }
import tasks
import test_tabs { BrowserTab, css }
import server/scenarios { TestClient, becomes_true, kill, start, wait }
import ../share/design { Note, Remark }
import ../share/outcomes { Answer, Outcome, Place }
import ./account { signed_in }
import ./cells
import ./cutter
import ./decisions
import ./main { play }
import ./people
import ./people { id_of }
import ./proposals
import ./sequences
import ./team { Team, at_rest, change_asked, door_opens, swinging, unclamping }
import ./terms { Wording }

with scenarios

const place = Place { state: at_rest, event: door_opens }
const swings = Outcome.goes_to(swinging)
const standing = "elena: Goes to Swinging: The arm hits the door"

// Giulia has proposed going to Swinging, and Elena has objected. Paolo is another programmer.
data Dispute { team: Team, elena: TestClient, elena_id: Text, paolo: TestClient }

fn Dispute.new() -> Dispute {
  team = Team()
  dispute = Dispute { team, elena: team.elena, elena_id: id_of("elena"), paolo: team.paolo }
  dispute.propose(dispute.team.giulia, "Slowly")
  dispute.object(dispute.elena, "The arm hits the door")
  dispute
}

fn Dispute.propose(self, person: TestClient, note: Note = "") {
  person.send(Server.proposals.propose(@team.id, place, Answer { outcome: swings, note }))
}

fn Dispute.revise(self, outcome: Outcome, note: Note = "Slowly") {
  saved = copy (@cell().proposals.first_where(it => it.is_mine) else panic("it's open")).answer
  change = Edit.of(saved, Answer { outcome, note })
  _ = @team.giulia.send(Server.proposals.revise(@team.id, place, change))
}

fn Dispute.object(self, person: TestClient, reason: Remark, author: Str = "giulia") {
  person.send(Server.decisions.object(@team.id, @team.opened(place, author), reason))
}

fn Dispute.agree(self, person: TestClient, author: Str = "giulia") {
  person.send(Server.decisions.agree(@team.id, @team.opened(place, author)))
}

fn Dispute.lift(self, person: TestClient, reason: Remark = "The guard covers it") {
  person.send(Server.decisions.lift(@team.id, Seen.of(@cell().objections[0].version), reason))
}

// Whether Marco is refused both ways, because of the objection.
fn Dispute.holds(self, author: Str = "giulia") -> Bool {
  why = "Another engineer has objected."
  (@agree(@team.marco, author) fails e and e.message.starts_with(why))
    and (@object(@team.marco, "No.", author) fails e and e.message.starts_with(why))
}

fn Dispute.cell(self) -> cells.Cell { @team.giulia.send(Server.cells.open(@team.id, place)) }

fn Dispute.objections(self) -> List<Text> {
  cell = @cell()
  cell.objections.map(it => "{it.engineer}: {it.version.outcome.words(cell.outline)}: {it.reason}")
}

// What the first screen has for Elena and Marco to review, and for Giulia to answer.
fn Dispute.waiting(self) -> (Int, Int, Int) {
  (summary(@elena).to_review, summary(@team.marco).to_review, summary(@team.giulia).objections)
}

fn summary(person: TestClient) -> sequences.Summary { person.send(Server.sequences.list())[0] }

fn Dispute.open(self, person: TestClient) -> BrowserTab {
  @team.open(person, "grid/{at_rest}/{door_opens}")
}

test "a full stop hands the proposal to the objector alone, whose agreement ends the objection"
    with test_tabs {
  play(() => {
    dispute = Dispute()
    expect dispute.waiting() == (0, 0, 1)
    dispute.revise(swings, "Slowly.")
    expect dispute.waiting() == (1, 0, 0) and dispute.holds()

    marco = dispute.open(dispute.team.marco)
    expect marco.texts(css(".answer h3"))
      == ["Proposed, and held by an objection", "Standing objection to"]
    expect not marco.is_visible("Agree") and not marco.is_visible("Object…")
    expect marco.is_visible("Dismiss this proposal")
    dispute.open(dispute.elena).click("Agree")
    expect dispute.team.agreed() == [swings] and dispute.objections().is_empty()
  })
}

test "an objection outlasts an edit there and back, and the agreement of another outcome" {
  play(() => {
    dispute = Dispute()
    dispute.revise(:stays)
    expect dispute.waiting() == (1, 1, 0)
    dispute.revise(swings)
    expect dispute.waiting() == (1, 0, 0) and dispute.holds()
    dispute.revise(:stays)
    dispute.agree(each(dispute.team.marco, dispute.elena))
    expect dispute.team.agreed() == [:stays] and dispute.objections() == [standing]
  })
}

test "it outlasts its proposal and a restart, and holds one that's made later" with test_tabs {
  play(() => {
    dispute = Dispute()
    (team, opened) = (dispute.team, dispute.team.opened(place))
    if each(true, false) {
      team.marco.send(Server.decisions.dismiss(team.id, opened))
    } else {
      team.giulia.send(Server.proposals.withdraw(team.id, place, Seen.of(opened.value.revision)))
    }

    kill()
    start([])
    tab = dispute.open(team.giulia)
    expect tab.is_visible("Unanswered. Nothing has been agreed.")
    expect tab.texts(css(".answer"))
      == ["Standing objection to Goes to Swinging elena objects: The arm hits the door"]

    dispute.propose(dispute.paolo)
    team.rename(team.marco, swinging, "Swinging", "Parking")
    expect dispute.holds("paolo") and dispute.waiting() == (1, 0, 0)
    team.marco.send(Server.decisions.dismiss(team.id, team.opened(place, "paolo")))
    expect dispute.objections() == ["elena: Goes to Parking: The arm hits the door"]
  })
}

test "it holds nothing at another combination, and changes nothing that's agreed" {
  play(() => {
    dispute = Dispute()
    dispute.team.settle(at_rest, change_asked, swings)
    dispute.agree(dispute.elena)
    dispute.propose(dispute.paolo, "Quickly")
    dispute.object(dispute.elena, "Too fast", "paolo")
    expect dispute.team.agreed() == [swings, swings]
      and dispute.cell().agreement?.author == "giulia"
  })
}

test "objecting again replaces the reason, and it lasts until neither proposal is in dispute" {
  play(() => {
    dispute = Dispute()
    dispute.propose(dispute.paolo, "Only with the guard down")
    dispute.object(dispute.elena, "It also hits the cable", "paolo")
    expect dispute.objections() == ["elena: Goes to Swinging: It also hits the cable"]
    expect dispute.waiting() == (0, 0, 1) and summary(dispute.paolo).objections == 1

    is_edited = each(true, false)
    if is_edited { dispute.revise(swings, "Slowly.") }
    dispute.agree(dispute.elena, "paolo")
    expect dispute.objections().is_empty() == is_edited and dispute.holds() != is_edited
  })
}

test "the objector's own proposal of that outcome is held, and they can't agree to it" {
  play(() => {
    dispute = Dispute()
    dispute.propose(dispute.elena)
    expect dispute.holds("elena") and dispute.waiting() == (1, 0, 1)
    expect dispute.agree(dispute.elena, "elena") fails e
      and e.message.starts_with("This is your own proposal")
  })
}

test "it goes with its target, which only an engineer may remove" with test_tabs {
  play(() => {
    dispute = Dispute()
    team = dispute.team
    team.marco.send(Server.decisions.dismiss(team.id, team.opened(place)))
    why = "An objection mentions this, so only a mechanical engineer can rename or remove it."
    giulia = team.open(team.giulia, "outline")
    giulia.click("Change Swinging")
    expect giulia.is_visible(why) and not giulia.is_visible("Remove…")
    expect not giulia.is_visible("Rename or describe")

    dispute.propose(dispute.paolo)
    elena = team.open(dispute.elena, "outline")
    elena.click("Change Swinging")
    elena.click("Remove…")
    expect elena.is_visible("0 agreed outcomes, 1 proposal and 1 objection will go with it.")
    elena.click("Remove")
    cell = dispute.cell()
    expect cell.proposals.is_empty() and cell.objections.is_empty()
    expect cell.history.last()?.detail
      == "elena's objection to Goes to Swinging, since “Swinging” was removed"
  })
}

test "it goes with its state or its event too, and with no other" {
  play(() => {
    dispute = Dispute()
    team = dispute.team
    team.giulia.send(Server.terms.remove(team.id, Seen.of(team.usage(change_asked))))
    team.giulia.send(Server.terms.set_rest(team.id, unclamping))
    removing =
      Server.terms.remove(team.id, Seen.of(team.usage(each(at_rest, door_opens, swinging))))
    for person in [copy team.giulia, signed_in("admin")] {
      expect person.send(removing) fails e and e.message.starts_with("An objection mentions this")
    }

    expect dispute.objections() == [standing]
    team.marco.send(removing)
    expect team.sheet().objected.is_empty()
  })
}

test "only an engineer changes the name or the note of what it mentions" {
  play(() => {
    dispute = Dispute()
    team = dispute.team
    team.marco.send(Server.decisions.dismiss(team.id, team.opened(place)))
    term = team.usage(each(at_rest, door_opens, swinging)).term
    typed = each(Wording { name: "Paused" }, Wording { name: term.name, note: "Nothing moves." })
    rewording = Server.terms.reword(team.id, term.id, Edit.of(Wording { name: term.name }, typed))
    for person in [copy team.giulia, signed_in("admin")] {
      expect person.send(rewording) fails e and e.message.starts_with("An objection mentions this")
    }

    expect team.marco.send(rewording) == typed
    team.rename(team.giulia, unclamping, "Unclamping", "Releasing")
  })
}

test "a state isn't removed if an objection has come to mention it since the engineer looked" {
  play(() => {
    team = Team()
    team.propose(team.giulia, place, swings)
    seen = Seen.of(team.usage(swinging))
    team.elena.send(Server.decisions.object(team.id, team.opened(place), "No."))
    expect team.marco.send(Server.terms.remove(team.id, seen)) fails e
      and e.code == "changed_elsewhere"
  })
}

test "agreeing to a rival leaves the objection, until its engineer lifts it" with test_tabs {
  play(() => {
    dispute = Dispute()
    dispute.propose(dispute.paolo, "Only with the guard down")
    dispute.agree(dispute.elena, "paolo")
    expect dispute.waiting() == (0, 0, 1) and dispute.holds()

    tab = dispute.open(dispute.elena)
    tab.click("Lift…")
    tab.type("Why can it be lifted?", "The guard covers it")
    tab.click("Lift the objection")
    expect tab.texts(css(".answer h3")) == ["Agreed", "Proposed change"]
    expect dispute.cell().agreement?.author == "paolo" and dispute.waiting() == (1, 1, 0)
  })
}

test "another engineer only lifts it once the objector is disabled or no longer an engineer"
    with test_tabs {
  play(() => {
    (dispute, admin) = (Dispute(), signed_in("admin"))
    team = dispute.team
    for person in [team.marco, team.giulia, admin] {
      expect dispute.lift(person) fails e and e.kind is :forbidden
    }

    tab = dispute.open(team.marco)
    expect tab.has_text(css("aside"), "Only the engineer who objected can lift this")
    expect not tab.is_visible("Lift…")
    admin.send(
      each(
        Server.people.set_disabled(dispute.elena_id, true),
        Server.people.set_role(dispute.elena_id, :reader),
      )
    )

    for person in [team.giulia, admin] {
      expect dispute.lift(person) fails e and e.kind is :forbidden
    }

    expect dispute.holds() and becomes_true(15s, () => tab.is_visible("Lift…"))
    tab.click("Lift…")
    tab.type("Why can it be lifted?", " ")
    tab.click("Lift the objection")
    expect tab.count(css(".field-error")) == 1 and dispute.objections() == [standing]
    tab.type("Why can it be lifted?", "The arm was shortened")
    tab.click("Lift the objection")
    expect team.open(admin, "history").texts(css("tbody td"))[1..4] == [
      "Lifted an objection",
      "elena's objection to Goes to Swinging: “The arm was shortened”",
      "marco",
    ]
    expect team.agreed().is_empty()
    tab.click("Agree")
    expect team.agreed() == [swings]
  })
}

test "what waited for the objector waits for every engineer, but only while the objector is away" {
  play(() => {
    (dispute, admin) = (Dispute(), signed_in("admin"))
    (team, id) = (dispute.team, dispute.elena_id)
    (leaving, returning) = each(
      (Server.people.set_disabled(id, true), Server.people.set_disabled(id, false)),
      (Server.people.set_role(id, :admin), Server.people.set_role(id, :engineer)),
    )
    dispute.propose(dispute.paolo)
    admin.send(leaving)
    expect summary(team.marco).to_review == 1 and dispute.holds("paolo")
    expect summary(team.giulia).to_review == 0 and summary(team.giulia).objections == 1
    admin.send(returning)
    expect summary(team.marco).to_review == 0 and summary(signed_in("elena")).to_review == 1
    expect dispute.lift(team.marco) fails e and e.kind is :forbidden
  })
}

test "a lift is refused if the objection has changed since it was shown" with test_tabs {
  play(() => {
    dispute = Dispute()
    (first, second) = (dispute.open(dispute.elena), dispute.open(dispute.elena))
    late =
      Server.decisions.lift(dispute.team.id, Seen.of(dispute.cell().objections[0].version), "OK")
    second.click("Lift…")
    second.type("Why can it be lifted?", "The door was moved")
    first.click("Object…")
    first.type("What's wrong with it?", "It also hits the cable")
    first.click("Send objection")
    expect becomes_true(15s, () => second.has_text(css("blockquote"), "It also hits the cable"))
    wait(5s)
    second.click("Lift the objection")
    expect dispute.elena.send(late) fails e and e.code == "changed_elsewhere"
    expect dispute.objections() == ["elena: Goes to Swinging: It also hits the cable"]

    // Nor does it lift a new objection that has the first one's words.
    dispute.lift(dispute.elena)
    expect dispute.elena.send(late) fails e and e.kind is :not_found
    dispute.object(dispute.elena, "The arm hits the door")
    expect dispute.elena.send(late) fails e and e.code == "changed_elsewhere"
  })
}

test "of an objection to one proposal and an agreement to its twin at once, just one succeeds" {
  play(() => {
    dispute = Dispute()
    dispute.propose(dispute.paolo)
    dispute.lift(dispute.elena)
    team = dispute.team
    (engineers, decided) = (
      [dispute.elena, team.marco],
      [
        Server.decisions.object(team.id, team.opened(place), "The arm hits the door"),
        Server.decisions.agree(team.id, team.opened(place, "paolo")),
      ],
    )
    simulate(only: [], () => {
      went_through = tasks.map_index(2, i => not (engineers[i].send(decided[i]) fails _))
      expect went_through[0] != went_through[1]
      expect dispute.objections().is_empty() == went_through[1]
      expect team.agreed().is_empty() == went_through[0]
    })
  })
}

test "it marks an agreed cell, and locks a new state, after its proposal is dismissed"
    with test_tabs {
  play(() => {
    team = cutter.ready_to_release()
    Team { id, giulia, marco, elena, .. } = team
    wording = Wording { name: "Paused" }
    paused = giulia.send(Server.terms.add(id, :state, wording))
    team.propose(giulia, cutter.restart, :goes_to(paused))
    marco.send(Server.decisions.object(id, team.opened(cutter.restart), "The arm is out."))
    elena.send(Server.decisions.dismiss(id, team.opened(cutter.restart)))
    expect team.open(giulia, "grid").texts(css(".square"))[2] == "Stays Objection"

    typed = each(Wording { name: "Waiting" }, Wording { ..wording, note: "Nothing moves." })
    rewording = Server.terms.reword(id, paused, Edit.of(wording, typed))
    expect giulia.send(rewording) fails e and e.kind is :forbidden
    expect marco.send(rewording) == typed
  })
}
