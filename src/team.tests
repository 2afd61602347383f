// The four people of every scene, and all that they do to a sequence. `Team()` begins with a small
// sequence that has no proposals. door.tests and cutter.tests begin with others.
import calls { Edit, Seen }
import test_tabs { BrowserTab }
import extra/data_table
import server/scenarios { TestClient }
import ../share/design { Details, Kind, Name, Note, Remark }
import ../share/outcomes { Answer, Outcome, Place }
import ../share/sheet { Sheet, Usage }
import ../share/snapshot { Reason }
import ../share/versions { Version }
import ./cells { Cell, ShownProposal }
import ./columns { ColumnLine }
import ./decisions
import ./history { Deed }
import ./people { invited }
import ./proposals
import ./requests
import ./sequences
import ./terms { Wording }

// The ids of the small sequence's states, and then of its events.
pub const at_rest = 1
pub const unclamping = 2
pub const swinging = 3
pub const change_asked = 4
pub const door_opens = 5

pub const starting = Place { state: at_rest, event: change_asked }

// Giulia and Paolo are programmers, and Marco and Elena are engineers. `id` is the sequence's.
pub data Team {
  giulia: TestClient,
  paolo: TestClient,
  marco: TestClient,
  elena: TestClient,
  id: Text,
}

// `states` are those after "At rest".
pub fn Team.new(
  states: [Name] = ["Unclamping", "Swinging"],
  events: [Name] = ["Change asked", "Door opens"],
) -> Team {
  ((giulia, _), (paolo, _)) = (invited("giulia", :programmer), invited("paolo", :programmer))
  ((marco, _), (elena, _)) = (invited("marco", :engineer), invited("elena", :engineer))
  Team { giulia, paolo, marco, elena, id: "" }.with_sequence(states, events)
}

// The same people, at work on a sequence that Giulia has just started.
pub fn Team.with_sequence(self, states: [Name], events: [Name]) -> Team {
  id = @giulia.send(Server.sequences.start(Details { name: "Cutter change", machine: "VM 800" }))
  started = Team { ..self, id }
  for name in states { _ = started.add(:state, name) }
  for name in events { _ = started.add(:event, name) }
  started
}

// Reading

// Opens one of the sequence's screens.
pub fn Team.open(self, person: TestClient, screen: Str) -> BrowserTab {
  person.open_tab("/sequences/{@id}/{screen}")
}

pub fn Team.open_cell(self, person: TestClient, place: Place) -> BrowserTab {
  @open(person, "grid/{place.state}/{place.event}")
}

pub fn Team.sheet(self) -> Sheet { @giulia.send(Server.sequences.sheet(@id)) }

pub fn Team.agreed(self) -> List<Outcome> { @sheet().agreed.map(it => it.answer.outcome) }

pub fn Team.agreed_places(self) -> List<Place> { @sheet().agreed.map(it => it.place) }

// The cell as Marco is shown it.
pub fn Team.cell(self, place: Place) -> Cell { @marco.send(Server.cells.open(@id, place)) }

pub fn Team.deeds(self, place: Place) -> List<Deed> { @cell(place).history.map(line => line.deed) }

pub fn Team.column(self, person: TestClient, event: Int) -> List<ColumnLine> {
  person.send(Server.columns.open(@id, event)).lines
}

// States and events

// Giulia adds a state or an event, and this returns its id.
pub fn Team.add(self, kind: Kind, name: Name) -> Int {
  @giulia.send(Server.terms.add(@id, kind, Wording { name }))
}

pub fn Team.rename(self, person: TestClient, term_id: Int, from: Name, to: Name) {
  _ = person.send(
    Server.terms.reword(@id, term_id, Edit.of(Wording { name: from }, Wording { name: to }))
  )
}

pub fn Team.usage(self, term_id: Int) -> Usage {
  shown = @sheet()
  shown.usage(
    shown.outline.state(term_id) else shown.outline.event(term_id) else panic("no such term")
  )
}

pub fn Team.remove(self, person: TestClient, term_id: Int) {
  person.send(Server.terms.remove(@id, Seen.of(@usage(term_id))))
}

// Proposals. These and the decisions first open the cell, as the page would, and send what it has.

pub fn Team.propose(self, person: TestClient, place: Place, outcome: Outcome, note: Note = "") {
  person.send(Server.proposals.propose(@id, place, Answer { outcome, note }))
}

pub fn Team.revise(self, person: TestClient, place: Place, outcome: Outcome, note: Note = "") {
  change = Edit.of(@own_proposal(person, place).answer, Answer { outcome, note })
  _ = person.send(Server.proposals.revise(@id, place, change))
}

pub fn Team.withdraw(self, person: TestClient, place: Place) {
  revision = @own_proposal(person, place).version.revision
  person.send(Server.proposals.withdraw(@id, place, Seen.of(revision)))
}

fn Team.own_proposal(self, person: TestClient, place: Place) -> ShownProposal {
  shown = person.send(Server.cells.open(@id, place))
  shown.proposals.first_where(it => it.is_mine) else panic("they have no proposal there")
}

pub fn Team.comment(self, person: TestClient, place: Place, text: Remark) {
  person.send(Server.cells.comment(@id, place, text))
}

// Decisions

// The version of the proposal that `author` has there.
pub fn Team.opened(self, place: Place, author: Str = "giulia") -> Seen<Version> {
  shown = @cell(place)
  found = shown.proposals.first_where(it => it.author == author) else panic("no such proposal")
  Seen.of(found.version)
}

// The revision of what's agreed there.
pub fn Team.shown_agreement(self, place: Place) -> Seen<Int> {
  Seen.of(@cell(place).agreement?.revision else panic("nothing is agreed there"))
}

pub fn Team.agree(self, person: TestClient, place: Place, author: Str = "giulia") {
  person.send(Server.decisions.agree(@id, @opened(place, author)))
}

// Giulia proposes, and Marco agrees.
pub fn Team.settle(self, state: Int, event: Int, outcome: Outcome, note: Note = "") {
  place = Place { state, event }
  @propose(@giulia, place, outcome, note)
  @agree(@marco, place)
}

pub fn Team.object(self, person: TestClient, place: Place, reason: Remark, author: Str = "giulia") {
  person.send(Server.decisions.object(@id, @opened(place, author), reason))
}

pub fn Team.dismiss(self, person: TestClient, place: Place, author: Str = "giulia") {
  person.send(Server.decisions.dismiss(@id, @opened(place, author)))
}

// Lifts the first objection there.
pub fn Team.lift(self, person: TestClient, place: Place, reason: Remark = "The guard covers it") {
  person.send(Server.decisions.lift(@id, Seen.of(@cell(place).objections[0].version), reason))
}

pub fn Team.take_back(self, person: TestClient, place: Place, reason: Remark = "Unsafe.") {
  person.send(Server.decisions.take_back(@id, place, @shown_agreement(place), reason))
}

// Releases

// The design's count of edits, as the request form has it.
pub fn Team.shown_design(self) -> Seen<Int> {
  Seen.of(@giulia.send(Server.requests.prospect(@id)).edit_count)
}

// Returns the request's revision.
pub fn Team.request(self, person: TestClient, note: Note = "", reasons: [Reason] = []) -> Int {
  person.send(Server.requests.submit(@id, @shown_design(), note, reasons))
}

// Returns the release's number.
pub fn Team.sign(self, person: TestClient, revision: Int) -> Int {
  person.send(Server.requests.sign(@id, revision))
}

// Giulia requests a release, and Marco signs.
pub fn Team.release(self, note: Note = "", reasons: [Reason] = []) -> Int {
  @sign(@marco, @request(@giulia, note, reasons))
}

// Returns why a request by Giulia is refused.
pub fn Team.refusal(self, reasons: [Reason] = []) -> Text {
  _ = @request(@giulia, "", reasons) catch calls.CallError(error) { return error.message }
  panic("it was accepted")
}

// The history's lines about requests, oldest first.
pub fn Team.requests(self) -> List<Text> {
  query = data_table.Query { search: "request", page_size: 100 }
  lines = @marco.send(Server.history.search(@id, query)).rows.reversed()
  lines.map(it => "{it.actor} {it.deed.name} {it.detail}".trim())
}
