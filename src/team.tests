// The people and the small sequence that most scenes begin with.
import calls { Edit, Seen }
import test_tabs { BrowserTab }
import server/scenarios { TestClient }
import ../share/design { Details, Name, Note }
import ../share/outcomes { Answer, Outcome, Place }
import ../share/sheet { Sheet, Usage }
import ../share/versions { Version }
import ./cells
import ./decisions
import ./people { invited }
import ./proposals
import ./sequences
import ./terms { Wording }

// The ids of the sequence's states, and then of its events.
pub const at_rest = 1
pub const unclamping = 2
pub const swinging = 3
pub const change_asked = 4
pub const door_opens = 5

pub const starting = Place { state: at_rest, event: change_asked }

// Giulia is a programmer, and Marco is a mechanical engineer. `id` is the sequence's.
pub data Team { giulia: TestClient, marco: TestClient, id: Text }

pub fn Team.new() -> Team {
  ((giulia, _), (marco, _)) = (invited("giulia", :programmer), invited("marco", :engineer))
  id = giulia.send(Server.sequences.start(Details { name: "Cutter change", machine: "VM 800" }))
  states: [Name] = ["Unclamping", "Swinging"]
  events: [Name] = ["Change asked", "Door opens"]
  for name in states {
    _ = giulia.send(Server.terms.add(id, :state, Wording { name }))
  }

  for name in events {
    _ = giulia.send(Server.terms.add(id, :event, Wording { name }))
  }

  Team { giulia, marco, id }
}

pub fn Team.sheet(self) -> Sheet { @giulia.send(Server.sequences.sheet(@id)) }

// Opens one of the sequence's screens.
pub fn Team.open(self, person: TestClient, screen: Str) -> BrowserTab {
  person.open_tab("/sequences/{@id}/{screen}")
}

pub fn Team.rename(self, person: TestClient, term_id: Int, from: Name, to: Name) {
  _ = person.send(
    Server.terms.reword(@id, term_id, Edit.of(Wording { name: from }, Wording { name: to }))
  )
}

pub fn Team.usage(self, term_id: Int) -> Usage {
  shown = @sheet()
  shown.usage(
    shown.outline.state(term_id) else shown.outline.event(term_id) else panic("no such term")
  )
}

pub fn Team.propose(self, person: TestClient, place: Place, outcome: Outcome) {
  person.send(Server.proposals.propose(@id, place, Answer { outcome }))
}

pub fn Team.revise(self, person: TestClient, place: Place, from: Outcome, to: Outcome) {
  change = Edit.of(Answer { outcome: from }, Answer { outcome: to })
  _ = person.send(Server.proposals.revise(@id, place, change))
}

// Opens a cell as the page would, and returns the version of the proposal that `author` has there.
pub fn Team.opened(self, place: Place, author: Str = "giulia") -> Seen<Version> {
  proposals = @marco.send(Server.cells.open(@id, place)).proposals
  Seen.of((proposals.first_where(it => it.author == author) else panic("no such proposal")).version)
}

// Giulia proposes, and Marco agrees.
pub fn Team.settle(self, state: Int, event: Int, outcome: Outcome, note: Note = "") {
  place = Place { state, event }
  @giulia.send(Server.proposals.propose(@id, place, Answer { outcome, note }))
  @marco.send(Server.decisions.agree(@id, @opened(place)))
}

pub fn Team.agreed(self) -> List<Outcome> { @sheet().agreed.map(it => it.answer.outcome) }
