// A sequence with a whole column of proposals, for "Door opens", and its four people.
import calls { Seen }
import server/scenarios { TestClient }
import ../share/design { Details, Name, Note }
import ../share/outcomes { Answer, Outcome, Place }
import ../share/versions { Version }
import ./cells
import ./columns
import ./columns { ColumnLine }
import ./history { Deed }
import ./people { invited }
import ./proposals
import ./sequences
import ./team { Team }
import ./terms { Wording }

// The ids of its states, and then of its events.
pub const at_rest = 1
pub const swinging = 2
pub const clamping = 3
pub const paused = 4
pub const start = 5
pub const door_opens = 6

pub fn door_in(state: Int) -> Place { Place { state, event: door_opens } }
pub fn start_in(state: Int) -> Place { Place { state, event: start } }

// Giulia and Paolo are programmers, and Marco and Elena are engineers. The proposals are Giulia's.
pub data Door {
  team: Team,
  id: Text,
  giulia: TestClient,
  paolo: TestClient,
  marco: TestClient,
  elena: TestClient,
}

pub fn Door.new() -> Door {
  (giulia, paolo) = (invited("giulia", :programmer).0, invited("paolo", :programmer).0)
  (marco, elena) = (invited("marco", :engineer).0, invited("elena", :engineer).0)
  id = giulia.send(Server.sequences.start(Details { name: "Cutter change", machine: "VM 800" }))
  states: [Name] = ["Swinging", "Clamping", "Paused"]
  events: [Name] = ["Start", "Door opens"]
  for name in states {
    _ = giulia.send(Server.terms.add(id, :state, Wording { name }))
  }

  for name in events {
    _ = giulia.send(Server.terms.add(id, :event, Wording { name }))
  }

  door = Door { team: Team { giulia, marco, id }, id, giulia, paolo, marco, elena }
  door.propose(giulia, start_in(at_rest), :goes_to(swinging))
  door.propose(giulia, door_in(at_rest), :stays)
  door.propose(giulia, door_in(swinging), :goes_to(paused), "Stop the arm")
  door.propose(giulia, door_in(clamping), :goes_to(paused), "Hold the drawbar")
  door.propose(giulia, door_in(paused), :stays)
  door
}

pub fn Door.propose(self, person: TestClient, place: Place, outcome: Outcome, note: Note = "") {
  person.send(Server.proposals.propose(@id, place, Answer { outcome, note }))
}

pub fn Door.lines(self, person: TestClient, event: Int = door_opens) -> List<ColumnLine> {
  person.send(Server.columns.open(@id, event)).lines
}

// What the page would send if every line were ticked.
pub fn Door.ticked(self) -> List<Version> { @lines(@marco).map(line => line.proposal.version) }

pub fn Door.withdraw(self, person: TestClient, place: Place) {
  own = @lines(person, place.event)
      .first_where(it => it.state.id == place.state and it.proposal.is_mine)
    else panic("there's none")
  person.send(Server.proposals.withdraw(@id, place, Seen.of(own.proposal.version.revision)))
}

pub fn Door.agreed(self) -> List<Place> { @team.sheet().agreed.map(it => it.place) }

pub fn Door.cell(self, place: Place) -> cells.Cell { @marco.send(Server.cells.open(@id, place)) }

pub fn Door.deeds(self, place: Place) -> List<Deed> { @cell(place).history.map(line => line.deed) }
