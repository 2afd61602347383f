// A sequence that's ready to be released, and its four people.
import calls { Seen }
import extra/data_table
import server/scenarios { TestClient }
import ../share/design { Details, Note }
import ../share/outcomes { Place }
import ../share/snapshot { Reason }
import ./cells
import ./decisions
import ./history
import ./people { invited }
import ./requests
import ./sequences
import ./team { Team }
import ./terms { Wording }

// The ids of its states, and then of its events.
pub const at_rest = 1
pub const swinging = 2
pub const start = 3
pub const done = 4

// "Start" in "Swinging", which is agreed to stay.
pub const restart = Place { state: swinging, event: start }

// Giulia and Paolo are programmers, and Marco and Elena are engineers.
pub data Cutter {
  team: Team,
  id: Text,
  giulia: TestClient,
  giulia_id: Text,
  paolo: TestClient,
  marco: TestClient,
  elena: TestClient,
}

pub fn Cutter.new() -> Cutter {
  ((giulia, giulia_id), (paolo, _)) =
    (invited("giulia", :programmer), invited("paolo", :programmer))
  ((marco, _), (elena, _)) = (invited("marco", :engineer), invited("elena", :engineer))
  id = start_cutter_change(giulia, marco)
  Cutter { team: Team { giulia, marco, id }, id, giulia, giulia_id, paolo, marco, elena }
}

// The same people, with a second sequence like the first.
pub fn Cutter.another(self) -> Cutter {
  id = start_cutter_change(@giulia, @marco)
  Cutter { ..self, id, team: Team { ..@team, id } }
}

fn start_cutter_change(giulia: TestClient, marco: TestClient) -> Text {
  id = giulia.send(Server.sequences.start(Details { name: "Cutter change", machine: "VM 800" }))
  _ = giulia.send(Server.terms.add(id, :state, Wording { name: "Swinging" }))
  _ = giulia.send(Server.terms.add(id, :event, Wording { name: "Start" }))
  _ = giulia.send(Server.terms.add(id, :event, Wording { name: "Done" }))

  team = Team { giulia, marco, id }
  team.settle(at_rest, start, :goes_to(swinging))
  team.settle(at_rest, done, :cannot_happen, "Nothing is moving")
  team.settle(swinging, start, :stays)
  team.settle(swinging, done, :goes_to(at_rest))
  id
}

pub fn Cutter.take_back(self, person: TestClient, place: Place = restart) {
  agreement = person.send(Server.cells.open(@id, place)).agreement else panic("it's agreed")
  person.send(Server.decisions.take_back(@id, place, Seen.of(agreement.revision), "Unsafe."))
}

pub fn Cutter.shown(self) -> Seen<Int> {
  Seen.of(@giulia.send(Server.requests.prospect(@id)).edit_count)
}

pub fn Cutter.request(self, person: TestClient, note: Note = "", reasons: [Reason] = []) -> Int {
  person.send(Server.requests.submit(@id, @shown(), note, reasons))
}

pub fn Cutter.sign(self, person: TestClient, revision: Int) -> Int {
  person.send(Server.requests.sign(@id, revision))
}

// Giulia requests a release, and Marco signs.
pub fn Cutter.release(self, note: Note = "", reasons: [Reason] = []) -> Int {
  @sign(@marco, @request(@giulia, note, reasons))
}

// Returns why a request by Giulia is refused.
pub fn Cutter.refusal(self, reasons: [Reason] = []) -> Text {
  _ = @request(@giulia, "", reasons) catch calls.CallError(error) { return error.message }
  panic("it was accepted")
}

// The history's lines about requests, oldest first.
pub fn Cutter.requests(self) -> List<Text> {
  query = data_table.Query { search: "request", page_size: 100 }
  lines = @marco.send(Server.history.search(@id, query)).rows.reversed()
  lines.map(it => "{it.actor} {it.deed.name} {it.detail}".trim())
}
