// Plays generated edits, requests and signings on the real server and on a plain model of NOTES.md,
// and compares them after each step.
import calls { Seen }
import server/scenarios { TestClient, kill }
import ../share/design { Name }
import ../share/outcomes { Answer, Place }
import ../share/snapshot { Reason, Snapshot }
import ./cutter { at_rest, done, ready_to_release, restart, start, swinging }
import ./decisions
import ./main { play }
import ./releases
import ./requests
import ./sequences
import ./team { Team }
import ./terms

with scenarios

// Giulia is a programmer, and the others are engineers.
type Person = giulia | marco | elena

// What "Start" or "Done" does in "Swinging". "Start" always leads there from rest.
type Event = start | done
type Choice = stay | alarm | go_back

type Step =
  | settle(Event, Choice)  // Giulia proposes it, and Marco agrees.
  | take_back(Event)
  | rename  // Swinging becomes Clamping, or the other way round.
  | reorder
  | dispute  // Marco objects to staying at "Start", or lifts that objection.
  | request(Person, has_reason: Bool)
  | open
  | sign(Person)
  | decline(Person)
  | withdraw(Person)
  | crash

data Design { name: Name = "Swinging", answers: List<Choice?> = [:stay, :go_back] }

fn Design.changes_to(self, later: Design) -> Int {
  [@name != later.name, @answers[0] != later.answers[0], @answers[1] != later.answers[1]].count(
    is_changed => is_changed
  )
}

// `is_opened` says that the open request is the one that was last opened.
data Model {
  design: Design = Design {},
  is_disputed: Bool = false,
  author: Person? = none,
  is_opened: Bool = false,
  releases: List<Design> = [],
  history: List<Text> = [],
}

// Returns whether the step is allowed.
fn Model.take_step(edit self, step: Step) -> Bool {
  match step {
    :settle(event, choice) => {
      if event is :start and choice is not :go_back { @is_disputed = false }
      @design.answers[Int(event)] = choice
      @end("marco lapsed")
    }
    :take_back(event) => {
      if @design.answers[Int(event)].take() is none { return false }
      @end("marco lapsed")
    }
    :rename => {
      @design.name = other_name(@design.name)
      @end("marco lapsed")
    }
    :dispute => @is_disputed = not @is_disputed
    :request(person, has_reason) => {
      is_trap = not @design.answers.has(:go_back)
      if @author is not none or not @is_ready() or (is_trap and not has_reason) { return false }
      (@author, @is_opened) = (person, false)
      @history.push("{person.name} requested")
    }
    :open => @is_opened = @author is not none
    :sign(person) => {
      if not @is_opened or person is :giulia or @author == person or not @is_ready() {
        return false
      }

      @releases.push(@design)
      @end("{person.name} signed")
    }
    :decline(person) => {
      if not @is_opened or person is :giulia { return false }
      @end("{person.name} declined")
    }
    :withdraw(person) => {
      if not @is_opened or @author != person { return false }
      @end("{person.name} withdrew_request")
    }
    :reorder | :crash => {}
  }

  true
}

fn Model.is_ready(self) -> Bool {
  @design.answers.all(answer => answer is not none)
    and not (@is_disputed and @design.answers[0] is some(:stay | :alarm))
    and @releases.last() != @design
}

fn Model.end(edit self, line: Str) {
  if @author.take() is not none { @history.push(line) }
  @is_opened = false
}

fn other_name(name: Str) -> Name {
  if name == "Swinging" { "Clamping" } else { "Swinging" }
}

fn Event.place(self) -> Place {
  Place { state: swinging, event: if self is :start { start } else { done } }
}

table answer_for(choice: Choice) -> Answer {
  :stay    => Answer { outcome: :stays }
  :alarm   => Answer { outcome: :stays, note: "Raise alarm 2010" }
  :go_back => Answer { outcome: :goes_to(at_rest) }
}

fn is_design(saved: Snapshot, design: Design) -> Bool {
  saved.outline.name_of(swinging) == design.name and Event.all.all(event => {
    saved.agreed.get(event.place())?.answer == design.answers[Int(event)].map(answer_for)
  })
}

// `opened` is the revision of the request that was last opened.
data Played { team: Team, people: List<TestClient>, opened: Int = 0 }

// Returns whether the server accepts the step.
fn Played.take_step(edit self, step: Step) -> Bool {
  team = copy @team
  Team { id, giulia, marco, .. } = team
  {
    match step {
      :settle(event, choice) => {
        Answer { outcome, note } = answer_for(choice)
        team.settle(swinging, event.place().event, outcome, note)
      }
      :take_back(event) => {
        revision = team.cell(event.place()).agreement?.revision else 0
        marco.send(Server.decisions.take_back(id, event.place(), Seen.of(revision), "No."))
      }
      :rename => {
        name = team.usage(swinging).term.name
        team.rename(marco, swinging, name, other_name(name))
      }
      :reorder => giulia.send(Server.terms.move(id, team.sheet().outline.events[0].id, none))
      :dispute => if team.cell(restart).objections is [_] {
        team.lift(marco, restart)
      } else {
        team.propose(giulia, restart, :stays)
        team.object(marco, restart, "No.")
        team.dismiss(marco, restart)
      }
      :request(person, has_reason) => {
        reason = Reason { state: if has_reason { swinging } else { at_rest }, text: "It's bolted." }
        _ = team.request(@people[Int(person)], "", [reason])
      }
      :open => @opened = marco.send(Server.requests.pending(id))?.revision else @opened
      :sign(person) => _ = team.sign(@people[Int(person)], @opened)
      :decline(person) => @people[Int(person)].send(Server.requests.decline(id, @opened, "No."))
      :withdraw(person) => @people[Int(person)].send(Server.requests.withdraw(id, @opened))
      :crash => {
        kill()
        scenarios.start([])
      }
    }
  } catch calls.CallError(refusal) {
    // A change that only `State.rules` stops is a bug, and gets another kind of error.
    expect refusal.kind is :forbidden | :not_found | :invalid
    return false
  }

  true
}

fn compare(steps: [Step]) {
  play(() => {
    team = ready_to_release()
    (id, marco) = (team.id, team.marco)
    var played = Played { team, people: [team.giulia, marco, team.elena] }, model = Model {}
    for step in steps {
      expect played.take_step(step) == model.take_step(step)

      for person in Person.all {
        status = played.people[Int(person)].send(Server.sequences.list())[0].release
        expect (status.latest else 0) == model.releases.size
        expect status.has_changed == (model.releases.last() is some(it) and it != model.design)
        expect status.awaits_me
          == (person is not :giulia and model.author is some(author) and author != person)
      }

      for i, released in model.releases {
        expect is_design(marco.send(Server.releases.open(id, i + 1)).design, released)
        next = model.releases.get(i + 1)
        found = marco.send(Server.releases.compare(id, i + 1, next.map(_ => i + 2)))
        expect found.changes.size == released.changes_to(next else model.design)
      }
    }

    expect team.requests().map(line => line.words().list()[..2].join(" ")) == model.history
  })
}

type Steps = List<Step> where it.size <= 20

// Generated steps seldom get as far as a signing, so these try one after each of their first few.
test "the server agrees with a plain model of releasing" (steps: Steps, tries: Count) {
  set_time_limit(3m)
  var all: List<Step> = [:request(:giulia, false), :open]
  for i, step in steps {
    all.push(step)
    if i < tries { all.extend([:sign(:elena), :request(:marco, true), :open]) }
  }

  compare(all)
}

type Count = Int where 0 <= it <= 4

test "they agree on a long life" {
  compare([
    :request(:marco, false), :sign(:elena), :open, :sign(:marco), :dispute, :sign(:elena), :crash,
    :dispute, :reorder, :sign(:elena), :request(:giulia, true), :rename, :request(:giulia, false),
    :sign(:elena), :open, :settle(:done, :alarm), :sign(:marco), :request(:giulia, false),
    :request(:giulia, true), :open, :sign(:marco), :take_back(:start), :request(:elena, true),
    :settle(:start, :go_back), :request(:elena, false), :open, :withdraw(:marco), :decline(:elena),
  ])
}
