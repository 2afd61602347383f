// Plays generated reviews of one combination on the real server and on a plain model of NOTES.md,
// and compares them after each step. The proofs show that the rules are kept. This also shows that
// whatever they allow is accepted, and that the history tells the whole story.
import calls { Seen }
import server/scenarios { TestClient, kill, start }
import ../share/design { Name }
import ../share/outcomes { Outcome }
import ../share/versions { Version }
import ./account { signed_in }
import ./decisions
import ./history { Deed }
import ./main { play }
import ./people
import ./proposals
import ./sequences
import ./team { Team, starting, swinging }

with scenarios

// Giulia begins as a programmer, and the others as engineers.
type Person = giulia | marco | elena
type Choice = stay | swing
type Verdict = agree | agree_in_column | object | dismiss

type Step =
  | write(Person, Choice)  // They propose it, or edit their proposal to it.
  | withdraw(Person)
  | open
  | decide(Person, Verdict, author: Person)
  | lift(Person, Choice)
  | change_role(Person)  // An engineer becomes a programmer, or the other way round.
  | take_back(Person)
  | rename(Person)  // Swinging becomes Parking, or the other way round.
  | crash

// These say whether it's been objected to, and opened, since it was last written.
data Draft { choice: Choice, is_objected: Bool = false, is_read: Bool = false }

// `agreed` has the length of the history at the time, to tell one agreement from the next.
data Model {
  engineers: Set<Person> = Set.of([Person.marco, Person.elena]),
  drafts: Map<Person, Draft> = Map(),
  objectors: Map<Choice, Person> = Map(),
  agreed: (Choice, Int)? = none,
  target: Name = "Swinging",
  agreed_when_opened: (Choice, Int)? = none,
  target_when_opened: Name = "Swinging",
  history: List<(Text, Deed)> = [],
}

// Returns whether the step is allowed.
fn Model.take_step(edit self, step: Step) -> Bool {
  match step {
    :write(author, choice) => if @drafts.get(author)?.choice != choice {
      @history.push((author.name, if @drafts.has(author) { :revised } else { :proposed }))
      @drafts[author] = Draft { choice }
    }
    :withdraw(author) => {
      if @drafts.swap_remove(author) is none { return false }
      @history.push((author.name, :withdrew))
    }
    :open => {
      for _, edit draft in @drafts { draft.is_read = true }
      @agreed_when_opened = @agreed
      @target_when_opened = @target
    }
    :decide(person, verdict, author) => return @decide(person, verdict, author)
    :lift(person, choice) => {
      if not @may_lift(person, choice) { return false }
      _ = @objectors.swap_remove(choice)
      for _, edit draft in @drafts {
        if draft.choice == choice { draft.is_objected = false }
      }

      @history.push((person.name, :lifted))
    }
    :change_role(person) => if @engineers.has(person) {
      _ = @engineers.swap_remove(person)
    } else {
      _ = @engineers.add(person)
    }
    :take_back(person) => {
      if not @engineers.has(person) or @agreed is none { return false }
      @agreed = none
      @history.push((person.name, :took_back))
    }
    :rename(person) => {
      is_mentioned = @agreed is some((:swing, _)) or @objectors.has(:swing)
      if not @engineers.has(person) and is_mentioned { return false }
      @target = other_name(@target)
    }
    :crash => {}
  }

  true
}

fn Model.decide(edit self, person: Person, verdict: Verdict, author: Person) -> Bool {
  draft = copy @drafts.get(author) else return false
  is_reworded = draft.choice is :swing and @target != @target_when_opened
  if not @engineers.has(person)
      or not draft.is_read
      or is_reworded
      or @agreed != @agreed_when_opened {
    return false
  }

  objector = copy @objectors.get(draft.choice)
  may_judge = person != author and (objector is none or objector == person)
  match verdict {
    :agree | :agree_in_column if may_judge => {
      @agreed = (draft.choice, @history.size)
      _ = @drafts.swap_remove(author)
      if not @drafts.any((_, it) => it.choice == draft.choice and it.is_objected) {
        _ = @objectors.swap_remove(draft.choice)
      }

      @history.push((person.name, :agreed))
    }
    :object if may_judge => {
      @drafts[author].is_objected = true
      @objectors[draft.choice] = person
      @history.push((person.name, :objected))
    }
    :dismiss if objector is not none => {
      _ = @drafts.swap_remove(author)
      @history.push((person.name, :dismissed))
    }
    else => return false
  }

  true
}

fn Model.may_lift(self, person: Person, choice: Choice) -> Bool {
  objector = @objectors.get(choice) else return false
  @engineers.has(person) and (objector == person or not @engineers.has(objector))
}

// How many proposals wait for this person to review them, and to answer an objection.
fn Model.waiting_for(self, person: Person) -> (Int, Int) {
  to_review = @drafts.count((author, draft) => {
    if not @engineers.has(person) or draft.is_objected { return false }
    objector = @objectors.get(draft.choice) else return author != person
    objector == person or not @engineers.has(objector)
  })

  (to_review, if @drafts.get(person)?.is_objected == true { 1 } else { 0 })
}

fn other_name(name: Str) -> Name {
  if name == "Swinging" { "Parking" } else { "Swinging" }
}

fn Choice.outcome(self) -> Outcome {
  if self is :stay { :stays } else { :goes_to(swinging) }
}

// `opened` has the last version that was opened of each author's proposal.
data Review {
  team: Team,
  admin: TestClient,
  people: List<TestClient>,
  opened: Map<Text, Version> = Map(),
}

// Returns whether the server accepts the step.
fn Review.take_step(edit self, step: Step) -> Bool {
  (id, cell) = (copy @team.id, @team.cell(starting))
  {
    match step {
      :write(author, choice) => {
        person = @people[Int(author)]
        if cell.proposals.any(it => it.author == author.name) {
          @team.revise(person, starting, choice.outcome())
        } else {
          @team.propose(person, starting, choice.outcome())
        }
      }
      :withdraw(author) => {
        revision = cell.proposals.first_where(it => it.author == author.name)?.version.revision
        @people[Int(author)].send(Server.proposals.withdraw(id, starting, Seen.of(revision else 0)))
      }
      :open => for proposal in cell.proposals { @opened[proposal.author] = proposal.version }
      :decide(person, verdict, author) => {
        opened = Seen.of(@opened.get(author.name) else return false)
        engineer = @people[Int(person)]
        match verdict {
          :agree => engineer.send(Server.decisions.agree(id, opened))
          :agree_in_column => {
            ticked: List<Version> = [opened.value]
            newest_shown = cell.proposals.map(it => it.version.revision).max() else 0
            tally = engineer.send(
              Server.decisions.agree_column(id, starting.event, Seen.of(ticked), newest_shown)
            )
            return tally.agreed == [starting]
          }
          :object => engineer.send(Server.decisions.object(id, opened, "No."))
          :dismiss => engineer.send(Server.decisions.dismiss(id, opened))
        }
      }
      :lift(person, choice) => {
        objection = cell.objections.first_where(it => it.version.outcome == choice.outcome())
        shown = Seen.of(objection?.version else return false)
        @people[Int(person)].send(Server.decisions.lift(id, shown, "It's been seen to."))
      }
      :change_role(person) => {
        listed = @admin.send(Server.people.list()).first_where(it => it.name == person.name)
          else panic("they were invited")
        @admin.send(
          Server.people.set_role(
            listed.id,
            if listed.role is :engineer { :programmer } else { :engineer },
          )
        )
      }
      :take_back(person) => {
        revision = Seen.of(cell.agreement?.revision else 0)
        @people[Int(person)].send(Server.decisions.take_back(id, starting, revision, "No."))
      }
      :rename(person) => {
        name = cell.outline.state(swinging)?.name else panic("it's never removed")
        @team.rename(@people[Int(person)], swinging, name, other_name(name))
      }
      :crash => {
        kill()
        start([])
      }
    }
  } catch calls.CallError(refusal) {
    // A change that only `State.rules` stops is a bug, and gets another kind of error.
    expect refusal.kind is :forbidden | :not_found | :invalid
    return false
  }

  true
}

fn compare(steps: [Step]) {
  play(() => {
    team = Team()
    var review = Review {
      team,
      admin: signed_in("admin"),
      people: [team.giulia, team.marco, team.elena],
    }

    var model = Model {}
    for step in steps {
      expect review.take_step(step) == model.take_step(step)

      cell = team.cell(starting)
      expect cell.agreement?.answer.outcome == model.agreed.map(it => it.0.outcome())
      expect cell.history.map(line => (line.actor, line.deed)) == model.history
      expect cell.proposals.size == model.drafts.size
      for author, draft in model.drafts {
        shown = cell.proposals.first_where(it => it.author == author.name)
        expect shown?.answer.outcome == draft.choice.outcome()
        expect shown?.is_objected == draft.is_objected
        expect shown?.is_held == model.objectors.has(draft.choice)
      }

      for person in Person.all {
        summary = review.people[Int(person)].send(Server.sequences.list())[0]
        expect (summary.to_review, summary.objections) == model.waiting_for(person)
      }

      expect cell.objections.size == model.objectors.size
      for choice, objector in model.objectors {
        expect cell.objections.any(
          it => it.version.outcome == choice.outcome() and it.engineer == objector.name
        )
      }
    }
  })
}

type Steps = List<Step> where it.size <= 30

// Each begins with rival proposals that have been opened, so that most decisions have a chance.
test "the server agrees with a plain model of a review" (steps: Steps) {
  set_time_limit(3m)
  opening: List<Step> = [:write(:giulia, :swing), :write(:marco, :stay), :open]
  compare(opening + steps)
}

test "so it does once an objection holds two proposals" (steps: Steps) {
  set_time_limit(3m)
  opening: List<Step> = [
    :write(:giulia, :swing), :write(:marco, :swing), :open, :decide(:elena, :object, :giulia),
  ]
  compare(opening + steps)
}

// Generated steps seldom go this deep.
test "they agree on a long dispute" {
  compare([
    :write(:giulia, :swing), :write(:marco, :stay), :open,
    :decide(:marco, :object, :giulia), :crash, :decide(:elena, :object, :giulia),
    :write(:giulia, :swing), :decide(:elena, :agree, :giulia),
    :rename(:giulia), :rename(:elena), :decide(:marco, :agree, :giulia),
    :rename(:elena), :decide(:marco, :agree, :giulia),
    :rename(:giulia), :decide(:elena, :object, :marco),
    :take_back(:elena), :decide(:elena, :object, :marco),
    :decide(:marco, :dismiss, :marco), :withdraw(:marco),
  ])
}

test "they agree on an objection that outlasts its engineer" {
  compare([
    :write(:giulia, :swing), :write(:marco, :swing), :open,
    :decide(:elena, :object, :giulia), :decide(:elena, :agree, :marco), :lift(:marco, :swing),
    :write(:giulia, :stay), :write(:giulia, :swing), :open, :change_role(:elena), :crash,
    :lift(:elena, :swing), :decide(:marco, :agree, :giulia), :lift(:marco, :swing),
    :decide(:marco, :object, :giulia), :change_role(:elena), :decide(:elena, :dismiss, :giulia),
    :write(:elena, :swing), :open, :decide(:marco, :agree, :elena),
  ])
}
