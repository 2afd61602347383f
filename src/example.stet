// A cutter change to try the app on. Its outcomes are proposals by whoever asks for it, so an
// engineer still has to agree to each. It has gaps on purpose, for a review to find.
import server/backend { Tx }
import ../share/design { Details, Name, Note, Outline, Term }
import ../share/outcomes { Answer, Outcome, Place }
import ../share/visible { can_be_seen }
import ./access
import ./history
import ./proposals
import ./state { Sequence, State }

table Step   | title: Name          | note: Note {
  rest       | "At rest"            | "The cutter is clamped, and the arm is parked."
  orienting  | "Orienting spindle"  | "The spindle turns until its drive keys line up with the arm."
  unclamping | "Unclamping"         | "The arm holds both cutters while the drawbar releases."
  swinging   | "Arm swinging"       | "The arm pulls both cutters out, and turns half a circle."
  clamping   | "Clamping"           | "The drawbar grips the new cutter."
  paused     | "Paused"             | "The change has stopped before any cutter was loose."
  stopped    | "Stopped mid-change" | "The arm is somewhere in its travel, with loose cutters in it."
  jogging    | "Manual recovery"    | "A technician jogs the arm back to its park position."
}

table Happening | title: Name          | note: Note {
  requested     | "Change requested"   | "The part program calls M06."
  arrived       | "Position reached"   | "The moving axis reports that it's in position."
  switched      | "Drawbar switches"   | "The clamp sensor changes between clamped and released."
  door          | "Door opens"         | "The guard door's interlock opens."
  air           | "Air pressure drops" | "The supply falls below 5 bar."
  reset         | "Operator resets"    | ""
}

fn Step.id(self) -> Int { Int(self) + 1 }
fn Happening.id(self) -> Int { Step.all.size + Int(self) + 1 }

fn goes(to: Step, note: Note) -> Answer { Answer { outcome: :goes_to(to.id()), note } }
fn stays(note: Note) -> Answer { Answer { outcome: :stays, note } }
fn cannot(note: Note) -> Answer { Answer { outcome: :cannot_happen, note } }

// The first row that matches wins.
table suggestion(step: Step, happening: Happening) -> Answer? {
  :rest                                 | :requested    => goes(:orienting, "Stop the coolant, and orient the spindle.")
  :rest                                 | :arrived      => cannot("No axis of the changer is moving.")
  :rest                                 | :door         => stays("The machine's own interlock deals with it.")
  :rest                                 | :air          => stays("Warn the operator. Springs keep the cutter clamped.")
  :rest                                 | :reset        => stays("")
  :orienting                            | :arrived      => goes(:unclamping, "Grip both cutters, and release the drawbar.")
  :orienting                            | :door or :air => goes(:paused, "Brake the spindle.")
  :orienting                            | :reset        => goes(:rest, "Cancel the change.")
  :unclamping                           | :switched     => goes(:swinging, "Start the arm, with the taper's air blast on.")
  :swinging                             | :arrived      => goes(:clamping, "Seat the new cutter, and close the drawbar.")
  :clamping                             | :switched     => goes(:rest, "Park the arm, and let the program go on.")
  :unclamping or :swinging or :clamping | :door         => goes(:stopped, "Brake the arm, and keep its grippers locked.")
  :unclamping or :clamping              | :air          => goes(:stopped, "Raise alarm 2041.")
  :unclamping or :swinging or :clamping | :reset        => stays("A change that has begun has to finish.")
  :paused                               | :reset        => goes(:rest, "Only once the door is shut and the air is back.")
  :paused or :stopped                   | :door or :air => stays("")
  :paused or :stopped                   | :arrived      => cannot("The drives are switched off.")
  :jogging                              | :arrived      => goes(:rest, "Ask which cutter is in the spindle.")
  :jogging                              | :door         => stays("Jogging needs the enabling switch, so the door may be open.")
  _                                     | :requested    => stays("Refuse it with alarm 2010.")
  _                                     | _             => none
}

fn cutter_change() -> Sequence {
  claim can_be_seen(result.details.name) and can_be_seen(result.details.machine)

  states = Step.all.map(step => Term { id: step.id(), name: step.title, note: step.note })
  events = Happening.all.map(it => Term { id: it.id(), name: it.title, note: it.note })
  Sequence {
    details: Details {
      name: "Cutter change (example)",
      machine: "VM 800 machining center",
      purpose: "A double arm swaps the cutter in the spindle for the next one.",
    },
    outline: Outline { states, events, rest: Step.rest.id() },
    next_term_id: states.size + events.size + 1,
  }
}

export mutation start(edit db: State, edit tx: Tx) -> Text {
  access.permit(tx, :design)
  (id, sequence) = (tx.new_id(), cutter_change())
  db.sequences.insert(id, sequence)
  history.record(edit db, edit tx, id, :started, sequence.details.name, sequence.details.machine)
  for step in Step.all {
    invariant db.keeps_proposals_of(old db)
    invariant if (old db).is_valid() { db.is_valid() }

    for happening in Happening.all {
      invariant db.keeps_proposals_of(old db)
      invariant if (old db).is_valid() { db.is_valid() }

      answer = suggestion(step, happening) else continue
      place = Place { state: step.id(), event: happening.id() }
      proposals.add(edit db, edit tx, id, sequence.outline, place, answer)
    }
  }

  id
}
