// Whether a design may be released. Requesting and signing both ask this.
import calls
import ../share/behavior { Behavior }
import ../share/design { Term }
import ../share/snapshot { Reason, Snapshot }
import ../share/traces { Trace }
import ../share/visible { can_be_seen }
import ./comparison
import ./comparison { Part }
import ./state { ObjectionKey, State, Walk }

// Refuses the call, and says all that's in the way.
pub fn check(db: State, id: Str, design: Snapshot, reasons: [Reason]) {
  claim succeeds == is_ready(db, id, design, reasons)

  var found = obstacles(db, id, design)
  missing = unexplained(design, reasons)
  if not missing.is_empty() {
    named = design.isolated(missing).map(it => "“{it.name}” {it.isolation.words}")
    found.push("A reason is needed, since {first_few(named)}.")
  }

  if not found.is_empty() { fail calls.invalid(found.join(" ")) }
}

pub spec fn is_ready(db: State, id: Str, design: Snapshot, reasons: [Reason]) -> Bool {
  is_clear(db, id, design) and is_explained(design, reasons)
}

// What has to be put right before a request, in which the reasons can then be given.
pub fn obstacles(db: State, id: Str, design: Snapshot) -> List<Text> {
  claim result.is_empty() == is_clear(db, id, design)

  var found = List<Text>()
  if design.outline.events.is_empty() { found.push("There's no event yet.") }

  blanks = design.unanswered().map(place => place.words(design.outline))
  if not blanks.is_empty() {
    count = blanks.size.with_noun("combination is", "combinations are")
    found.push("{count} unanswered: {first_few(blanks)}.")
  }

  walks = flagged_walks(db, id, design.behavior()).map(walk => "“{walk.name}”")
  if not walks.is_empty() {
    count = walks.size.with_noun("saved walk is", "saved walks are")
    found.push("{count} flagged: {first_few(walks)}.")
  }

  disputes = objections_to(db, id, design).map(((_, place, _, _)) => place.words(design.outline))
  if not disputes.is_empty() {
    found.push("An objection stands to what's agreed for {first_few(disputes)}.")
  }

  if db.latest_release(id) is some(latest) and not differs_from_release(db, id, latest, design) {
    found.push("Nothing has changed since release {latest}.")
  }

  found
}

pub spec fn is_clear(db: State, id: Str, design: Snapshot) -> Bool {
  not design.outline.events.is_empty()
    and design.is_answered()
    and keeps_walks(db, id, design.behavior())
    and every key: ObjectionKey { not is_to_agreed(db, id, design, key) }
    and if db.latest_release(id) is some(latest) {
      differs_from_release_spec(db, id, latest, design)
    }
}

pub fn differs_from_release(db: State, id: Str, number: Int, design: Snapshot) -> Bool {
  claim result == differs_from_release_spec(db, id, number, design)

  changed =
    db.releases.read((id, number), it => comparison.changed_parts(it.request.design, design))
  changed is some(parts) and not parts.is_empty()
}

pub spec fn differs_from_release_spec(db: State, id: Str, number: Int, design: Snapshot) -> Bool {
  db.releases.row((id, number)) is some(release)
    and any part: Part { comparison.is_changed(part, release.request.design, design) }
}

fn flagged_walks(db: State, id: Str, agreed: Behavior) -> List<Walk> {
  claim result.is_empty() == keeps_walks(db, id, agreed)

  db.walks_in(id)
    .map(((_, walk)) => walk)
    .filter(walk => Trace(agreed, walk.start, walk.events).ending() != walk.ending)
}

spec fn keeps_walks(db: State, id: Str, agreed: Behavior) -> Bool {
  every walk_id: Text {
    if db.walks.row((id, walk_id)) is some(walk) {
      agreed.ends_at(walk.start, walk.events) == walk.ending
    }
  }
}

fn objections_to(db: State, id: Str, design: Snapshot) -> List<ObjectionKey> {
  claim every key: ObjectionKey { result.has(key) == is_to_agreed(db, id, design, key) }

  db.objections_in(id).filter(
    ((_, place, outcome_key, _)) => design.agreed.get(place)?.answer.outcome
      == outcome_key.outcome()
  )
}

spec fn is_to_agreed(db: State, id: Str, design: Snapshot, key: ObjectionKey) -> Bool {
  (sequence_id, place, outcome_key, _) = key
  sequence_id == id
    and db.objections.row(key) is not none
    and design.agreed.get(place)?.answer.outcome == outcome_key.outcome()
}

// The states that need a reason, and have none that can be read.
pub fn unexplained(design: Snapshot, reasons: [Reason]) -> List<Term> {
  claim result.is_empty() == is_explained(design, reasons)

  design.cut_off().filter(state => not reasons.any(it => explains(it, state)))
}

pub spec fn is_explained(design: Snapshot, reasons: [Reason]) -> Bool {
  every state in design.cut_off() {
    any it in reasons { explains(it, state) }
  }
}

// Keeps one reason for each state that needs one.
pub fn needed(design: Snapshot, reasons: [Reason]) -> List<Reason> {
  claim is_explained(design, result) == is_explained(design, reasons)
  claim every it in result { reasons.has(it) }

  design.cut_off().filter_map(state => copy reasons.first_where(it => explains(it, state)))
}

fn explains(reason: Reason, state: Term) -> Bool {
  reason.state == state.id and can_be_seen(reason.text)
}

// There may be thousands.
fn first_few(items: [Text]) -> Text {
  if items.size <= 3 { return items.join(", ") }
  "{items[..3].join(", ")} and {(items.size - 3).with_commas()} more"
}
