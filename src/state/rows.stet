// The types of the saved rows, and of their keys. A key is a tuple, since a table can only be read
// by the first parts of one. Take it apart by name, as in `(id, place, author_id) = key`, where
// `id` is always the sequence's.
part of state

// A form shows the message that follows each `where`.
pub type UserName = Text
  where not it.is_blank() and it.char_count() <= 100, "Enter a name of up to 100 characters."

pub data Sequence {
  details: Details,
  outline: Outline,
  next_term_id: Int,
  is_archived: Bool = false,
}

pub fn Sequence.new(details: Details) -> Sequence {
  outline = Outline { states: [Term { id: 1, name: "At rest" }], events: [], rest: 1 }
  Sequence { details, outline, next_term_id: 2 }
}

pub fn Sequence.with_terms(self, kind: Kind, terms: [Term]) -> Sequence {
  Sequence { ..self, outline: @outline.with_terms(kind, terms) }
}

// A proposal is keyed by its sequence, its place and its author's id.
pub type ProposalKey = (Text, Place, Text)

// Each edit gets a new `revision`, which no other proposal has ever had. `names` are those of
// its last edit, and are none if that was before they were kept.
pub data Proposal {
  answer: Answer,
  revision: Int,
  at: Moment,
  names: Names? = none,

  // An objection used to be kept on its proposal. Only old_objections.stet uses this now.
  old_objection: OldObjection? = none,
}

pub Proposal is store.Row { old_objection as "objection" }

// An outcome as part of a key, which can't hold a variant. These numbers are saved.
pub data OutcomeKey { kind: Int, target: Int = 0 }

pub OutcomeKey is Ordered

pub fn OutcomeKey.new(outcome: Outcome) -> OutcomeKey {
  claim result.outcome() == outcome

  match outcome {
    :goes_to(target) => OutcomeKey { kind: 0, target }
    :stays => OutcomeKey { kind: 1 }
    :cannot_happen => OutcomeKey { kind: 2 }
  }
}

pub fn OutcomeKey.outcome(self) -> Outcome {
  match @kind {
    0 => :goes_to(@target)
    1 => :stays
    else => :cannot_happen
  }
}

// An objection is keyed by its sequence, its place, its outcome and its engineer's id.
pub type ObjectionKey = (Text, Place, OutcomeKey, Text)

// It gets a new `revision` each time that it's made. `objected_to` has the revisions of the
// proposals that its engineer objected to, so a proposal that's edited is no longer among them.
pub data Objection { reason: Text, revision: Int, objected_to: List<Int> }

// An agreement is keyed by its sequence and its place, so a combination can't have two.
pub type AgreementKey = (Text, Place)

pub data Agreement {
  answer: Answer,
  revision: Int,
  author_id: Text,
  engineer_id: Text,
  at: Moment,
  names: Names? = none,
}

// The outcome under the names that its author saw, or none if nothing is known to have been
// renamed.
pub fn Agreement.as_proposed(self, outline: Outline, place: Place) -> Text? {
  claim (result is none)
    == (@names is none or @names == outcomes.names(outline, place, @answer.outcome))
  claim if result is some(words) and @names is some(it) {
    words.starts_with("“{it.event}” in “{it.state}”: ")
      and if @answer.outcome is :goes_to(_) { words.ends_with("Goes to {it.target}") }
  }

  (earlier, outcome) = (try @names, @answer.outcome)
  if earlier == outcomes.names(outline, place, outcome) { return none }
  words = if outcome is :goes_to(_) { "Goes to {earlier.target}" } else { outcome.words(outline) }
  "“{earlier.event}” in “{earlier.state}”: {words}"
}

// A walk is keyed by its sequence and its own id.
pub type WalkKey = (Text, Text)

// `ending` is the state that it ended in when it was saved.
pub data Walk { name: Name, start: Int, events: List<Int>, ending: Int }

// A request for a release has the design that it's for, and a `revision` that no other has had.
pub data ReleaseRequest {
  revision: Int,
  author_id: Text,
  author: Text,
  at: Moment,
  note: Note,
  reasons: List<Reason>,
  design: Snapshot,
}

// A release is keyed by its sequence and its number.
pub type ReleaseKey = (Text, Int)

// It keeps the request that was signed.
pub data Release { request: ReleaseRequest, engineer_id: Text, engineer: Text, at: Moment }

pub type Deed =
  | started
  | described
  | archived
  | restored
  | added
  | reworded
  | made_rest
  | removed
  | proposed
  | revised
  | withdrew
  | agreed
  | objected
  | lifted
  | dismissed
  | took_back
  | commented
  | requested
  | withdrew_request
  | declined
  | lapsed
  | signed

// An entry in the history is keyed by its sequence and its own id, which sorts after earlier ones.
pub type EntryKey = (Text, Text)

// It has the names as they were at the time.
pub data Entry {
  at: Moment,
  actor_id: Text,
  deed: Deed,
  subject: Text,
  detail: Text,
  place: Place? = none,
}

pub data EntryIndexes {
  place: store.Index<(Text, Place)>,
  agreed: store.Index<AgreementKey>,
  written: store.Index<ProposalKey>,  // when a proposal was made or edited
}

pub EntryIndexes is store.Indexes<EntryKey, Entry> {
  fn add_keys(edit self, key: EntryKey, entry: Entry) {
    (id, _) = key
    place = entry.place else return
    @place.add((id, place))
    if entry.deed is :agreed { @agreed.add((id, place)) }
    if entry.deed is :proposed | :revised { @written.add((id, place, entry.actor_id)) }
  }
}
