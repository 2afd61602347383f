// What the server saves, and the rules that it follows. Rows are held in memory, and each change is
// synced to a log on disk before the reply is sent.
part release_rules
part rules
part specs

import server/members
import server/saved_state
import server/store
import ../share/behavior { Behavior }
import ../share/design { Details, Kind, Name, Note, Outline, SavedRemark, Term, can_be_seen }
import ../share/outcomes { Answer, Names, Outcome, Place, meaning }
import ../share/snapshot { Reason, Settled, Snapshot }
import ./account { name_of }
import ./readiness
import ./roles
import ./roles { Role }

// A form shows the message that follows each `where`.
pub type UserName = Text
  where not it.is_blank() and it.char_count() <= 100, "Enter a name of up to 100 characters."

pub data Sequence {
  details: Details,
  outline: Outline,
  next_term_id: Int,
  is_archived: Bool = false,
}

pub fn Sequence.new(details: Details) -> Sequence {
  outline = Outline { states: [Term { id: 1, name: "At rest" }], events: [], rest: 1 }
  Sequence { details, outline, next_term_id: 2 }
}

pub fn Sequence.with_terms(self, kind: Kind, terms: [Term]) -> Sequence {
  Sequence { ..self, outline: @outline.with_terms(kind, terms) }
}

// A proposal is keyed by its sequence, its place and its author's id.
pub type ProposalKey = (Text, Place, Text)

// Each edit gets a new `revision`, which no other proposal has ever had. `names` are those of
// its last edit, and are none if that was before they were kept.
pub data Proposal {
  answer: Answer,
  revision: Int,
  at: Moment,
  names: Names? = none,

  // An objection used to be kept on its proposal. Only `carry_objections_over` uses this now.
  old_objection: OldObjection? = none,
}

pub Proposal is store.Row { old_objection as "objection" }

pub data OldObjection { engineer_id: Text, reason: SavedRemark }

// An outcome as part of a key, which can't hold a variant. These numbers are saved.
pub data OutcomeKey { kind: Int, target: Int = 0 }

pub OutcomeKey is Ordered

pub fn OutcomeKey.new(outcome: Outcome) -> OutcomeKey {
  claim result.outcome() == outcome

  match outcome {
    :goes_to(target) => OutcomeKey { kind: 0, target }
    :stays => OutcomeKey { kind: 1 }
    :cannot_happen => OutcomeKey { kind: 2 }
  }
}

pub fn OutcomeKey.outcome(self) -> Outcome {
  match @kind {
    0 => :goes_to(@target)
    1 => :stays
    else => :cannot_happen
  }
}

// An objection is keyed by its sequence, its place, its outcome and its engineer's id.
pub type ObjectionKey = (Text, Place, OutcomeKey, Text)

// It gets a new `revision` each time that it's made. `objected_to` has the revisions of the
// proposals that its engineer objected to, so a proposal that's edited is no longer among them.
pub data Objection { reason: Text, revision: Int, objected_to: List<Int> }

// An agreement is keyed by its sequence and its place, so a combination can't have two.
pub type AgreementKey = (Text, Place)

pub data Agreement {
  answer: Answer,
  revision: Int,
  author_id: Text,
  engineer_id: Text,
  at: Moment,
  names: Names? = none,
}

// The outcome under the names that its author saw, or none if nothing is known to have been
// renamed.
pub fn Agreement.as_proposed(self, outline: Outline, place: Place) -> Text? {
  claim (result is none)
    == (@names is none or @names == outcomes.names(outline, place, @answer.outcome))
  claim if result is some(words) and @names is some(it) {
    words.starts_with("“{it.event}” in “{it.state}”: ")
      and if @answer.outcome is :goes_to(_) { words.ends_with("Goes to {it.target}") }
  }

  (earlier, outcome) = (try @names, @answer.outcome)
  if earlier == outcomes.names(outline, place, outcome) { return none }
  words = if outcome is :goes_to(_) { "Goes to {earlier.target}" } else { outcome.words(outline) }
  "“{earlier.event}” in “{earlier.state}”: {words}"
}

// `ending` is the state that it ended in when it was saved.
pub data Walk { name: Name, start: Int, events: List<Int>, ending: Int }

// A request for a release has the design that it's for, and a `revision` that no other has had.
pub data ReleaseRequest {
  revision: Int,
  author_id: Text,
  author: Text,
  at: Moment,
  note: Note,
  reasons: List<Reason>,
  design: Snapshot,
}

// A release is keyed by its sequence and its number. It keeps the request that was signed.
pub data Release { request: ReleaseRequest, engineer_id: Text, engineer: Text, at: Moment }

pub type Deed =
  | started
  | described
  | archived
  | restored
  | added
  | reworded
  | made_rest
  | removed
  | proposed
  | revised
  | withdrew
  | agreed
  | objected
  | lifted
  | dismissed
  | took_back
  | commented
  | requested
  | withdrew_request
  | declined
  | lapsed
  | signed

// An entry in a sequence's history. It has the names as they were at the time.
pub data Entry {
  at: Moment,
  actor_id: Text,
  deed: Deed,
  subject: Text,
  detail: Text,
  place: Place? = none,
}

pub data EntryIndexes {
  place: store.Index<(Text, Place)>,
  agreed: store.Index<AgreementKey>,
  written: store.Index<ProposalKey>,  // when a proposal was made or edited
}

pub EntryIndexes is store.Indexes<(Text, Text), Entry> {
  fn add_keys(edit self, key: (Text, Text), entry: Entry) {
    place = entry.place else return
    @place.add((key.0, place))
    if entry.deed is :agreed { @agreed.add((key.0, place)) }
    if entry.deed is :proposed | :revised { @written.add((key.0, place, entry.actor_id)) }
  }
}

// Everyone who is signed in may see all of these rows.
pub type State {
  // By user id. These are shown to others, and email addresses aren't.
  pub names: store.Table<Text, UserName> = store.Table(),
  pub sequences: store.Table<Text, Sequence> = store.Table(),
  pub proposals: store.Table<ProposalKey, Proposal> = store.Table(),
  pub objections: store.Table<ObjectionKey, Objection> = store.Table(),
  pub readonly agreements: store.Table<AgreementKey, Agreement> = store.Table(),
  pub walks: store.Table<(Text, Text), Walk> = store.Table(),       // by sequence and then id
  pub requests: store.Table<Text, ReleaseRequest> = store.Table(),  // the open ones, by sequence
  pub readonly releases: store.Table<(Text, Int), Release> = store.Table(),
  pub edit_counts: store.Table<Text, Int> = store.Table(),  // by sequence
  pub last_revision: Int = 0,
  pub readonly has_carried_objections: Bool = false,

  // By sequence and then id, so each sequence's entries are in order.
  pub history: store.Table<(Text, Text), Entry, store.InMemory, EntryIndexes> = store.Table(),
}

pub State is store.Tables

pub fn State.proposals_in(self, id: Str) -> List<(ProposalKey, Proposal)> {
  claim every (key, proposal) in result { key.0 == id and @proposals.row(key) == proposal }
  claim every key: ProposalKey {
    if key.0 == id and @proposals.row(key) is not none {
      any row in result { row.0 == key }
    }
  }

  @proposals.all().under(id).to_list()
}

pub fn State.proposals_at(self, id: Str, place: Place) -> List<(ProposalKey, Proposal)> {
  claim every (key, proposal) in result {
    key.0 == id and key.1 == place and @proposals.row(key) == proposal
  }

  claim every key: ProposalKey {
    if key.0 == id and key.1 == place and @proposals.row(key) is not none {
      any row in result { row.0 == key }
    }
  }

  @proposals.all().under((id, place)).to_list()
}

// Whether a proposal here was made or edited after the one with this revision.
pub fn State.has_newer(self, id: Str, place: Place, revision: Int) -> Bool {
  claim result == any author_id: Text {
    @proposals.row((id, place, author_id)) is some(it) and it.revision > revision
  }

  @proposals_at(id, place).any(((_, it)) => it.revision > revision)
}

// Whether this proposal was already open when its cell's present outcome was agreed, and hasn't
// been edited since. The history's order says so exactly, where two times may be equal or out of
// order.
pub fn State.is_passed_over(self, key: ProposalKey) -> Bool {
  claim result == @was_agreed_since(key)

  if not @agreements.has((key.0, key.1)) { return false }
  agreed = @history.all_with_key(it => it.agreed, (key.0, key.1)).keys()
  written = @history.all_with_key(it => it.written, key).keys()
  prove every at: (Text, Text) { agreed.has(at) == @records_agreeing(at, key.0, key.1) }
  prove every at: (Text, Text) { written.has(at) == @records_writing(at, key) }
  agreed.map(it => copy it.1).max() is some(latest) and written.all(it => it.1 < latest)
}

pub fn State.objections_in(self, id: Str) -> List<ObjectionKey> {
  claim every key: ObjectionKey {
    result.has(key) == (key.0 == id and @objections.row(key) is not none)
  }

  claim every key in result { key.0 == id and @objections.row(key) is not none }

  @objections.all().under(id).keys()
}

// The ids of the engineers who object to this outcome here. If there are any, it's *held*.
pub fn State.objectors(self, id: Str, place: Place, outcome: Outcome) -> List<Text> {
  claim every engineer_id: Text {
    result.has(engineer_id) == @objects(engineer_id, id, place, outcome)
  }

  @objections.all().under((id, place, OutcomeKey(outcome))).keys().map(key => key.3)
}

// Whether a standing objection was made to this proposal as it now reads.
pub fn State.is_objected(self, id: Str, place: Place, proposal: Proposal) -> Bool {
  claim result == any engineer_id: Text {
    @objections.row((id, place, OutcomeKey(proposal.answer.outcome), engineer_id)) is some(it)
      and it.objected_to.has(proposal.revision)
  }

  outcome = proposal.answer.outcome
  @objectors(id, place, outcome).any(engineer_id => {
    @objections.get((id, place, OutcomeKey(outcome), engineer_id)) is some(objection)
      and objection.objected_to.has(proposal.revision)
  })
}

// Whether a proposal that this objection was made to is still open and unedited.
pub fn State.is_in_dispute(self, key: ObjectionKey) -> Bool {
  claim result == @has_open(key, @objections.row(key))

  objection = @objections.get(key) else return false
  @proposals_at(key.0, key.1).any(((_, proposal)) => objection.objected_to.has(proposal.revision))
}

pub fn State.agreements_in(self, id: Str) -> List<(AgreementKey, Agreement)> {
  claim every (key, agreement) in result { key.0 == id and @agreements.row(key) == agreement }
  claim every key: AgreementKey {
    if key.0 == id and @agreements.row(key) is not none {
      any row in result { row.0 == key }
    }
  }

  claim result.all_distinct(row => row.0)

  @agreements.all().under(id).to_list()
}

pub fn State.walks_in(self, id: Str) -> List<((Text, Text), Walk)> {
  claim every (key, walk) in result { key.0 == id and @walks.row(key) == walk }
  claim every key: (Text, Text) {
    if key.0 == id and @walks.row(key) is not none {
      any row in result { row.0 == key }
    }
  }

  @walks.all().under(id).to_list()
}

pub fn State.has_agreements(self, id: Str) -> Bool {
  claim result == any place: Place { @agreements.row((id, place)) is not none }

  @agreements.count_under(id) > 0
}

// This goes up whenever the design is edited or an agreement is made or goes, and never comes down.
pub fn State.edit_count(self, id: Str) -> Int { @edit_counts.get(id) else 0 }

pub fn State.latest_release(self, id: Str) -> Int? {
  claim if result is some(latest) { @releases.row((id, latest)) is not none }
  claim every number: Int {
    if @releases.row((id, number)) is not none { result is some(latest) and number <= latest }
  }

  @releases.all().under(id).keys().map(key => key.1).max()
}

pub fn State.next_release(self, id: Str) -> Int { (@latest_release(id) else 0) + 1 }

// The design as it stands, or none if there's no such sequence.
pub fn State.working_copy(self, id: Str) -> Snapshot? {
  claim if result is some(design) { @has_design(id, design) } else { @sequences.row(id) is none }

  Sequence { details, outline, .. } = try @sequences.get(id)
  rows = @agreements_in(id)
  var agreed = Map<Place, Settled>()
  for done, (key, it) in rows {
    invariant every place: Place {
      agreed.has(place) == any row in rows[..done] { row.0.1 == place }
    }

    invariant every place, settled in agreed { @has_settled(id, outline, place, settled) }

    agreed[key.1] = Settled {
      answer: it.answer,
      author: name_of(self, it.author_id),
      engineer: name_of(self, it.engineer_id),
      at: it.at,
      as_proposed: it.as_proposed(outline, key.1),
    }
  }

  Snapshot { details, outline, agreed }
}

// This is the only way for another module to write an agreement, and main.stet says who may use it.
pub fn State.put_agreement(edit self, key: AgreementKey, agreement: Agreement) {
  @agreements.put(key, agreement)
}

// The same goes for a release.
pub fn State.add_release(edit self, id: Str, number: Int, release: Release) {
  @releases.insert((id, number), release)
}

pub fn State.remove_agreement(edit self, key: AgreementKey) { @agreements.remove(key) }

// Makes the objections that an earlier release kept on these proposals into standing ones. If an
// engineer had objected to one outcome twice, their objection has both reasons.
pub fn State.carry_objections_over(edit self, keys: [ProposalKey]) {
  claim @has_carried_objections or every key in keys { @stands_for_old_objection(key) }
  claim @adds_only_old_objections(old self)

  if @has_carried_objections { return }
  for done, key in keys {
    invariant every earlier in keys[..done] { @stands_for_old_objection(earlier) }
    invariant @adds_only_old_objections(old self)

    proposal = @proposals.get(key) else continue
    OldObjection { engineer_id, reason } = proposal.old_objection else continue
    to: ObjectionKey = (key.0, key.1, OutcomeKey(proposal.answer.outcome), engineer_id)
    var objection = @objections.get(to)
      else Objection { reason, revision: proposal.revision, objected_to: [] }
    if objection.objected_to.has(proposal.revision) { continue }  // by a start that was cut short
    if objection.reason != reason { objection.reason.add("\n{reason}") }
    objection.objected_to.push(proposal.revision)
    @objections.put(to, objection)
  }
}

// After this, an old objection that has ended can't come back.
pub fn State.finish_carrying(edit self) { @has_carried_objections = true }

pub const database = saved_state.Database<State>.new()

// Users sign in with an email address that they've shown is theirs. Their session is in a cookie.
pub const store_options: saved_state.Options = saved_state.Options {
  members: members.Options {
    token_transport: :cookie,
    names: :confirmed_emails,
    // So that an admin who leaves can be removed by another. Any admin can then demote or disable
    // the rest.
    top_role: Role.admin.rank,
  },
}

pub State is saved_state.Stored {
  keeps_members = true
  keeps_jobs = true
  staff_role = Role.admin.rank  // The lowest rank for an export that takes `Staff`.

  // This runs after every change, whichever mutation, job or sign-up made it. If a rule is broken,
  // nothing is saved. state.tests breaks each one on purpose.
  fn rules(before: State, after: State, edit tx: saved_state.Tx) {
    // A new table won't compile until it's listed here. The parts cover those that are unnamed.
    State {
      names,
      history,
      sequences,
      proposals: _,
      objections: _,
      agreements: _,
      walks: _,
      requests: _,
      releases,
      edit_counts: _,
      last_revision: _,
      has_carried_objections,
    } = after

    only_own_name = names.all_changes(before.names, (member_id, _, _) => member_id == tx.user_id)
    tx.guard_rule(
      "only an admin can set someone else's name",
      only_own_name or tx.role == Role.admin.rank,
    )

    kept_designers =
      tx.keeps_rule("a reader can't change a design", only_designers_design(before, after, tx.role))
    proved require kept_designers

    kept_edits = tx.keeps_rule(
      "only its author writes a proposal, and each edit has a new revision",
      edits_are_own_and_numbered(before, after, tx.user_id),
    )
    proved require kept_edits

    kept_engineers =
      tx.keeps_rule("only an engineer decides", only_engineers_decide(before, after, tx.role))
    proved require kept_engineers

    kept_objections = tx.keeps_rule(
      "an objection is its engineer's own, and has a new revision each time",
      objections_are_own(before, after, tx.user_id),
    )
    proved require kept_objections

    kept_carried = tx.keeps_rule(
      "objections are only carried over once",
      has_carried_objections or not before.has_carried_objections,
    )
    proved require kept_carried

    kept_holds = tx.keeps_rule(
      "nobody agrees to an outcome that another engineer objects to",
      objections_hold(before, after, tx.user_id),
    )
    proved require kept_holds

    objections_last = objections_end_for_a_reason(before, after, tx.user_id, tx.members)
    tx.guard_rule("an objection only ends for a reason", objections_last)

    kept_agreements = tx.keeps_rule(
      "an agreement is to someone else's proposal, exactly as it stood",
      agreements_match_proposals(before, after, tx.user_id),
    )
    proved require kept_agreements

    has_reasons = proposals_go_for_a_reason(before, after, tx.user_id, tx.role)
    tx.guard_rule("a proposal is only removed for a reason", has_reasons)

    none_is_deleted = sequences.all_changes(before.sequences, (_, _, later) => later is not none)
    kept_sequences = tx.keeps_rule("a sequence is never deleted", none_is_deleted)
    proved require kept_sequences

    kept_ids = tx.keeps_rule("an id is never used again", ids_are_new(before, after))
    proved require kept_ids

    keeps_meanings = tx.role == Role.engineer.rank or agreed_meanings_stay(before, after)
    tx.guard_rule("only an engineer rewords what's agreed", keeps_meanings)

    keeps_objected = tx.role == Role.engineer.rank or objected_meanings_stay(before, after)
    tx.guard_rule("only an engineer rewords what's objected to", keeps_objected)

    kept_basis = tx.keeps_rule(
      "once an outcome is agreed, only an engineer changes the rest state or the machine",
      tx.role == Role.engineer.rank or agreed_basis_stays(before, after),
    )
    proved require kept_basis

    are_named = names.all_new_values(before.names, name => copy name, name => can_be_seen(name))
    tx.guard_rule("a person's name can be seen", are_named)

    kept_words = tx.keeps_rule(
      "a name, or why something can't happen, can be seen",
      new_words_can_be_seen(before, after),
    )
    proved require kept_words

    is_fixed = history.all_old_rows(before.history, _ => false)
    kept_history = tx.keeps_rule("the history is never changed", is_fixed)
    proved require kept_history

    is_signed =
      history.all_new_values(before.history, entry => entry.actor_id, id => id == tx.user_id)
    kept_signed = tx.keeps_rule("nobody writes history under another's name", is_signed)
    proved require kept_signed

    kept_record = tx.keeps_rule(
      "the history has each agreement, and each that's taken back",
      agreements_are_recorded(before, after),
    )
    proved require kept_record

    kept_requests = tx.keeps_rule(
      "a request is its author's own, has the design as it stands, and is never edited",
      requests_are_own_and_current(before, after, tx.user_id),
    )
    proved require kept_requests

    kept_lapses = tx.keeps_rule(
      "each edit of a design is counted, and leaves no request open",
      edits_end_requests(before, after),
    )
    proved require kept_lapses

    are_fixed = releases.all_old_rows(before.releases, _ => false)
    kept_releases = tx.keeps_rule("a release never changes or goes", are_fixed)
    proved require kept_releases

    kept_signings = tx.keeps_rule(
      "a release is the open request, signed by an engineer who didn't make it",
      releases_are_signed_requests(before, after, tx.user_id, tx.role),
    )
    proved require kept_signings

    kept_numbers =
      tx.keeps_rule("releases are numbered without gaps", releases_are_in_order(before, after))
    proved require kept_numbers

    kept_complete = tx.keeps_rule(
      "a release answers every combination, and explains every state that's cut off",
      releases_are_complete(before, after),
    )
    proved require kept_complete

    kept_endings = tx.keeps_rule(
      "a request only ends for a reason, which is in the history",
      requests_end_for_a_reason(before, after, tx.user_id, tx.role),
    )
    proved require kept_endings

    // These are proved too, from the valid State that `invariants` guarantees at a start.
    if not tx.skips_proof {
      proved require if before.is_valid() { has_reasons }
      proved require if before.is_valid() { objections_last }
      proved require if before.is_valid() { keeps_meanings }
      proved require if before.is_valid() { keeps_objected }
      proved require if before.is_valid() { after.is_valid() }
    }
  }

  fn invariants(before: State, after: State, edit checks: saved_state.Checks) {
    outcomes_fit = outcomes_fit_outlines(before, after)
    checks.guard_rule("an outcome's states and event exist", outcomes_fit)
    objections_fit = objections_fit_outlines(before, after)
    checks.guard_rule("an objection's states and event exist", objections_fit)

    are_numbered = after.sequences.all_changes(before.sequences, (_, _, sequence) => {
      if sequence is some(saved) { has_own_ids(saved) } else { true }
    })

    checks.guard_rule("each state and event has an id of its own", are_numbered)

    // The first of these is a step towards the others, which a start's proof needs.
    proved require if before.is_valid() and checks.have_passed() {
      outcomes_fit and objections_fit and are_numbered
    }

    proved require if before.is_valid() and checks.have_passed() { after.is_numbered() }
    proved require if before.is_valid() and checks.have_passed() { after.proposals_fit() }
    proved require if before.is_valid() and checks.have_passed() { after.agreements_fit() }
    proved require if before.is_valid() and checks.have_passed() { after.objections_fit() }
  }
}
