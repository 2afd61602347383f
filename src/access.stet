// Who may do what. Queries and mutations get their rows from these functions, and don't test the
// user themselves. Everyone who is signed in may read every sequence.
import calls
import server/backend { Tx, User }
import server/members { Members }
import ../share/outcomes { Place }
import ../share/sheet { Usage }
import ../share/snapshot { Snapshot }
import ./roles
import ./roles { Role }
import ./state { Entry, Proposal, Release, ReleaseRequest, Sequence, State }

pub type Action = comment | design | decide

// The first row that matches wins.
table role_refusal(role: Role, action: Action) -> Str? {
  _         | :comment => none
  :reader   | :design  => "A reader can look and comment. Ask an admin for a role that can edit."
  _         | :design  => none
  :engineer | :decide  => none
  _         | :decide  => "Only a mechanical engineer can decide that."
}

claim every role: Role { (role_refusal(role, :decide) is none) == (role == :engineer) }

pub fn may(rank: Int, action: Action) -> Bool {
  role_refusal(roles.with_rank(rank), action) is none
}

pub fn permit(tx: Tx, action: Action) {
  if role_refusal(roles.with_rank(tx.role), action) is some(reason) { fail calls.forbidden(reason) }
}

pub fn sequences(db: State, _user: User) -> List<(Text, Sequence)> { db.sequences.all().to_list() }

pub fn sequence(db: State, _user: User, id: Str) -> Sequence { find_sequence(db, id) }

pub fn release(db: State, _user: User, id: Str, number: Int) -> Release {
  db.releases.get((id, number)) else fail calls.not_found("There's no such release.")
}

// Hands the open request to `show`, if there is one, without copying its design.
pub fn request<T: Owned>(db: State, _user: User, id: Str, show: fn(ReleaseRequest) -> T) -> T? {
  db.requests.read(id, it => show(it))
}

// Newest first.
pub fn release_numbers(db: State, _user: User, id: Str) -> List<Int> {
  claim every number: Int {
    result.has(number) == (db.releases.row((id, number)) is not none)
  }

  db.releases.all().under(id).keys().map(((_, number)) => number).reversed()
}

// Returns the design of the release with this number, or else the working copy.
pub fn design(db: State, user: User, id: Str, number: Int? = none) -> Snapshot {
  claim if succeeds { db.design_of(id, number) == result }

  if number is some(wanted) {
    release(db, user, id, wanted).request.design
  } else {
    find_design(db, id)
  }
}

// Returns the ids of the entries that are wanted, oldest first.
pub fn history_ids(
  db: State,
  _user: User,
  sequence_id: Str,
  is_wanted: fn(Entry) -> Bool,
) -> List<Text> {
  var ids = List<Text>()
  for row in db.history.all().under(sequence_id) {
    if not row.read(entry => is_wanted(entry)) { continue }
    (_, entry_id) = row.key()
    ids.push(entry_id)
  }

  ids
}

// Returns the sequence if the caller may do `action` to it. Otherwise the page shows why not.
pub fn sequence_to(db: State, tx: Tx, action: Action, id: Str) -> Sequence {
  permit(tx, action)
  find_sequence(db, id)
}

pub fn own_proposal(db: State, tx: Tx, id: Str, place: Place) -> Proposal {
  db.proposals.get((id, place, tx.user_id))
    else fail calls.not_found("You have no proposal here. It may have just been agreed.")
}

// Returns why this person may not agree or object to a proposal, or none if they may. The queries
// ask this too, so the page offers only what the server would allow.
pub fn decision_refusal(user_id: Str, rank: Int, author_id: Str, objectors: [Text]) -> Str? {
  // Refusing everyone would keep every rule, so this says exactly who is let through.
  claim (result is none)
    == (rank == Role.engineer.rank
      and author_id != user_id
      and every id in objectors { id == user_id })

  if role_refusal(roles.with_rank(rank), :decide) is some(reason) { return reason }
  if author_id == user_id {
    return "This is your own proposal, so another engineer has to decide."
  }

  if objectors.any(id => id != user_id) {
    return "Another engineer has objected. That holds this outcome until they agree or it's lifted."
  }

  none
}

// Returns why this person may not lift an objection, or none if they may.
pub fn lift_refusal(accounts: Members, user_id: Str, rank: Int, objector_id: Str) -> Str? {
  claim (result is none)
    == (rank == Role.engineer.rank
      and (objector_id == user_id or roles.is_away(accounts, objector_id)))

  if role_refusal(roles.with_rank(rank), :decide) is some(reason) { return reason }
  if objector_id == user_id or roles.is_away(accounts, objector_id) { return none }
  "Only the engineer who objected can lift this, unless they're disabled or no longer an engineer."
}

pub fn permit_lifting(tx: Tx, objector_id: Str) {
  if lift_refusal(tx.members, tx.user_id, tx.role, objector_id) is some(reason) {
    fail calls.forbidden(reason)
  }
}

// Whether a proposal waits for this person, unless it was objected to and waits for its author.
pub fn is_reviewer(accounts: Members, user: User, author_id: Str, objectors: [Text]) -> Bool {
  if objectors.is_empty() {
    return decision_refusal(user.id, user.role, author_id, []) is none
  }

  objectors.any(id => lift_refusal(accounts, user.id, user.role, id) is none)
}

pub fn find_proposal(db: State, id: Str, place: Place, author_id: Str) -> Proposal {
  db.proposals.get((id, place, author_id))
    else fail calls.not_found("That proposal has just been agreed or withdrawn.")
}

pub fn proposal_to_decide(db: State, tx: Tx, id: Str, place: Place, author_id: Str) -> Proposal {
  found = find_proposal(db, id, place, author_id)
  objectors = db.objectors(id, place, found.answer.outcome)
  if decision_refusal(tx.user_id, tx.role, author_id, objectors) is some(reason) {
    fail calls.forbidden(reason)
  }

  found
}

// Rewording or removing a term changes the agreed outcomes and the objections that mention it.
pub fn permit_changing(tx: Tx, usage: Usage) {
  if may(tx.role, :decide) { return }
  if usage.agreements > 0 {
    fail calls.forbidden(
      "An agreed outcome mentions this, so only a mechanical engineer can change it."
    )
  }

  if usage.objections > 0 {
    fail calls.forbidden("An objection mentions this, so only a mechanical engineer can change it.")
  }
}

// Making a trap the rest state would hide it, and what was agreed for one machine may not suit
// another. `what` names the one that the caller is changing.
pub fn permit_changing_basis(db: State, tx: Tx, id: Str, what: Str) {
  if db.has_agreements(id) and not may(tx.role, :decide) {
    fail calls.forbidden(
      "This sequence has an agreed outcome, so only a mechanical engineer can change its {what}."
    )
  }
}

pub fn design_to_request(db: State, tx: Tx, id: Str) -> Snapshot {
  permit(tx, :design)
  find_design(db, id)
}

// Returns the open request, if it's the one with this revision and the caller may do `action`.
pub fn request_to(db: State, tx: Tx, action: Action, id: Str, revision: Int) -> ReleaseRequest {
  permit(tx, action)
  if db.requests.get(id) is some(request) and request.revision == revision { return request }
  fail calls.not_found("That request is no longer open. The history says how it ended.")
}

pub fn own_request(db: State, tx: Tx, id: Str, revision: Int) -> ReleaseRequest {
  request = request_to(db, tx, :design, id, revision)
  if request.author_id != tx.user_id {
    fail calls.forbidden("Only its author can withdraw a request. An engineer can decline it.")
  }

  request
}

// Returns why this person may not sign a request, or none if they may.
pub fn signing_refusal(user_id: Str, rank: Int, author_id: Str) -> Str? {
  claim (result is none) == (rank == Role.engineer.rank and author_id != user_id)

  if role_refusal(roles.with_rank(rank), :decide) is some(reason) { return reason }
  if author_id == user_id {
    return "This is your own request, so another engineer has to sign it."
  }

  none
}

pub fn request_to_sign(db: State, tx: Tx, id: Str, revision: Int) -> ReleaseRequest {
  request = request_to(db, tx, :decide, id, revision)
  if signing_refusal(tx.user_id, tx.role, request.author_id) is some(reason) {
    fail calls.forbidden(reason)
  }

  request
}

fn find_design(db: State, id: Str) -> Snapshot {
  db.working_copy(id) else fail calls.not_found("There's no such sequence.")
}

fn find_sequence(db: State, id: Str) -> Sequence {
  db.sequences.get(id) else fail calls.not_found("There's no such sequence.")
}
