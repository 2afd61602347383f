// Reading and comparing releases. All that's shown of one comes from its own row.
import calls
import fields
import server/backend { User }
import ../share/findings { Isolation }
import ../share/snapshot { Snapshot }
import ./access
import ./comparison
import ./comparison { Change }
import ./readiness
import ./roles { Role }
import ./state { Release, ReleaseRequest, State }

// A request only keeps reasons for states that are cut off, so each has an `isolation`.
pub data ShownReason { state: Text, isolation: Isolation?, text: Text }

// Who asked for a release and why, and who signed it.
pub data SignOff {
  key number: Int,
  author: Text,
  requested_at: Moment,
  engineer: Text,
  signed_at: Moment,
  note: Text,
  reasons: List<ShownReason>,
}

pub SignOff is fields.Fields

export query list(user: User, db: State, id: Text) -> List<SignOff> {
  claim succeeds and every number: Int {
    if db.releases.row((id, number)) is some(saved) { result.has(sign_off(number, saved)) }
  }

  // This reads each row in place, since a design may be large.
  access.release_numbers(db, user, id)
    .filter_map(number => db.releases.read((id, number), it => sign_off(number, it)))
}

pub data ShownRelease { sign_off: SignOff, design: Snapshot }

export query open(user: User, db: State, id: Text, number: Int) -> ShownRelease {
  claim succeeds == (db.releases.row((id, number)) is not none)
  claim if succeeds {
    db.releases.row((id, number)) is some(saved)
      and result.design == saved.request.design
      and result.sign_off == sign_off(number, saved)
  }

  release = access.release(db, user, id, number)
  ShownRelease { sign_off: sign_off(number, release), design: release.request.design }
}

// With no `to`, it's with the working copy.
pub data Comparison { from: Int, to: Int?, changes: List<Change> }

export query compare(user: User, db: State, id: Text, from: Int, to: Int?) -> Comparison {
  claim succeeds
    == (db.design_of(id, from) is not none
      and db.design_of(id, to) is not none
      and if to is some(number) { from < number })
  claim if succeeds {
    db.design_of(id, from) is some(earlier)
      and db.design_of(id, to) is some(later)
      and comparison.lists_changes(result.changes, earlier, later)
  }

  if to is some(number) and number <= from {
    fail calls.invalid("Compare a release with a later one, or with the working copy.")
  }

  changes = comparison.changes(access.design(db, user, id, from), access.design(db, user, id, to))
  Comparison { from, to, changes }
}

// What the first screen says about a sequence's releases. `has_changed` is since the `latest`, and
// `awaits_me` says that a request waits for the person who is looking to sign it.
pub data ReleaseStatus { latest: Int?, has_changed: Bool, awaits_me: Bool }

pub ReleaseStatus is fields.Fields

pub fn status(db: State, user: User, id: Str) -> ReleaseStatus {
  claim result.latest == db.latest_release(id)
  claim result.has_changed
    == (result.latest is some(number)
      and db.working_copy(id) is some(design)
      and readiness.differs_from_release_spec(db, id, number, design))
  claim result.awaits_me
    == (db.requests.row(id) is some(request)
      and user.role == Role.engineer.rank
      and request.author_id != user.id)

  latest = db.latest_release(id)
  has_changed = latest is some(number)
    and db.working_copy(id) is some(design)
    and readiness.differs_from_release(db, id, number, design)
  may_sign = access.request(
    db,
    user,
    id,
    it => access.signing_refusal(user.id, user.role, it.author_id) is none,
  )
  ReleaseStatus { latest, has_changed, awaits_me: may_sign == true }
}

fn sign_off(number: Int, release: Release) -> SignOff {
  SignOff {
    number,
    author: release.request.author,
    requested_at: release.request.at,
    engineer: release.engineer,
    signed_at: release.at,
    note: release.request.note,
    reasons: reasons_of(release.request),
  }
}

pub fn reasons_of(request: ReleaseRequest) -> List<ShownReason> {
  claim result.size == request.reasons.size and every i, saved in request.reasons {
    result[i].text == saved.text
      and result[i].isolation
        == findings.isolation(request.design.behavior(), request.design.outline.rest, saved.state)
  }

  if request.reasons.is_empty() { return [] }  // so that listing releases needn't read their grids
  (outline, agreed) = (request.design.outline, request.design.behavior())
  request.reasons.map(it => ShownReason {
    state: outline.name_of(it.state),
    isolation: findings.isolation(agreed, outline.rest, it.state),
    text: it.text,
  })
}
