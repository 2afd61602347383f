// A request for a release, from when it's made until it ends.
import calls { Seen }
import server/backend { Tx, User }
import ../share/design { Note, Remark }
import ../share/snapshot { Isolated, Reason, Snapshot }
import ./access
import ./account { name_of }
import ./comparison
import ./comparison { Change }
import ./history
import ./history { Deed }
import ./readiness
import ./releases
import ./releases { ShownReason }
import ./roles
import ./roles { Role }
import ./state { Release, ReleaseRequest, State }

// How a design stands for release. `changes` are those since the `latest` release, if there is one.
pub data Outlook { obstacles: List<Text>, latest: Int?, changes: List<Change>, proposals: Int }

fn outlook(db: State, user: User, id: Str, design: Snapshot) -> Outlook {
  claim if succeeds and db.latest_release(id) is some(latest) {
    db.design_of(id, latest) is some(released)
      and comparison.lists_changes(result.changes, released, design)
  }

  latest = db.latest_release(id)
  changes = if latest is none {
    []
  } else {
    comparison.changes(access.design(db, user, id, latest), design)
  }

  obstacles = readiness.obstacles(db, id, design)
  Outlook { obstacles, latest, changes, proposals: db.proposals.count_under(id) }
}

// What someone sees before they request a release. The states that are `cut_off` need reasons.
pub data Prospect { edit_count: Int, cut_off: List<Isolated>, outlook: Outlook }

export query prospect(user: User, db: State, id: Text) -> Prospect {
  design = access.design(db, user, id)
  Prospect {
    edit_count: db.edit_count(id),
    cut_off: design.isolated(design.cut_off()),
    outlook: outlook(db, user, id, design),
  }
}

pub data Pending { revision: Int, author: Text }

export query pending(user: User, db: State, id: Text) -> Pending? {
  access.request(db, user, id, it => Pending { revision: it.revision, author: it.author })
}

// `number` is the one that its release would have. `refusal` says why the person who is looking
// can't sign it, and is none if they can.
pub data ShownRequest {
  number: Int,
  author: Text,
  at: Moment,
  note: Text,
  reasons: List<ShownReason>,
  outlook: Outlook,
  is_mine: Bool,
  refusal: Text?,
}

// Returns none once the request with this revision has ended.
export query open(user: User, db: State, id: Text, revision: Int) -> ShownRequest? {
  // An engineer reads the request that this revision would sign.
  claim if succeeds and result is some(shown) {
    db.requests.row(id) is some(saved)
      and saved.revision == revision
      and shown.note == saved.note
      and shown.reasons == releases.reasons_of(saved)
      and if db.latest_release(id) is some(latest) {
        db.design_of(id, latest) is some(released)
          and comparison.lists_changes(shown.outlook.changes, released, saved.design)
      }
  }

  request = try access.request(db, user, id, it => copy it)
  if request.revision != revision { return none }
  ShownRequest {
    number: db.next_release(id),
    author: request.author,
    at: request.at,
    note: request.note,
    reasons: releases.reasons_of(request),
    outlook: outlook(db, user, id, request.design),
    is_mine: request.author_id == user.id,
    refusal: access.signing_refusal(user.id, user.role, request.author_id).map(it => Text(it)),
  }
}

// `shown` is the design's count of edits, as the person saw it. This returns the request's
// revision.
export mutation submit(
  edit db: State,
  edit tx: Tx,
  id: Text,
  shown: Seen<Int>,
  note: Note,
  reasons: List<Reason> = [],
) -> Int {
  // A server that refused everyone would keep every rule, so this says exactly when it's accepted.
  claim succeeds
    == (roles.with_rank(tx.role) != :reader
      and (old db).requests.row(id) is none
      and shown.value == (old db).edit_count(id)
      and (old db).working_copy(id) is some(design)
      and readiness.is_ready(old db, id, design, reasons))
  claim if succeeds {
    db.requests.row(id) is some(made)
      and made.revision == result
      and made.note == note
      and every it in made.reasons { reasons.has(it) }
  }

  design = access.design_to_request(db, tx, id)
  if db.requests.has(id) {
    fail calls.invalid("This sequence already has an open request.")
  }

  shown.check_unchanged(
    db.edit_count(id),
    message: "The design has changed since it was shown. Look at it again before you request a release.",
  )
  kept = readiness.needed(design, reasons)
  readiness.check(db, id, design, kept)

  lines = [Text(note)] + kept.map(it => "“{design.outline.name_of(it.state)}”: {it.text}")
  db.last_revision += 1
  db.requests.insert(id, ReleaseRequest {
    revision: db.last_revision,
    author_id: tx.user_id,
    author: name_of(db, tx.user_id),
    at: tx.now,
    note,
    reasons: kept,
    design,
  })

  detail = lines.filter(line => not line.is_blank()).join(" · ")
  record(edit db, edit tx, id, name_of(db, tx.user_id), :requested, detail)
  db.last_revision
}

export mutation withdraw(edit db: State, edit tx: Tx, id: Text, revision: Int) {
  request = access.own_request(db, tx, id, revision)
  end(edit db, edit tx, id, request.author, :withdrew_request, "")
}

export mutation decline(edit db: State, edit tx: Tx, id: Text, revision: Int, reason: Remark) {
  request = access.request_to(db, tx, :decide, id, revision)
  end(edit db, edit tx, id, request.author, :declined, "“{reason}”")
}

// `revision` is that of the request which the engineer opened. This returns the release's number.
export mutation sign(edit db: State, edit tx: Tx, id: Text, revision: Int) -> Int {
  claim succeeds
    == ((old db).requests.row(id) is some(opened)
      and opened.revision == revision
      and tx.role == Role.engineer.rank
      and opened.author_id != tx.user_id
      and readiness.is_ready(old db, id, opened.design, opened.reasons))
  claim if succeeds {
    db.releases.row((id, result)) is some(made) and made.request == (old db).requests.row(id)
  }

  request = access.request_to_sign(db, tx, id, revision)
  readiness.check(db, id, request.design, request.reasons)
  number = db.next_release(id)
  end(edit db, edit tx, id, request.author, :signed, "Release {number}")
  db.add_release(id, number, Release {
    request,
    engineer_id: tx.user_id,
    engineer: name_of(db, tx.user_id),
    at: tx.now,
  })

  number
}

// Every mutation that edits a design, or makes or removes an agreement, ends with this.
pub fn note_edit(edit db: State, edit tx: Tx, id: Str) {
  db.edit_counts.put(id, db.edit_count(id) + 1)
  author = db.requests.read(id, request => copy request.author) else return
  end(edit db, edit tx, id, author, :lapsed, "The design was changed.")
}

fn end(edit db: State, edit tx: Tx, id: Str, author: Str, deed: Deed, detail: Str) {
  db.requests.remove(id)
  record(edit db, edit tx, id, author, deed, detail)
}

fn record(edit db: State, edit tx: Tx, id: Str, author: Str, deed: Deed, detail: Str) {
  history.record(edit db, edit tx, id, deed, "{author}'s request for a release", detail)
}
