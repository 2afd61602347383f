// A request for a release, from when it's made until it ends.
import calls { Seen }
import server/backend { Tx, User }
import ../share/design { Note, Remark, Term }
import ../share/snapshot { Reason }
import ./access
import ./account { name_of }
import ./history
import ./history { Deed }
import ./readiness
import ./state { Release, ReleaseRequest, State }

// What someone needs to see before they request a release.
pub data Prospect { edit_count: Int, obstacles: List<Text>, cut_off: List<Term> }

export query prospect(user: User, db: State, id: Text) -> Prospect {
  design = access.design(db, user, id)
  Prospect {
    edit_count: db.edit_count(id),
    obstacles: readiness.obstacles(db, id, design),
    cut_off: design.cut_off(),
  }
}

// `shown` is the design's count of edits, as the person saw it. This returns the request's
// revision.
export mutation submit(
  edit db: State,
  edit tx: Tx,
  id: Text,
  shown: Seen<Int>,
  note: Note,
  reasons: List<Reason> = [],
) -> Int {
  design = access.design_to_request(db, tx, id)
  if db.requests.has(id) {
    fail calls.invalid("This sequence already has an open request.")
  }

  shown.check_unchanged(
    db.edit_count(id),
    message: "The design has changed since it was shown. Look at it again before you request a release.",
  )
  kept = readiness.needed(design, reasons)
  readiness.check(db, id, design, kept)

  lines = [Text(note)] + kept.map(it => "“{design.outline.name_of(it.state)}”: {it.text}")
  db.last_revision += 1
  db.requests.insert(id, ReleaseRequest {
    revision: db.last_revision,
    author_id: tx.user_id,
    author: name_of(db, tx.user_id),
    at: tx.now,
    note,
    reasons: kept,
    design,
  })

  detail = lines.filter(line => not line.is_blank()).join(" · ")
  record(edit db, edit tx, id, name_of(db, tx.user_id), :requested, detail)
  db.last_revision
}

export mutation withdraw(edit db: State, edit tx: Tx, id: Text, revision: Int) {
  request = access.own_request(db, tx, id, revision)
  end(edit db, edit tx, id, request.author, :withdrew_request, "")
}

export mutation decline(edit db: State, edit tx: Tx, id: Text, revision: Int, reason: Remark) {
  request = access.request_to(db, tx, :decide, id, revision)
  end(edit db, edit tx, id, request.author, :declined, "“{reason}”")
}

// `revision` is that of the request which the engineer opened. This returns the release's number.
export mutation sign(edit db: State, edit tx: Tx, id: Text, revision: Int) -> Int {
  request = access.request_to_sign(db, tx, id, revision)
  readiness.check(db, id, request.design, request.reasons)
  number = (db.latest_release(id) else 0) + 1
  end(edit db, edit tx, id, request.author, :signed, "Release {number}")
  db.releases.insert((id, number), Release {
    request,
    engineer_id: tx.user_id,
    engineer: name_of(db, tx.user_id),
    at: tx.now,
  })

  number
}

// Every mutation that edits a design, or makes or removes an agreement, ends with this.
pub fn note_edit(edit db: State, edit tx: Tx, id: Str) {
  db.edit_counts.put(id, db.edit_count(id) + 1)
  author = db.requests.read(id, request => copy request.author) else return
  end(edit db, edit tx, id, author, :lapsed, "The design was changed.")
}

fn end(edit db: State, edit tx: Tx, id: Str, author: Str, deed: Deed, detail: Str) {
  db.requests.remove(id)
  record(edit db, edit tx, id, author, deed, detail)
}

fn record(edit db: State, edit tx: Tx, id: Str, author: Str, deed: Deed, detail: Str) {
  history.record(edit db, edit tx, id, deed, "{author}'s request for a release", detail)
}
