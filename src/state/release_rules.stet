// The rules for releases, and the requests for them.
part of state

fn release_rules(before: State, after: State, edit tx: saved_state.Tx) {
  kept_requests = tx.keeps_rule(
    "a request is its author's own, has the design as it stands, and is never edited",
    requests_are_own_and_current(before, after, tx.user_id),
  )
  proved require kept_requests

  kept_lapses = tx.keeps_rule(
    "each edit of a design is counted, and leaves no request open",
    edits_end_requests(before, after),
  )
  proved require kept_lapses

  are_fixed = after.releases.all_old_rows(before.releases, _ => false)
  kept_releases = tx.keeps_rule("a release never changes or goes", are_fixed)
  proved require kept_releases

  kept_signings = tx.keeps_rule(
    "a release is the open request, signed by an engineer who didn't make it",
    releases_are_signed_requests(before, after, tx.user_id, tx.role),
  )
  proved require kept_signings

  kept_numbers =
    tx.keeps_rule("releases are numbered without gaps", releases_are_in_order(before, after))
  proved require kept_numbers

  kept_complete = tx.keeps_rule(
    "a release answers every combination, and explains every state that's cut off",
    releases_are_complete(before, after),
  )
  proved require kept_complete

  kept_endings = tx.keeps_rule(
    "a request only ends for a reason, which is in the history",
    requests_end_for_a_reason(before, after, tx.user_id, tx.role),
  )
  proved require kept_endings
}

// A request's revision has never been used, so it stands for one note and one design for good.
fn requests_are_own_and_current(before: State, after: State, user_id: Str) -> Bool {
  after.requests.all_changes(before.requests, (id, old_request, new_request) => {
    request = new_request else return true
    old_request is none
      and request.author_id == user_id
      and request.author == name_of(before, user_id)
      and before.last_revision < request.revision <= after.last_revision
      and before.working_copy(id) == request.design
      and after.has_new_in_sequence(before, id, [:requested])
  })
}

// So while a request is open, its design is the one on the sequence's screens.
fn edits_end_requests(before: State, after: State) -> Bool {
  after.edit_counts.all_changes(before.edit_counts, (id, _, _) => is_edited(before, after, id))
    and after.agreements.all_changes(
      before.agreements,
      ((id, _), _, _) => is_edited(before, after, id),
    )
    and after.sequences.all_changes(before.sequences, (id, old_sequence, new_sequence) => {
      (some(earlier), some(later)) = (old_sequence, new_sequence) else return true
      is_same_but_for_order(earlier, later) or is_edited(before, after, id)
    })
}

fn is_edited(before: State, after: State, id: Str) -> Bool {
  after.edit_count(id) > before.edit_count(id) and not after.requests.has(id)
}

fn is_same_but_for_order(earlier: Sequence, later: Sequence) -> Bool {
  earlier.details == later.details
    and earlier.outline.rest == later.outline.rest
    and are_same_terms(earlier.outline.states, later.outline.states)
    and are_same_terms(earlier.outline.events, later.outline.events)
}

fn are_same_terms(earlier: [Term], later: [Term]) -> Bool {
  earlier.all(term => later.has(term)) and later.all(term => earlier.has(term))
}

fn requests_end_for_a_reason(before: State, after: State, user_id: Str, role: Int) -> Bool {
  after.requests.all_changes(before.requests, (id, old_request, new_request) => {
    (some(request), none) = (old_request, new_request) else return true
    var endings = List<Deed>()
    if request.author_id == user_id { endings.push(:withdrew_request) }
    if role == Role.engineer.rank { endings.push(:declined) }
    if is_edited(before, after, id) { endings.push(:lapsed) }
    if after.releases.has((id, before.next_release(id))) { endings.push(:signed) }
    after.has_new_in_sequence(before, id, endings)
  })
}

fn releases_are_signed_requests(before: State, after: State, user_id: Str, role: Int) -> Bool {
  after.releases.all_changes(before.releases, ((id, _), _, new_release) => {
    release = new_release else return true
    before.requests.get(id) == release.request
      and not after.requests.has(id)
      and role == Role.engineer.rank
      and release.engineer_id == user_id
      and release.engineer == name_of(before, user_id)
      and release.request.author_id != user_id
      and after.has_new_in_sequence(before, id, [:signed])
  })
}

fn releases_are_in_order(before: State, after: State) -> Bool {
  after.releases.all_changes(before.releases, ((id, number), _, _) => {
    number - 1 == (before.latest_release(id) else 0)
  })
}

fn releases_are_complete(before: State, after: State) -> Bool {
  after.releases.all_changes(before.releases, (_, _, new_release) => {
    release = new_release else return true
    ReleaseRequest { design, reasons, .. } = release.request
    design.unanswered().is_empty() and readiness.unexplained(design, reasons).is_empty()
  })
}
