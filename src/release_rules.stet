// The tests in `State.rules` that are about releases, and the requests for them.
part of state

// A request's revision has never been used, so it stands for one note and one design for good.
fn requests_are_own_and_current(before: State, after: State, user_id: Str) -> Bool {
  after.requests.all_changes(before.requests, (id, old_request, new_request) => {
    request = new_request else return true
    old_request is none
      and request.author_id == user_id
      and request.author == name_of(before, user_id)
      and before.last_revision < request.revision <= after.last_revision
      and before.working_copy(id) == request.design
      and has_new_deed(before, after, id, :requested)
  })
}

fn requests_end_for_a_reason(before: State, after: State, user_id: Str, role: Int) -> Bool {
  after.requests.all_changes(before.requests, (id, old_request, new_request) => {
    (some(request), none) = (old_request, new_request) else return true
    is_withdrawn =
      request.author_id == user_id and has_new_deed(before, after, id, :withdrew_request)
    is_declined = role == Role.engineer.rank and has_new_deed(before, after, id, :declined)
    is_withdrawn or is_declined
  })
}

// This only reads the entries that are new.
fn has_new_deed(before: State, after: State, id: Str, deed: Deed) -> Bool {
  claim result == any key: (Text, Text) {
    key.0 == id and before.history.row(key) is none and after.history.row(key)?.deed == deed
  }

  not after.history.all_changes(before.history, (key, old_entry, entry) => {
    key.0 != id or old_entry is not none or entry?.deed != deed
  })
}
