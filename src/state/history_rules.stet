// The rules for the history, and the searches of it that other rules use.
part of state

fn history_rules(before: State, after: State, edit tx: saved_state.Tx) {
  is_fixed = after.history.all_old_rows(before.history, _ => false)
  kept_history = tx.keeps_rule("the history is never changed", is_fixed)
  proved require kept_history

  is_signed =
    after.history.all_new_values(before.history, entry => entry.actor_id, id => id == tx.user_id)
  kept_signed = tx.keeps_rule("nobody writes history under another's name", is_signed)
  proved require kept_signed

  kept_record = tx.keeps_rule(
    "the history has each agreement, and each that's taken back",
    agreements_are_recorded(before, after),
  )
  proved require kept_record
}

fn agreements_are_recorded(before: State, after: State) -> Bool {
  after.agreements.all_changes(before.agreements, ((id, place), _, agreement) => {
    deed: Deed = if agreement is none { :took_back } else { :agreed }
    has_new_entry(before, after, id, place, deed)
  })
}

// This reads the index that a combination's discussion is shown from. That may be very long, so it
// begins with the latest entry.
fn has_new_entry(before: State, after: State, id: Str, place: Place, deed: Deed) -> Bool {
  claim result == after.has_recorded(before, id, place, deed)

  for row in after.history.all_with_key(it => it.place, (id, place)).reversed() {
    if row.value().deed == deed and not before.history.has(row.key()) { return true }
  }

  false
}

// The history may be very long, so this begins with the latest entry.
fn has_new_deed(before: State, after: State, id: Str, deeds: [Deed]) -> Bool {
  claim result == any entry_id: Text { is_new_deed(before, after, (id, entry_id), deeds) }

  for row in after.history.all().under(id).reversed() {
    invariant every entry_id: Text {
      if is_new_deed(before, after, (id, entry_id), deeds) { _rest.rows_left().has((id, entry_id)) }
    }

    if deeds.has(row.value().deed) and not before.history.has(row.key()) { return true }
  }

  false
}

spec fn is_new_deed(before: State, after: State, key: EntryKey, deeds: [Deed]) -> Bool {
  before.history.row(key) is none
    and after.history.row(key) is some(entry)
    and deeds.has(entry.deed)
}
