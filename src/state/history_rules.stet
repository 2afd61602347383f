// The rules for the history, and the searches of it that other rules use.
part of state

fn history_rules(before: State, after: State, edit tx: saved_state.Tx) {
  is_fixed = after.history.all_old_rows(before.history, _ => false)
  kept_history = tx.keeps_rule("the history is never changed", is_fixed)
  proved require kept_history

  is_signed =
    after.history.all_new_values(before.history, entry => entry.actor_id, id => id == tx.user_id)
  kept_signed = tx.keeps_rule("nobody writes history under another's name", is_signed)
  proved require kept_signed

  kept_record = tx.keeps_rule(
    "the history has each agreement, and each that's taken back",
    agreements_are_recorded(before, after),
  )
  proved require kept_record
}

fn agreements_are_recorded(before: State, after: State) -> Bool {
  after.agreements.all_changes(before.agreements, ((id, place), _, agreement) => {
    deed: Deed = if agreement is none { :took_back } else { :agreed }
    after.has_new_in_cell(before, id, place, deed)
  })
}

// Whether one cell's discussion has gained this deed. This reads the index that the discussion is
// shown from, and begins with the latest entry, since there may be very many.
fn State.has_new_in_cell(self, before: State, id: Str, place: Place, deed: Deed) -> Bool {
  claim result == @has_new_in_cell_spec(before, id, place, deed)

  for row in @history.all_with_key(it => it.place, (id, place)).reversed() {
    if row.value().deed == deed and not before.history.has(row.key()) { return true }
  }

  false
}

// Whether the sequence's history has gained one of these deeds, at any place or none. This begins
// with the latest entry too.
fn State.has_new_in_sequence(self, before: State, id: Str, deeds: [Deed]) -> Bool {
  claim result == any entry_id: Text { @is_new_entry(before, (id, entry_id), deeds) }

  for row in @history.all().under(id).reversed() {
    invariant every entry_id: Text {
      if @is_new_entry(before, (id, entry_id), deeds) { _rest.rows_left().has((id, entry_id)) }
    }

    if deeds.has(row.value().deed) and not before.history.has(row.key()) { return true }
  }

  false
}

spec fn State.is_new_entry(self, before: State, key: EntryKey, deeds: [Deed]) -> Bool {
  before.history.row(key) is none and @history.row(key) is some(entry) and deeds.has(entry.deed)
}
