// The rules for a sequence, its states and events, and the words in it.
part of state

fn sequence_rules(before: State, after: State, edit tx: saved_state.Tx) {
  none_is_deleted =
    after.sequences.all_changes(before.sequences, (_, _, later) => later is not none)
  kept_sequences = tx.keeps_rule("a sequence is never deleted", none_is_deleted)
  proved require kept_sequences

  kept_ids = tx.keeps_rule("an id is never used again", ids_are_new(before, after))
  proved require kept_ids

  keeps_meanings = tx.role == Role.engineer.rank or agreed_meanings_stay(before, after)
  tx.guard_rule("only an engineer rewords what's agreed", keeps_meanings)

  keeps_objected = tx.role == Role.engineer.rank or objected_meanings_stay(before, after)
  tx.guard_rule("only an engineer rewords what's objected to", keeps_objected)

  kept_basis = tx.keeps_rule(
    "once an outcome is agreed, only an engineer changes the rest state or the machine",
    tx.role == Role.engineer.rank or agreed_basis_stays(before, after),
  )
  proved require kept_basis

  kept_words = tx.keeps_rule(
    "a name, or why something can't happen, can be seen",
    new_words_can_be_seen(before, after),
  )
  proved require kept_words

  if not tx.skips_proof {
    proved require if before.is_valid() { keeps_meanings }
    proved require if before.is_valid() { keeps_objected }
  }
}

// A saved walk outlives its terms, and would come to mean something else if their ids were reused.
fn ids_are_new(before: State, after: State) -> Bool {
  after.sequences.all_changes(before.sequences, (_, old_sequence, new_sequence) => {
    (some(earlier), some(later)) = (old_sequence, new_sequence) else return true
    first_new = earlier.next_term_id
    first_new <= later.next_term_id
      and are_kept_or_new(later.outline.states, earlier.outline.states, first_new)
      and are_kept_or_new(later.outline.events, earlier.outline.events, first_new)
  })
}

fn are_kept_or_new(terms: [Term], earlier: [Term], first_new: Int) -> Bool {
  terms.all(term => term.id >= first_new or earlier.any(other => other.id == term.id))
}

// Renaming "Door opens" to "Door closes" would change what was agreed without touching its row.
fn agreed_meanings_stay(before: State, after: State) -> Bool {
  after.sequences.all_changes(before.sequences, (id, old_sequence, new_sequence) => {
    (some(earlier), some(later)) = (old_sequence, new_sequence) else return true
    after.agreements_in(id).all((((_, place), agreement)) => {
      outcome = agreement.answer.outcome
      meaning(earlier.outline, place, outcome) == meaning(later.outline, place, outcome)
    })
  })
}

// Otherwise a programmer could rename what's objected to, and give its name to a new state.
fn objected_meanings_stay(before: State, after: State) -> Bool {
  after.sequences.all_changes(before.sequences, (id, old_sequence, new_sequence) => {
    (some(earlier), some(later)) = (old_sequence, new_sequence) else return true
    after.objections_in(id).all(((_, place, outcome_key, _)) => {
      outcome = outcome_key.outcome()
      meaning(earlier.outline, place, outcome) == meaning(later.outline, place, outcome)
    })
  })
}

fn agreed_basis_stays(before: State, after: State) -> Bool {
  after.sequences.all_changes(before.sequences, (id, old_sequence, new_sequence) => {
    (some(earlier), some(later)) = (old_sequence, new_sequence) else return true
    is_same = earlier.outline.rest == later.outline.rest
      and earlier.details.machine == later.details.machine
    is_same or not before.has_agreements(id)
  })
}

// Only new text is tested, for the reason that share/visible.stet gives.
fn new_words_can_be_seen(before: State, after: State) -> Bool {
  after.walks.all_new_values(before.walks, walk => walk.name, name => can_be_seen(name))
    and after.sequences.all_new_values(
      before.sequences,
      it => it.details.name,
      name => can_be_seen(name),
    )
    and after.sequences.all_new_values(
      before.sequences,
      it => it.details.machine,
      name => can_be_seen(name),
    )
    and after.proposals.all_new_values(
      before.proposals,
      it => it.answer,
      answer => answer.outcome is not :cannot_happen or can_be_seen(answer.note),
    )
}
