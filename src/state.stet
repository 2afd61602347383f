// What the server saves, and the rules that it follows. Rows are held in memory, and each change is
// synced to a log on disk before the reply is sent.
part state/old_objections
part state/queries
part state/release_rules
part state/rows
part state/rules
part state/specs

import server/members
import server/rules
import server/saved_state
import server/store
import ../share/behavior { Behavior }
import ../share/design { Details, Kind, Name, Note, Outline, SavedRemark, Term, can_be_seen }
import ../share/outcomes { Answer, Names, Outcome, Place, meaning }
import ../share/snapshot { Reason, Settled, Snapshot }
import ./account { name_of }
import ./readiness
import ./roles
import ./roles { Role }

// Everyone who is signed in may see all of these rows.
pub type State {
  // By user id. These are shown to others, and email addresses aren't.
  pub names: store.Table<Text, UserName> = store.Table(),
  pub sequences: store.Table<Text, Sequence> = store.Table(),
  pub proposals: store.Table<ProposalKey, Proposal> = store.Table(),
  pub objections: store.Table<ObjectionKey, Objection> = store.Table(),
  pub readonly agreements: store.Table<AgreementKey, Agreement> = store.Table(),
  pub walks: store.Table<(Text, Text), Walk> = store.Table(),       // by sequence and then id
  pub requests: store.Table<Text, ReleaseRequest> = store.Table(),  // the open ones, by sequence
  pub readonly releases: store.Table<(Text, Int), Release> = store.Table(),
  pub edit_counts: store.Table<Text, Int> = store.Table(),  // by sequence
  pub last_revision: Int = 0,
  has_carried_objections: Bool = false,  // See state/old_objections.stet.

  // By sequence and then id, so each sequence's entries are in order.
  pub history: store.Table<(Text, Text), Entry, store.InMemory, EntryIndexes> = store.Table(),
}

pub State is store.Tables

// This is the only way for another module to write an agreement, and main.stet says who may use it.
pub fn State.put_agreement(edit self, key: AgreementKey, agreement: Agreement) {
  @agreements.put(key, agreement)
}

// The same goes for a release.
pub fn State.add_release(edit self, id: Str, number: Int, release: Release) {
  @releases.insert((id, number), release)
}

pub fn State.remove_agreement(edit self, key: AgreementKey) { @agreements.remove(key) }

pub const database = saved_state.Database<State>.new()

// Users sign in with an email address that they've shown is theirs. Their session is in a cookie.
pub const store_options: saved_state.Options = saved_state.Options {
  members: members.Options {
    token_transport: :cookie,
    names: :confirmed_emails,
    // So that an admin who leaves can be removed by another. Any admin can then demote or disable
    // the rest.
    top_role: Role.admin.rank,
  },
}

pub State is saved_state.Stored {
  keeps_members = true
  keeps_jobs = true
  staff_role = Role.admin.rank  // The lowest rank for an export that takes `Staff`.

  // This runs after every change, whichever mutation, job or sign-up made it. If a rule is broken,
  // nothing is saved. state.tests breaks each one on purpose.
  fn rules(before: State, after: State, edit tx: saved_state.Tx) {
    // A new table won't compile until it's listed here. The parts cover those that are unnamed.
    State {
      names,
      history,
      sequences,
      proposals: _,
      objections: _,
      agreements: _,
      walks: _,
      requests: _,
      releases,
      edit_counts: _,
      last_revision: _,
      has_carried_objections,
    } = after

    only_own_name = names.all_changes(before.names, (member_id, _, _) => member_id == tx.user_id)
    tx.guard_rule(
      "only an admin can set someone else's name",
      only_own_name or tx.role == Role.admin.rank,
    )

    kept_designers =
      tx.keeps_rule("a reader can't change a design", only_designers_design(before, after, tx.role))
    proved require kept_designers

    kept_edits = tx.keeps_rule(
      "only its author writes a proposal, and each edit has a new revision",
      edits_are_own_and_numbered(before, after, tx.user_id),
    )
    proved require kept_edits

    kept_engineers =
      tx.keeps_rule("only an engineer decides", only_engineers_decide(before, after, tx.role))
    proved require kept_engineers

    kept_objections = tx.keeps_rule(
      "an objection is its engineer's own, and has a new revision each time",
      objections_are_own(before, after, tx.user_id),
    )
    proved require kept_objections

    kept_carried = tx.keeps_rule(
      "objections are only carried over once",
      has_carried_objections or not before.has_carried_objections,
    )
    proved require kept_carried

    kept_holds = tx.keeps_rule(
      "nobody agrees to an outcome that another engineer objects to",
      objections_hold(before, after, tx.user_id),
    )
    proved require kept_holds

    objections_last = objections_end_for_a_reason(before, after, tx.user_id, tx.members)
    tx.guard_rule("an objection only ends for a reason", objections_last)

    kept_agreements = tx.keeps_rule(
      "an agreement is to someone else's proposal, exactly as it stood",
      agreements_match_proposals(before, after, tx.user_id),
    )
    proved require kept_agreements

    has_reasons = proposals_go_for_a_reason(before, after, tx.user_id, tx.role)
    tx.guard_rule("a proposal is only removed for a reason", has_reasons)

    none_is_deleted = sequences.all_changes(before.sequences, (_, _, later) => later is not none)
    kept_sequences = tx.keeps_rule("a sequence is never deleted", none_is_deleted)
    proved require kept_sequences

    kept_ids = tx.keeps_rule("an id is never used again", ids_are_new(before, after))
    proved require kept_ids

    keeps_meanings = tx.role == Role.engineer.rank or agreed_meanings_stay(before, after)
    tx.guard_rule("only an engineer rewords what's agreed", keeps_meanings)

    keeps_objected = tx.role == Role.engineer.rank or objected_meanings_stay(before, after)
    tx.guard_rule("only an engineer rewords what's objected to", keeps_objected)

    kept_basis = tx.keeps_rule(
      "once an outcome is agreed, only an engineer changes the rest state or the machine",
      tx.role == Role.engineer.rank or agreed_basis_stays(before, after),
    )
    proved require kept_basis

    are_named = names.all_new_values(before.names, name => copy name, name => can_be_seen(name))
    tx.guard_rule("a person's name can be seen", are_named)

    kept_words = tx.keeps_rule(
      "a name, or why something can't happen, can be seen",
      new_words_can_be_seen(before, after),
    )
    proved require kept_words

    is_fixed = history.all_old_rows(before.history, _ => false)
    kept_history = tx.keeps_rule("the history is never changed", is_fixed)
    proved require kept_history

    is_signed =
      history.all_new_values(before.history, entry => entry.actor_id, id => id == tx.user_id)
    kept_signed = tx.keeps_rule("nobody writes history under another's name", is_signed)
    proved require kept_signed

    kept_record = tx.keeps_rule(
      "the history has each agreement, and each that's taken back",
      agreements_are_recorded(before, after),
    )
    proved require kept_record

    kept_requests = tx.keeps_rule(
      "a request is its author's own, has the design as it stands, and is never edited",
      requests_are_own_and_current(before, after, tx.user_id),
    )
    proved require kept_requests

    kept_lapses = tx.keeps_rule(
      "each edit of a design is counted, and leaves no request open",
      edits_end_requests(before, after),
    )
    proved require kept_lapses

    are_fixed = releases.all_old_rows(before.releases, _ => false)
    kept_releases = tx.keeps_rule("a release never changes or goes", are_fixed)
    proved require kept_releases

    kept_signings = tx.keeps_rule(
      "a release is the open request, signed by an engineer who didn't make it",
      releases_are_signed_requests(before, after, tx.user_id, tx.role),
    )
    proved require kept_signings

    kept_numbers =
      tx.keeps_rule("releases are numbered without gaps", releases_are_in_order(before, after))
    proved require kept_numbers

    kept_complete = tx.keeps_rule(
      "a release answers every combination, and explains every state that's cut off",
      releases_are_complete(before, after),
    )
    proved require kept_complete

    kept_endings = tx.keeps_rule(
      "a request only ends for a reason, which is in the history",
      requests_end_for_a_reason(before, after, tx.user_id, tx.role),
    )
    proved require kept_endings

    // These are proved too, from the valid State that `invariants` guarantees at a start.
    if not tx.skips_proof {
      proved require if before.is_valid() { has_reasons }
      proved require if before.is_valid() { objections_last }
      proved require if before.is_valid() { keeps_meanings }
      proved require if before.is_valid() { keeps_objected }
      proved require if before.is_valid() { after.is_valid() }
    }
  }

  fn invariants(before: State, after: State, edit checks: saved_state.Checks) {
    outcomes_fit = outcomes_fit_outlines(before, after)
    checks.guard_rule("an outcome's states and event exist", outcomes_fit)
    objections_fit = objections_fit_outlines(before, after)
    checks.guard_rule("an objection's states and event exist", objections_fit)

    are_numbered = after.sequences.all_changes(before.sequences, (_, _, sequence) => {
      if sequence is some(saved) { has_own_ids(saved) } else { true }
    })

    checks.guard_rule("each state and event has an id of its own", are_numbered)

    // The first of these is a step towards the others, which a start's proof needs.
    proved require if before.is_valid() and checks.have_passed() {
      outcomes_fit and objections_fit and are_numbered
    }

    proved require if before.is_valid() and checks.have_passed() { after.is_numbered() }
    proved require if before.is_valid() and checks.have_passed() { after.proposals_fit() }
    proved require if before.is_valid() and checks.have_passed() { after.agreements_fit() }
    proved require if before.is_valid() and checks.have_passed() { after.objections_fit() }
  }
}
