// What the server saves. Rows are held in memory, and each change is synced to a log on disk before
// the reply is sent.
part state/rows
part state/queries
part state/specs

// What every change has to keep. Each of these compares the State before it with the State after.
part state/people_rules
part state/review_rules
part state/sequence_rules
part state/history_rules
part state/release_rules
part state/invariants

part state/old_objections

import server/members
import server/rules
import server/saved_state
import server/store
import ../share/behavior { Behavior }
import ../share/design { Details, Kind, Name, Note, Outline, SavedRemark, Term }
import ../share/outcomes { Answer, Names, Outcome, Place, meaning }
import ../share/snapshot { Reason, Settled, Snapshot }
import ../share/visible { can_be_seen }
import ./account { name_of }
import ./readiness
import ./roles
import ./roles { Role }

// Everyone who is signed in may see all of these rows.
pub type State {
  // By user id. These are shown to others, and email addresses aren't.
  pub names: store.Table<Text, UserName> = store.Table(),
  pub sequences: store.Table<Text, Sequence> = store.Table(),
  pub proposals: store.Table<ProposalKey, Proposal> = store.Table(),
  pub objections: store.Table<ObjectionKey, Objection> = store.Table(),
  pub readonly agreements: store.Table<AgreementKey, Agreement> = store.Table(),
  pub walks: store.Table<WalkKey, Walk> = store.Table(),
  pub requests: store.Table<Text, ReleaseRequest> = store.Table(),  // the open ones, by sequence
  pub readonly releases: store.Table<ReleaseKey, Release> = store.Table(),
  pub edit_counts: store.Table<Text, Int> = store.Table(),  // by sequence
  pub last_revision: Int = 0,
  has_carried_objections: Bool = false,  // See state/old_objections.stet.
  pub history: store.Table<EntryKey, Entry, store.InMemory, EntryIndexes> = store.Table(),
}

pub State is store.Tables

// This is the only way for another module to write an agreement, and main.stet says who may use it.
pub fn State.put_agreement(edit self, key: AgreementKey, agreement: Agreement) {
  @agreements.put(key, agreement)
}

// The same goes for a release.
pub fn State.add_release(edit self, id: Str, number: Int, release: Release) {
  @releases.insert((id, number), release)
}

pub fn State.remove_agreement(edit self, key: AgreementKey) { @agreements.remove(key) }

pub const database = saved_state.Database<State>.new()

// Users sign in with an email address that they've shown is theirs. Their session is in a cookie.
pub const store_options: saved_state.Options = saved_state.Options {
  members: members.Options {
    token_transport: :cookie,
    names: :confirmed_emails,
    // So that an admin who leaves can be removed by another. Any admin can then demote or disable
    // the rest.
    top_role: Role.admin.rank,
  },
}

pub State is saved_state.Stored {
  keeps_members = true
  keeps_jobs = true
  staff_role = Role.admin.rank  // The lowest rank for an export that takes `Staff`.

  // This runs after every change, whichever mutation, job or sign-up made it. If a rule is broken,
  // nothing is saved. state.tests breaks each one on purpose.
  //
  // A `proved require` is proved of every change. One that begins `if before.is_valid()` rests on
  // what `invariants` guarantees at a start.
  fn rules(before: State, after: State, edit tx: saved_state.Tx) {
    // A new table won't compile until it's listed here. Give it rules too.
    State {
      names: _,
      sequences: _,
      proposals: _,
      objections: _,
      agreements: _,
      walks: _,
      requests: _,
      releases: _,
      edit_counts: _,
      last_revision: _,
      has_carried_objections: _,
      history: _,
    } = after

    people_rules(before, after, edit tx)
    review_rules(before, after, edit tx)
    old_objection_rules(before, after, edit tx)
    sequence_rules(before, after, edit tx)
    history_rules(before, after, edit tx)
    release_rules(before, after, edit tx)
    if not tx.skips_proof {
      proved require if before.is_valid() { after.is_valid() }
    }
  }

  // This runs after every change too, and on all of the rows when a new version first starts.
  fn invariants(before: State, after: State, edit checks: saved_state.Checks) {
    outcomes_fit = outcomes_fit_outlines(before, after)
    checks.guard_rule("an outcome's states and event exist", outcomes_fit)
    objections_fit = objections_fit_outlines(before, after)
    checks.guard_rule("an objection's states and event exist", objections_fit)

    have_own_ids = after.sequences.all_changes(before.sequences, (_, _, sequence) => {
      if sequence is some(saved) { saved.has_own_ids() } else { true }
    })

    checks.guard_rule("each state and event has an id of its own", have_own_ids)

    // The first of these is a step towards the others, which a start's proof needs.
    proved require if before.is_valid() and checks.have_passed() {
      outcomes_fit and objections_fit and have_own_ids
    }

    proved require if before.is_valid() and checks.have_passed() { after.all_have_own_ids() }
    proved require if before.is_valid() and checks.have_passed() { after.proposals_fit() }
    proved require if before.is_valid() and checks.have_passed() { after.agreements_fit() }
    proved require if before.is_valid() and checks.have_passed() { after.objections_fit() }
  }
}
