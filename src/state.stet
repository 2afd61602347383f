// What the server saves, and the rules that it follows. Rows are held in memory, and each change is
// synced to a log on disk before the reply is sent.
import server/members
import server/saved_state
import server/store
import ../share/design { Details, Outline, Term }
import ./roles { Role }

// A form shows the message that follows each `where`.
pub type UserName = Text
  where not it.is_blank() and it.char_count() <= 100, "Enter a name of up to 100 characters."

pub data Sequence { details: Details, outline: Outline, next_term_id: Int }

pub fn Sequence.new(details: Details) -> Sequence {
  outline = Outline { states: [Term { id: 1, name: "At rest" }], events: [], rest: 1 }
  Sequence { details, outline, next_term_id: 2 }
}

pub type Deed = started | described | added | reworded | made_rest | removed

// An entry in a sequence's history. It has the names as they were at the time.
pub data Entry { at: Moment, actor_id: Text, deed: Deed, subject: Text, detail: Text }

// Everyone who is signed in may see all of these rows.
pub type State {
  // By user id. These are shown to others, and email addresses aren't.
  pub names: store.Table<Text, UserName> = store.Table(),
  pub sequences: store.Table<Text, Sequence> = store.Table(),

  // By sequence and then id, so each sequence's entries are in order.
  pub history: store.Table<(Text, Text), Entry> = store.Table(),
}

pub State is store.Tables

pub const database = saved_state.Database<State>.new()

// Users sign in with an email address that they've shown is theirs. Their session is in a cookie.
pub const store_options: saved_state.Options = saved_state.Options {
  members: members.Options {
    token_transport: :cookie,
    names: :confirmed_emails,
    // So that an admin who leaves can be removed by another. Any admin can then demote or disable
    // the rest.
    top_role: Role.admin.rank,
  },
}

pub State is saved_state.Stored {
  keeps_members = true
  keeps_jobs = true
  staff_role = Role.admin.rank  // The lowest rank for an export that takes `Staff`.

  // This runs after every change, whichever mutation, job or sign-up made it. If a rule is broken,
  // nothing is saved. state.tests breaks each one on purpose.
  fn rules(before: State, after: State, edit tx: saved_state.Tx) {
    State { names, sequences, history } = after

    only_own_name = names.all_changes(before.names, (member_id, _, _) => member_id == tx.user_id)
    tx.guard_rule(
      "only an admin can set someone else's name",
      only_own_name or tx.role == Role.admin.rank,
    )

    may_design = tx.role != Role.reader.rank
    kept_designers = tx.keeps_rule(
      "a reader can't change a design",
      sequences.all_changes(before.sequences, (_, _, _) => may_design),
    )
    proved require kept_designers

    tx.guard_rule("the history is never changed", history.all_old_rows(before.history, _ => false))
    is_signed =
      history.all_new_values(before.history, entry => entry.actor_id, id => id == tx.user_id)
    kept_signed = tx.keeps_rule("nobody writes history under another's name", is_signed)
    proved require kept_signed
  }
}
