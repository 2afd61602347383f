// Who may do what. Queries and mutations get their rows from these functions, and don't test the
// user themselves. Everyone who is signed in may read every sequence.
import calls
import server/backend { Tx, User }
import ../share/design { Sequence }
import ./roles
import ./roles { Role }
import ./state { State }

pub type Action = comment | design | decide

// The first row that matches wins.
table role_refusal(role: Role, action: Action) -> Str? {
  _         | :comment => none
  :reader   | :design  => "A reader can look and comment. Ask an admin for a role that can edit."
  _         | :design  => none
  :engineer | :decide  => none
  _         | :decide  => "Only a mechanical engineer can decide that."
}

claim every role: Role { (role_refusal(role, :decide) is none) == (role == :engineer) }

pub fn may(rank: Int, action: Action) -> Bool {
  role_refusal(roles.with_rank(rank), action) is none
}

pub fn permit(tx: Tx, action: Action) {
  if role_refusal(roles.with_rank(tx.role), action) is some(reason) { fail calls.forbidden(reason) }
}

pub fn sequences(db: State, _user: User) -> List<(Text, Sequence)> { db.sequences.all().to_list() }
