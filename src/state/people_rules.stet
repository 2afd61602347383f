// The rules for people's names, and for what a reader may change.
part of state

fn people_rules(before: State, after: State, edit tx: saved_state.Tx) {
  only_own_name =
    after.names.all_changes(before.names, (member_id, _, _) => member_id == tx.user_id)
  tx.guard_rule(
    "only an admin can set someone else's name",
    only_own_name or tx.role == Role.admin.rank,
  )

  are_named = after.names.all_new_values(before.names, name => copy name, name => can_be_seen(name))
  tx.guard_rule("a person's name can be seen", are_named)

  kept_designers =
    tx.keeps_rule("a reader can't change a design", only_designers_design(before, after, tx.role))
  proved require kept_designers
}

fn only_designers_design(before: State, after: State, role: Int) -> Bool {
  may_design = role != Role.reader.rank
  after.sequences.all_changes(before.sequences, (_, _, _) => may_design)
    and after.proposals.all_changes(before.proposals, (_, _, _) => may_design)
    and after.walks.all_changes(before.walks, (_, _, _) => may_design)
    and after.requests.all_changes(before.requests, (_, _, _) => may_design)
}
