// The rules for proposals, objections and agreements.
part of state

fn review_rules(before: State, after: State, edit tx: saved_state.Tx) {
  kept_edits = tx.keeps_rule(
    "only its author writes a proposal, and each edit has a new revision",
    edits_are_own_and_numbered(before, after, tx.user_id),
  )
  proved require kept_edits

  kept_engineers =
    tx.keeps_rule("only an engineer decides", only_engineers_decide(before, after, tx.role))
  proved require kept_engineers

  kept_objections = tx.keeps_rule(
    "an objection is its engineer's own, and has a new revision each time",
    objections_are_own(before, after, tx.user_id),
  )
  proved require kept_objections

  kept_holds = tx.keeps_rule(
    "nobody agrees to an outcome that another engineer objects to",
    objections_hold(before, after, tx.user_id),
  )
  proved require kept_holds

  objections_last = objections_end_for_a_reason(before, after, tx.user_id, tx.members)
  tx.guard_rule("an objection only ends for a reason", objections_last)

  kept_agreements = tx.keeps_rule(
    "an agreement is to someone else's proposal, exactly as it stood",
    agreements_match_proposals(before, after, tx.user_id),
  )
  proved require kept_agreements

  has_reasons = proposals_go_for_a_reason(before, after, tx.user_id, tx.role)
  tx.guard_rule("a proposal is only removed for a reason", has_reasons)

  if not tx.skips_proof {
    proved require if before.is_valid() { has_reasons }
    proved require if before.is_valid() { objections_last }
  }
}

// Every answer that's proposed is by its author, and has a revision that has never been used. So a
// reviewer who has the latest revision has seen the latest answer.
fn edits_are_own_and_numbered(before: State, after: State, user_id: Str) -> Bool {
  before.last_revision <= after.last_revision
    and after.proposals.all_changes(before.proposals, (key, old_proposal, new_proposal) => {
      proposal = new_proposal else return true
      if old_proposal?.revision == proposal.revision
          and old_proposal?.answer == proposal.answer
          and old_proposal?.names == proposal.names {
        return true
      }

      (_, _, author_id) = key
      author_id == user_id and before.last_revision < proposal.revision <= after.last_revision
    })
}

fn only_engineers_decide(before: State, after: State, role: Int) -> Bool {
  is_engineer = role == Role.engineer.rank
  after.agreements.all_changes(before.agreements, (_, _, _) => is_engineer)
    and after.objections.all_changes(
      before.objections,
      (key, _, _) => is_engineer or is_carried_over(before, after, key),
    )
}

fn objections_are_own(before: State, after: State, user_id: Str) -> Bool {
  after.objections.all_changes(before.objections, (key, _, new_objection) => {
    objection = new_objection else return true
    if is_carried_over(before, after, key) { return true }
    (_, _, _, engineer_id) = key
    engineer_id == user_id and before.last_revision < objection.revision <= after.last_revision
  })
}

fn objections_hold(before: State, after: State, user_id: Str) -> Bool {
  after.agreements.all_changes(before.agreements, ((id, place), _, new_agreement) => {
    agreement = new_agreement else return true
    before.objectors(id, place, agreement.answer.outcome).all(it => it == user_id)
  })
}

// Otherwise an engineer could clear a colleague's objection in one change, and agree in the next.
fn objections_end_for_a_reason(
  before: State,
  after: State,
  user_id: Str,
  accounts: members.Members,
) -> Bool {
  after.objections.all_changes(before.objections, (key, old_objection, new_objection) => {
    (some(objection), none) = (old_objection, new_objection) else return true
    (id, place, outcome_key, engineer_id) = key
    outcome = outcome_key.outcome()
    is_agreed = engineer_id == user_id
      and after.agreements.get((id, place))?.answer.outcome == outcome
      and after.has_new_in_cell(before, id, place, :agreed)
      and not after.proposals_at(id, place).any(((_, it)) => objection.objected_to.has(it.revision))
    is_lifted = (engineer_id == user_id or roles.is_away(accounts, engineer_id))
      and after.has_new_in_cell(before, id, place, :lifted)
    is_agreed or is_lifted or not after.fits(id, place, outcome)
  })
}

fn agreements_match_proposals(before: State, after: State, user_id: Str) -> Bool {
  after.agreements.all_changes(before.agreements, ((id, place), _, new_agreement) => {
    agreement = new_agreement else return true
    proposal = before.proposals.get((id, place, agreement.author_id)) else return false
    agreement.engineer_id == user_id
      and agreement.author_id != user_id
      and agreement.answer == proposal.answer
      and agreement.revision == proposal.revision
      and agreement.names == proposal.names
  })
}

// A proposal goes when it's withdrawn, agreed or dismissed, or with a term that it mentions.
fn proposals_go_for_a_reason(before: State, after: State, user_id: Str, role: Int) -> Bool {
  after.proposals.all_changes(before.proposals, (key, old_proposal, new_proposal) => {
    (some(proposal), none) = (old_proposal, new_proposal) else return true
    (id, place, author_id) = key
    agreement = after.agreements.get((id, place))
    is_agreed = agreement?.author_id == author_id and agreement?.revision == proposal.revision
    is_held = not before.objectors(id, place, proposal.answer.outcome).is_empty()
    is_dismissed = role == Role.engineer.rank and is_held
    author_id == user_id
      or is_agreed
      or is_dismissed
      or not after.fits(id, place, proposal.answer.outcome)
  })
}
