import server/scenarios { kill, start }
import ../share/outcomes { Outcome }
import ./main { play }
import ./people { invited }
import ./team { Team, at_rest, change_asked, door_opens, starting, swinging, unclamping }
import ./terms

with scenarios

fn outcomes_proposed(team: Team) -> List<Outcome> { team.sheet().proposed.map(it => it.outcome) }

test "two people can propose for one combination, but each only once" {
  play(() => {
    team = Team()
    team.propose(team.giulia, starting, :goes_to(unclamping))
    team.propose(team.marco, starting, :stays)
    expect team.propose(team.giulia, starting, :stays) fails e
      and e.message.contains("already have")
    expect outcomes_proposed(team).size == 2
  })
}

test "an answer that makes no sense is refused, with the reason" {
  play(() => {
    team = Team()
    for (place, outcome, reason) in [
      (starting, Outcome.goes_to(at_rest), "choose “Stays”"),
      (starting, Outcome.cannot_happen, "Say why it can't happen"),
      (starting, Outcome.goes_to(door_opens), "has been removed"),
      (Place { state: change_asked, event: at_rest }, Outcome.stays, "has been removed"),
    ] {
      expect team.propose(team.giulia, place, outcome) fails e and e.message.contains(reason)
    }
  })
}

test "only its author can edit or withdraw a proposal, and a reader can't make one" {
  play(() => {
    team = Team()
    team.propose(team.giulia, starting, :stays)
    revision = Seen.of(team.opened(starting).value.revision)
    withdrawing = Server.proposals.withdraw(team.id, starting, revision)
    change = Edit.of(Answer { outcome: :stays }, Answer { outcome: :goes_to(swinging) })
    expect team.marco.send(Server.proposals.revise(team.id, starting, change)) fails e
      and e.kind is :not_found
    expect team.marco.send(withdrawing) fails e and e.kind is :not_found
    expect team.propose(invited("rita").0, starting, :stays) fails e and e.kind is :forbidden

    team.revise(team.giulia, starting, :goes_to(swinging))
    expect outcomes_proposed(team) == [:goes_to(swinging)]
    expect team.giulia.send(withdrawing) fails e and e.code == "changed_elsewhere"
    team.withdraw(team.giulia, starting)
    expect outcomes_proposed(team).is_empty()
  })
}

test "a proposal that's sent again after a restart is saved once, and isn't refused" {
  play(() => {
    team = Team()
    same_call = team.giulia.with_header("idempotency-key", "k1")
    team.propose(same_call, starting, :stays)
    kill()
    start([])
    team.propose(same_call, starting, :stays)
    expect outcomes_proposed(team) == [:stays]
  })
}

test "removing a state removes the proposals in it and to it, and no others" {
  play(() => {
    team = Team()
    team.propose(team.giulia, starting, :goes_to(swinging))
    team.propose(team.marco, starting, :goes_to(unclamping))
    team.propose(team.marco, Place { state: swinging, event: door_opens }, :stays)
    team.remove(team.giulia, swinging)
    expect outcomes_proposed(team) == [:goes_to(unclamping)]
  })
}

test "a state isn't removed if it has been used since the person looked" {
  play(() => {
    team = Team()
    seen = Seen.of(team.usage(swinging))
    team.propose(team.marco, starting, :goes_to(swinging))
    expect team.giulia.send(Server.terms.remove(team.id, seen)) fails e
      and e.code == "changed_elsewhere"
  })
}

test "if one of several states is refused, nothing is proposed" {
  play(() => {
    team = Team()
    answer = Answer { outcome: :goes_to(swinging) }
    proposing = Server.proposals.propose(team.id, starting, answer, [
      unclamping,
      each(swinging, unclamping, 99),
    ])
    expect team.giulia.send(proposing) fails e and e.kind is :invalid
    expect outcomes_proposed(team).is_empty()
  })
}
