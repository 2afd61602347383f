import calls { Edit }
import tasks
import server/scenarios { TestClient, kill, start }
import ../share/design { Term }
import ../share/outcomes { Answer, Outcome }
import ./account { signed_in }
import ./main { play }
import ./people { id_of, invited }
import ./proposals
import ./team { Team, at_rest, change_asked, door_opens, starting, swinging, unclamping }
import ./terms { Wording }

with scenarios

// Returns why the server refuses, or "" if it doesn't.
fn agreeing(team: Team, person: TestClient, opened: Seen<Version>) -> Text {
  person.send(Server.decisions.agree(team.id, opened)) catch refusal { return refusal.message }
  ""
}

test "an agreed outcome stands until a change to it is agreed, and lasts through a restart" {
  play(() => {
    team = Team()
    team.settle(at_rest, change_asked, :goes_to(unclamping))
    team.propose(team.giulia, starting, :stays)
    kill()
    start([])
    expect team.agreed() == [:goes_to(unclamping)]
    expect agreeing(team, team.marco, team.opened(starting)) == ""
    expect team.agreed() == [:stays] and team.sheet().proposed.is_empty()
  })
}

test "only an engineer agrees, objects, dismisses or takes back" {
  play(() => {
    team = Team()
    team.settle(at_rest, change_asked, :stays)
    team.propose(team.giulia, starting, :goes_to(swinging))
    for person in [invited("rita").0, copy team.paolo, signed_in("admin")] {
      for call in [
        Server.decisions.agree(team.id, team.opened(starting)),
        Server.decisions.object(team.id, team.opened(starting), "No."),
        Server.decisions.dismiss(team.id, team.opened(starting)),
        Server.decisions.take_back(team.id, starting, team.shown_agreement(starting), "No."),
      ] {
        expect person.send(call) fails e
          and e.message == "Only a mechanical engineer can decide that."
      }
    }
  })
}

test "nobody agrees to their own proposal, even after being made an engineer" {
  play(() => {
    team = Team()
    team.propose(team.paolo, starting, :stays)
    signed_in("admin").send(Server.people.set_role(id_of("paolo"), :engineer))
    opened = team.opened(starting, "paolo")
    expect agreeing(team, team.paolo, opened).starts_with("This is your own proposal")
    expect agreeing(team, team.marco, opened) == ""
  })
}

test "a proposal that was edited after it was opened isn't agreed, even if it was edited back" {
  play(() => {
    team = Team()
    team.propose(team.giulia, starting, :stays)
    opened = team.opened(starting)
    team.revise(team.giulia, starting, :goes_to(swinging))
    expect agreeing(team, team.marco, opened).starts_with("This proposal was edited after you")
    team.revise(team.giulia, starting, :stays)
    expect agreeing(team, team.marco, opened).starts_with("This proposal was edited after you")
    expect team.marco.send(Server.decisions.object(team.id, opened, "No.")) fails e
      and e.code == "changed_elsewhere"
    expect team.agreed().is_empty()
  })
}

test "withdrawing a proposal and making another doesn't get round that" {
  play(() => {
    team = Team()
    team.propose(team.giulia, starting, :stays)
    opened = team.opened(starting)
    team.withdraw(team.giulia, starting)
    expect agreeing(team, team.marco, opened) == "That proposal has just been agreed or withdrawn."
    team.propose(team.giulia, starting, :goes_to(swinging))
    expect agreeing(team, team.marco, opened).starts_with("This proposal was edited after you")
  })
}

test "nor does renaming its state, its event or its target" {
  play(() => {
    team = Team()
    team.propose(team.giulia, starting, :goes_to(swinging))
    opened = team.opened(starting)
    term = team.usage(each(at_rest, change_asked, swinging)).term
    team.rename(team.giulia, term.id, term.name, "Something else")
    expect agreeing(team, team.marco, opened).starts_with("Its state or event was reworded")
  })
}

test "nor does changing what one of them is said to mean" {
  play(() => {
    team = Team()
    team.propose(team.giulia, starting, :goes_to(swinging))
    opened = team.opened(starting)
    Term { id, name, .. } = team.usage(each(at_rest, change_asked, swinging)).term
    change = Edit.of(Wording { name }, Wording { name, note: "With the door open." })
    _ = team.giulia.send(Server.terms.reword(team.id, id, change))
    expect agreeing(team, team.marco, opened).starts_with("Its state or event was reworded")
    expect agreeing(team, team.marco, team.opened(starting)) == ""
  })
}

test "a proposal has to be read again once the agreement that it would replace is taken back" {
  play(() => {
    team = Team()
    team.settle(at_rest, change_asked, :stays)
    team.propose(team.giulia, starting, :goes_to(swinging))
    opened = team.opened(starting)
    team.take_back(team.marco, starting)
    expect agreeing(team, team.marco, opened).starts_with("The agreed outcome changed")
    expect team.agreed().is_empty()
  })
}

test "of two engineers who agree to rival proposals at once, just one succeeds" {
  play(() => {
    team = Team()
    team.propose(team.giulia, starting, :stays)
    team.propose(team.paolo, starting, :goes_to(swinging))
    (engineers, opened) =
      ([team.marco, team.elena], [team.opened(starting), team.opened(starting, "paolo")])
    simulate(only: [], () => {
      refusals = tasks.map_index(2, i => agreeing(team, engineers[i], opened[i]))
      expect refusals.count(it => it.starts_with("The agreed outcome changed")) == 1
      expect team.agreed()
        == [if refusals[0] == "" { Outcome.stays } else { Outcome.goes_to(swinging) }]
    })
  })
}

test "an edit that races an agreement is never what gets agreed" {
  play(() => {
    team = Team()
    team.propose(team.giulia, starting, :stays)
    opened = team.opened(starting)
    change = Edit.of(Answer { outcome: :stays }, Answer { outcome: :goes_to(swinging) })
    simulate(only: [], () => {
      went_through = tasks.map_index(2, i => {
        if i == 0 { return agreeing(team, team.marco, opened) == "" }
        not (team.giulia.send(Server.proposals.revise(team.id, starting, change)) fails _)
      })

      expect went_through[0] != went_through[1]
      expect team.agreed().all(it => it is :stays) and team.agreed().is_empty() == went_through[1]
    })
  })
}

test "an objection stands until its engineer agrees, and doesn't hold another outcome" {
  play(() => {
    team = Team()
    team.propose(team.giulia, starting, :stays)
    team.object(team.marco, starting, "It has to start.")
    team.revise(team.giulia, starting, :stays)
    expect agreeing(team, team.elena, team.opened(starting))
      .starts_with("Another engineer has objected.")
    if each(true, false) {
      expect agreeing(team, team.marco, team.opened(starting)) == ""
    } else {
      team.revise(team.giulia, starting, :goes_to(unclamping))
      expect agreeing(team, team.elena, team.opened(starting)) == ""
    }
  })
}

test "an edit that nobody could see doesn't answer an objection" {
  play(() => {
    team = Team()
    team.propose(team.giulia, starting, :stays, "Raise alarm 2010.")
    team.object(team.marco, starting, "It has to start.")
    team.revise(team.giulia, starting, :stays, each("Raise alarm 2010. ", "Raise  alarm 2010.\n"))
    expect team.sheet().proposed[0].is_objected
    expect agreeing(team, team.elena, team.opened(starting))
      .starts_with("Another engineer has objected.")
  })
}

test "taking back leaves a blank, and doesn't take a newer agreement" {
  play(() => {
    team = Team()
    team.settle(at_rest, change_asked, :stays)
    late = Server.decisions.take_back(team.id, starting, team.shown_agreement(starting), "Unsafe.")
    team.settle(at_rest, change_asked, :goes_to(swinging))
    expect team.marco.send(late) fails e and e.code == "changed_elsewhere"
    team.take_back(team.marco, starting)
    expect team.agreed().is_empty()
  })
}

test "only an engineer renames or removes what an agreed outcome mentions" {
  play(() => {
    team = Team()
    team.settle(unclamping, change_asked, :goes_to(swinging))
    team.settle(at_rest, door_opens, :stays)
    term = team.usage(each(unclamping, change_asked, swinging)).term
    expect team.rename(team.giulia, term.id, term.name, "Other") fails e and e.kind is :forbidden
    team.rename(team.marco, term.id, term.name, "Other")

    removing = Server.terms.remove(team.id, Seen.of(team.usage(term.id)))
    expect team.giulia.send(removing) fails e and e.kind is :forbidden
    team.marco.send(removing)
    expect team.agreed() == [:stays]
  })
}

test "an agreement is saved whole and once, even if the server crashes or its disk fails" {
  play(() => {
    team = Team()
    team.propose(team.giulia, starting, :goes_to(swinging))
    call = Server.decisions.agree(team.id, team.opened(starting))
    same_call = team.marco.with_header("idempotency-key", "k1")
    _ = simulate(() => same_call.post_call(call))
    same_call.send(call)
    expect team.agreed() == [:goes_to(swinging)] and team.sheet().proposed.is_empty()
    expect team.deeds(starting) == [:proposed, :agreed]
  })
}
