// Scenes of a request for a release, up to its signing.
import calls { Edit }
import server/scenarios
import ../share/design { Details }
import ./account { signed_in }
import ./cutter { at_rest, done, ready_to_release, restart, start, swinging }
import ./main { play }
import ./people
import ./people { id_of, invited }
import ./sequences
import ./team { Team }
import ./terms { Wording }
import ./walks

with scenarios

test "anyone but a reader requests a release, and a sequence has one open request at most" {
  play(() => {
    team = ready_to_release()
    expect team.request(invited("rita").0) fails e and e.kind is :forbidden
    _ = team.request(each(team.giulia, team.marco, signed_in("admin")), "First machine")
    expect team.request(team.paolo) fails e
      and e.message == "This sequence already has an open request."
  })
}

test "only its author withdraws a request, and only an engineer declines one" {
  play(() => {
    team = ready_to_release()
    (id, first) = (team.id, team.request(team.giulia, "First machine"))
    for person in [copy team.paolo, copy team.marco, signed_in("admin")] {
      expect person.send(Server.requests.withdraw(id, first)) fails e and e.kind is :forbidden
    }

    for person in [copy team.giulia, signed_in("admin")] {
      expect person.send(Server.requests.decline(id, first, "No")) fails e and e.kind is :forbidden
    }

    team.giulia.send(Server.requests.withdraw(id, first))
    second = team.request(team.giulia)
    expect team.giulia.send(Server.requests.withdraw(id, first)) fails e and e.kind is :not_found
    expect team.elena.send(Server.requests.decline(id, first, "No")) fails e
      and e.kind is :not_found

    signed_in("admin").send(Server.people.set_role(id_of("giulia"), :reader))
    expect team.giulia.send(Server.requests.withdraw(id, second)) fails e and e.kind is :forbidden
    team.elena.send(Server.requests.decline(id, second, "Wait for the trial run"))
    expect team.requests() == [
      "giulia requested First machine",
      "giulia withdrew_request",
      "giulia requested",
      "elena declined “Wait for the trial run”",
    ]
  })
}

test "a sequence with no event can't be released" {
  play(() => {
    team = ready_to_release()
    id = team.giulia.send(Server.sequences.start(Details { name: "Homing", machine: "VM 800" }))
    expect Team { ..team, id }.refusal() == "There's no event yet."
  })
}

test "a blank, a flagged walk and a trap without a reason are each in the way" {
  play(() => {
    team = ready_to_release()
    (id, giulia) = (team.id, team.giulia)
    door = team.add(:event, "Door opens")
    expect team.refusal()
      == "2 combinations are unanswered: “Door opens” in “At rest”, “Door opens” in “Swinging”."
    team.remove(giulia, door)

    giulia.send(Server.walks.save(id, at_rest, [start, done], at_rest, "Round trip"))
    team.settle(swinging, done, :stays)
    trap = "A reason is needed, since “Swinging” has no way back."
    reason = Reason { state: swinging, text: "Only a technician can free the arm" }
    expect team.refusal() == "1 saved walk is flagged: “Round trip”. {trap}"
    expect team.refusal([reason]) == "1 saved walk is flagged: “Round trip”."

    giulia.send(Server.walks.remove(id, team.sheet().walks[0].id))
    (invisible, stray) =
      (Reason { ..reason, text: "\u{200e}" }, Reason { ..reason, state: at_rest })
    expect team.refusal() == trap and team.refusal([invisible, stray]) == trap
    _ = team.request(giulia, "First machine", [invisible, stray, reason, reason])
    expect team.requests()
      == ["giulia requested First machine · “Swinging”: Only a technician can free the arm"]
  })
}

test "an unreachable state needs a reason too" {
  play(() => {
    team = ready_to_release()
    team.settle(at_rest, start, :stays)
    expect team.refusal() == "A reason is needed, since “Swinging” is unreachable."
    _ = team.request(team.giulia, "", [Reason { state: swinging, text: "For the next model" }])
  })
}

test "an objection is only in the way if it's to the outcome that's agreed there" {
  play(() => {
    team = ready_to_release()
    is_agreed = each(true, false)
    team.propose(team.paolo, restart, if is_agreed { :stays } else { :goes_to(at_rest) })
    team.object(team.elena, restart, "No.", "paolo")
    if is_agreed {
      expect team.refusal() == "An objection stands to what's agreed for “Start” in “Swinging”."
    } else {
      _ = team.request(team.giulia)
    }
  })
}

type Touch = describe | add | reword | set_rest | remove | agree_again | take_back

fn Team.touch(self, how: Touch) {
  (id, details) = (@id, @sheet().details)
  match how {
    :describe => {
      change = Edit.of(details, Details { ..details, purpose: "Swaps the cutter." })
      _ = @elena.send(Server.sequences.describe(id, change))
    }
    :add => _ = @elena.send(Server.terms.add(id, :state, Wording { name: "Paused" }))
    :reword => {
      @rename(@elena, swinging, "Swinging", "Clamping")
      @rename(@elena, swinging, "Clamping", "Swinging")
    }
    :set_rest => @elena.send(Server.terms.set_rest(id, swinging))
    :remove => @remove(@elena, done)
    :agree_again => {
      @propose(@giulia, restart, :stays)
      @agree(@elena, restart)
    }
    :take_back => @take_back(@elena, restart)
  }
}

test "a request lapses at any edit or agreement, and one that's on its way is refused" {
  play(() => {
    team = ready_to_release()
    late = Server.requests.submit(team.id, team.shown_design(), "", [])
    revision = team.request(team.giulia)
    team.touch(each(Touch.all))
    expect team.paolo.send(late) fails e and e.code == "changed_elsewhere"
    expect team.giulia.send(Server.requests.withdraw(team.id, revision)) fails e
      and e.kind is :not_found
    expect team.requests() == ["giulia requested", "elena lapsed The design was changed."]
  })
}

test "it outlasts whatever leaves the design alone" {
  play(() => {
    team = ready_to_release()
    (id, paolo) = (team.id, team.paolo)
    (shown, revision) = (team.shown_design(), team.request(team.giulia))
    team.comment(paolo, restart, "Is it clamped?")
    paolo.send(Server.terms.move(id, swinging, at_rest))
    paolo.send(Server.walks.save(id, at_rest, [start], swinging, "Start"))
    paolo.send(Server.sequences.set_archived(id, true))
    team.propose(paolo, restart, :goes_to(at_rest))
    team.object(team.marco, restart, "No.", "paolo")

    // These are saved unchanged, or belong to another sequence.
    details = team.sheet().details
    _ = paolo.send(Server.sequences.describe(id, Edit.of(details, details)))
    team.rename(paolo, swinging, "Swinging", "Swinging")
    paolo.send(Server.terms.set_rest(id, at_rest))
    other = paolo.send(Server.sequences.start(details))
    _ = paolo.send(Server.terms.add(other, :event, Wording { name: "Start" }))

    team.giulia.send(Server.requests.withdraw(id, revision))
    _ = paolo.send(Server.requests.submit(id, shown, "", []))
  })
}
