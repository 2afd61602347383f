// Scenes of a request for a release, up to its signing.
import calls { Edit, Seen }
import server/scenarios
import ../share/design { Details, Remark }
import ./account { signed_in }
import ./cells
import ./cutter { Cutter, at_rest, done, restart, start, swinging }
import ./decisions
import ./main { play }
import ./people
import ./people { invited }
import ./sequences
import ./terms { Wording }
import ./walks

with scenarios

test "anyone but a reader requests a release, and a sequence has one open request at most" {
  play(() => {
    cutter = Cutter()
    expect cutter.request(invited("rita").0) fails e and e.kind is :forbidden
    _ = cutter.request(each(cutter.giulia, cutter.marco, signed_in("admin")), "First machine")
    expect cutter.request(cutter.paolo) fails e
      and e.message == "This sequence already has an open request."
  })
}

test "only its author withdraws a request, and only an engineer declines one" {
  play(() => {
    cutter = Cutter()
    (id, first) = (cutter.id, cutter.request(cutter.giulia, "First machine"))
    for person in [copy cutter.paolo, copy cutter.marco, signed_in("admin")] {
      expect person.send(Server.requests.withdraw(id, first)) fails e and e.kind is :forbidden
    }

    for person in [copy cutter.giulia, signed_in("admin")] {
      expect person.send(Server.requests.decline(id, first, "No")) fails e and e.kind is :forbidden
    }

    cutter.giulia.send(Server.requests.withdraw(id, first))
    second = cutter.request(cutter.giulia)
    expect cutter.giulia.send(Server.requests.withdraw(id, first)) fails e and e.kind is :not_found
    expect cutter.elena.send(Server.requests.decline(id, first, "No")) fails e
      and e.kind is :not_found

    signed_in("admin").send(Server.people.set_role(cutter.giulia_id, :reader))
    expect cutter.giulia.send(Server.requests.withdraw(id, second)) fails e and e.kind is :forbidden
    cutter.elena.send(Server.requests.decline(id, second, "Wait for the trial run"))
    expect cutter.requests() == [
      "giulia requested First machine",
      "giulia withdrew_request",
      "giulia requested",
      "elena declined “Wait for the trial run”",
    ]
  })
}

test "a sequence with no event can't be released" {
  play(() => {
    cutter = Cutter()
    id = cutter.giulia.send(Server.sequences.start(Details { name: "Homing", machine: "VM 800" }))
    expect Cutter { ..cutter, id }.refusal() == "There's no event yet."
  })
}

test "a blank, a flagged walk and a trap without a reason are each in the way" {
  play(() => {
    cutter = Cutter()
    (team, id, giulia) = (cutter.team, cutter.id, cutter.giulia)
    door = giulia.send(Server.terms.add(id, :event, Wording { name: "Door opens" }))
    expect cutter.refusal()
      == "2 combinations are unanswered: “Door opens” in “At rest”, “Door opens” in “Swinging”."
    giulia.send(Server.terms.remove(id, Seen.of(team.usage(door))))

    giulia.send(Server.walks.save(id, at_rest, [start, done], at_rest, "Round trip"))
    team.settle(swinging, done, :stays)
    trap = "A reason is needed, since “Swinging” has no way back."
    reason = Reason { state: swinging, text: "Only a technician can free the arm" }
    expect cutter.refusal() == "1 saved walk is flagged: “Round trip”. {trap}"
    expect cutter.refusal([reason]) == "1 saved walk is flagged: “Round trip”."

    giulia.send(Server.walks.remove(id, team.sheet().walks[0].id))
    (invisible, stray) =
      (Reason { ..reason, text: "\u{200e}" }, Reason { ..reason, state: at_rest })
    expect cutter.refusal() == trap and cutter.refusal([invisible, stray]) == trap
    _ = cutter.request(giulia, "First machine", [invisible, stray, reason, reason])
    expect cutter.requests()
      == ["giulia requested First machine · “Swinging”: Only a technician can free the arm"]
  })
}

test "an unreachable state needs a reason too" {
  play(() => {
    cutter = Cutter()
    cutter.team.settle(at_rest, start, :stays)
    expect cutter.refusal() == "A reason is needed, since “Swinging” is unreachable."
    _ = cutter.request(cutter.giulia, "", [Reason { state: swinging, text: "For the next model" }])
  })
}

test "an objection is only in the way if it's to the outcome that's agreed there" {
  play(() => {
    cutter = Cutter()
    (team, is_agreed) = (cutter.team, each(true, false))
    team.propose(cutter.paolo, restart, if is_agreed { :stays } else { :goes_to(at_rest) })
    cutter.elena.send(Server.decisions.object(cutter.id, team.opened(restart, "paolo"), "No."))
    if is_agreed {
      expect cutter.refusal() == "An objection stands to what's agreed for “Start” in “Swinging”."
    } else {
      _ = cutter.request(cutter.giulia)
    }
  })
}

type Touch = describe | add | reword | set_rest | remove | agree_again | take_back

fn Cutter.touch(self, how: Touch) {
  (id, details) = (@id, @team.sheet().details)
  match how {
    :describe => {
      change = Edit.of(details, Details { ..details, purpose: "Swaps the cutter." })
      _ = @elena.send(Server.sequences.describe(id, change))
    }
    :add => _ = @elena.send(Server.terms.add(id, :state, Wording { name: "Paused" }))
    :reword => {
      @team.rename(@elena, swinging, "Swinging", "Clamping")
      @team.rename(@elena, swinging, "Clamping", "Swinging")
    }
    :set_rest => @elena.send(Server.terms.set_rest(id, swinging))
    :remove => @elena.send(Server.terms.remove(id, Seen.of(@team.usage(done))))
    :agree_again => {
      @team.propose(@giulia, restart, :stays)
      @elena.send(Server.decisions.agree(id, @team.opened(restart)))
    }
    :take_back => @take_back(@elena)
  }
}

test "a request lapses at any edit or agreement, and one that's on its way is refused" {
  play(() => {
    cutter = Cutter()
    late = Server.requests.submit(cutter.id, cutter.shown(), "", [])
    revision = cutter.request(cutter.giulia)
    cutter.touch(each(Touch.all))
    expect cutter.paolo.send(late) fails e and e.code == "changed_elsewhere"
    expect cutter.giulia.send(Server.requests.withdraw(cutter.id, revision)) fails e
      and e.kind is :not_found
    expect cutter.requests() == ["giulia requested", "elena lapsed The design was changed."]
  })
}

test "it outlasts whatever leaves the design alone" {
  play(() => {
    cutter = Cutter()
    (team, id, paolo) = (cutter.team, cutter.id, cutter.paolo)
    (shown, revision) = (cutter.shown(), cutter.request(cutter.giulia))
    paolo.send(Server.cells.comment(id, restart, "Is it clamped?"))
    paolo.send(Server.terms.move(id, swinging, at_rest))
    paolo.send(Server.walks.save(id, at_rest, [start], swinging, "Start"))
    paolo.send(Server.sequences.set_archived(id, true))
    team.propose(paolo, restart, :goes_to(at_rest))
    cutter.marco.send(Server.decisions.object(id, team.opened(restart, "paolo"), "No."))

    // These are saved unchanged, or belong to another sequence.
    details = team.sheet().details
    _ = paolo.send(Server.sequences.describe(id, Edit.of(details, details)))
    team.rename(paolo, swinging, "Swinging", "Swinging")
    paolo.send(Server.terms.set_rest(id, at_rest))
    other = paolo.send(Server.sequences.start(details))
    _ = paolo.send(Server.terms.add(other, :event, Wording { name: "Start" }))

    cutter.giulia.send(Server.requests.withdraw(id, revision))
    _ = paolo.send(Server.requests.submit(id, shown, "", []))
  })
}
