// Scenes of signing a request for a release.
import calls { Seen }
import tasks
import server/scenarios
import ../share/outcomes { Answer }
import ./account { signed_in }
import ./cells
import ./cutter { Cutter, at_rest, done, restart, start, swinging }
import ./decisions
import ./main { play }
import ./people
import ./proposals
import ./requests
import ./terms

with scenarios

test "only an engineer signs, and not their own request, even if they made it in another role" {
  play(() => {
    (cutter, admin) = (Cutter(), signed_in("admin"))
    revision = cutter.request(cutter.giulia)
    for person in [cutter.giulia, cutter.paolo, admin] {
      expect cutter.sign(person, revision) fails e and e.kind is :forbidden
    }

    admin.send(Server.people.set_role(cutter.giulia_id, :engineer))
    expect cutter.sign(cutter.giulia, revision) fails e
      and e.message.starts_with("This is your own request")
    expect cutter.sign(cutter.elena, revision) == 1
  })
}

test "two engineers who sign at once make one release" {
  play(() => {
    cutter = Cutter()
    (engineers, revision) = ([cutter.marco, cutter.elena], cutter.request(cutter.giulia))
    simulate(only: [], () => {
      numbers = tasks.map_index(2, i => cutter.sign(engineers[i], revision) catch _ { 0 })
      expect numbers.sorted() == [0, 1]
      expect cutter.refusal() == "Nothing has changed since release 1."
    })
  })
}

test "of a signing and an edit at once, the edit is never part of the release" {
  play(() => {
    cutter = Cutter()
    revision = cutter.request(cutter.giulia)
    simulate(only: [], () => {
      numbers = tasks.map_index(2, i => {
        if i == 0 {
          return cutter.sign(cutter.marco, revision) catch _ { 0 }
        }

        cutter.team.rename(cutter.elena, swinging, "Swinging", "Clamping")
        0
      })

      // So the edit is still there to be released.
      expect cutter.release() == numbers[0] + 1
    })
  })
}

test "requests that are declined or withdrawn take no number, and the history has them all" {
  play(() => {
    cutter = Cutter()
    (id, marco, elena) = (cutter.id, cutter.marco, cutter.elena)
    first = cutter.request(marco)
    expect cutter.sign(marco, first) fails e and e.kind is :forbidden
    elena.send(Server.requests.decline(id, first, "Wait for the trial run"))
    marco.send(Server.requests.withdraw(id, cutter.request(marco)))
    expect cutter.sign(elena, cutter.request(marco)) == 1
    expect cutter.requests() == [
      "marco requested",
      "elena declined “Wait for the trial run”",
      "marco requested",
      "marco withdrew_request",
      "marco requested",
      "elena signed Release 1",
    ]
  })
}

test "each sequence numbers its own releases, and reordering isn't enough for another" {
  play(() => {
    cutter = Cutter()
    expect cutter.release() == 1
    cutter.giulia.send(Server.terms.move(cutter.id, done, start))
    expect cutter.refusal() == "Nothing has changed since release 1."
    cutter.team.settle(swinging, start, :stays, "Raise alarm 2010")
    expect cutter.release() == 2

    // Only the latest release counts, so an earlier design can come back.
    cutter.team.settle(swinging, start, :stays)
    expect cutter.release() == 3 and cutter.another().release() == 1
  })
}

test "an objection to an agreed outcome leaves the request open, but nobody can sign it" {
  play(() => {
    cutter = Cutter()
    (team, id, revision) = (cutter.team, cutter.id, cutter.request(cutter.giulia))
    alarm = Answer { outcome: :stays, note: "Raise alarm 2010" }
    cutter.paolo.send(Server.proposals.propose(id, restart, alarm))
    cutter.elena.send(Server.decisions.object(id, team.opened(restart, "paolo"), "No."))
    for engineer in [cutter.marco, cutter.elena] {
      expect cutter.sign(engineer, revision) fails e
        and e.message == "An objection stands to what's agreed for “Start” in “Swinging”."
    }

    objection = cutter.elena.send(Server.cells.open(id, restart)).objections[0].version
    cutter.elena.send(Server.decisions.lift(id, Seen.of(objection), "It's harmless."))
    expect cutter.sign(cutter.marco, revision) == 1
  })
}

test "a request that has lapsed can't be signed, even once there's another just like it" {
  play(() => {
    cutter = Cutter()
    first = cutter.request(cutter.giulia)
    cutter.team.rename(cutter.elena, swinging, "Swinging", "Clamping")
    cutter.team.rename(cutter.elena, swinging, "Clamping", "Swinging")
    expect cutter.sign(cutter.marco, first) fails e and e.kind is :not_found
    second = cutter.request(cutter.giulia)
    expect cutter.sign(cutter.marco, first) fails e and e.kind is :not_found
    cutter.paolo.send(Server.cells.comment(cutter.id, restart, "Is it clamped?"))
    cutter.paolo.send(Server.terms.move(cutter.id, swinging, at_rest))
    expect cutter.sign(cutter.marco, second) == 1
  })
}
