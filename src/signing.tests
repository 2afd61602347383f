// Scenes of signing a request for a release.
import calls
import tasks
import server/scenarios
import ./account { signed_in }
import ./cutter { another_to_release, at_rest, done, ready_to_release, restart, start, swinging }
import ./main { play }
import ./people { id_of }
import ./requests
import ./terms

with scenarios

test "only an engineer signs, and not their own request, even if they made it in another role" {
  play(() => {
    (team, admin) = (ready_to_release(), signed_in("admin"))
    revision = team.request(team.giulia)
    for person in [team.giulia, team.paolo, admin] {
      expect team.sign(person, revision) fails e and e.kind is :forbidden
    }

    admin.send(Server.people.set_role(id_of("giulia"), :engineer))
    expect team.sign(team.giulia, revision) fails e
      and e.message.starts_with("This is your own request")
    expect team.sign(team.elena, revision) == 1
  })
}

test "two engineers who sign at once make one release" {
  play(() => {
    team = ready_to_release()
    (engineers, revision) = ([team.marco, team.elena], team.request(team.giulia))
    simulate(only: [], () => {
      numbers = tasks.map_index(2, i => team.sign(engineers[i], revision) catch _ { 0 })
      expect numbers.sorted() == [0, 1]
      expect team.refusal() == "Nothing has changed since release 1."
    })
  })
}

test "of a signing and an edit at once, the edit is never part of the release" {
  play(() => {
    team = ready_to_release()
    revision = team.request(team.giulia)
    simulate(only: [], () => {
      numbers = tasks.map_index(2, i => {
        if i == 0 {
          return team.sign(team.marco, revision) catch _ { 0 }
        }

        team.rename(team.elena, swinging, "Swinging", "Clamping")
        0
      })

      // So the edit is still there to be released.
      expect team.release() == numbers[0] + 1
    })
  })
}

test "requests that are declined or withdrawn take no number, and the history has them all" {
  play(() => {
    team = ready_to_release()
    (id, marco, elena) = (team.id, team.marco, team.elena)
    first = team.request(marco)
    expect team.sign(marco, first) fails e and e.kind is :forbidden
    elena.send(Server.requests.decline(id, first, "Wait for the trial run"))
    marco.send(Server.requests.withdraw(id, team.request(marco)))
    expect team.sign(elena, team.request(marco)) == 1
    expect team.requests() == [
      "marco requested",
      "elena declined “Wait for the trial run”",
      "marco requested",
      "marco withdrew_request",
      "marco requested",
      "elena signed Release 1",
    ]
  })
}

test "each sequence numbers its own releases, and reordering isn't enough for another" {
  play(() => {
    team = ready_to_release()
    expect team.release() == 1
    team.giulia.send(Server.terms.move(team.id, done, start))
    expect team.refusal() == "Nothing has changed since release 1."
    team.settle(swinging, start, :stays, "Raise alarm 2010")
    expect team.release() == 2

    // Only the latest release counts, so an earlier design can come back.
    team.settle(swinging, start, :stays)
    expect team.release() == 3 and another_to_release(team).release() == 1
  })
}

test "an objection to an agreed outcome leaves the request open, but nobody can sign it" {
  play(() => {
    team = ready_to_release()
    (id, revision) = (team.id, team.request(team.giulia))
    team.propose(team.paolo, restart, :stays, "Raise alarm 2010")
    team.object(team.elena, restart, "No.", "paolo")
    for engineer in [team.marco, team.elena] {
      expect team.sign(engineer, revision) fails e
        and e.message == "An objection stands to what's agreed for “Start” in “Swinging”."
    }

    team.lift(team.elena, restart)
    expect team.sign(team.marco, revision) == 1
  })
}

test "a request that has lapsed can't be signed, even once there's another just like it" {
  play(() => {
    team = ready_to_release()
    first = team.request(team.giulia)
    team.rename(team.elena, swinging, "Swinging", "Clamping")
    team.rename(team.elena, swinging, "Clamping", "Swinging")
    expect team.sign(team.marco, first) fails e and e.kind is :not_found
    second = team.request(team.giulia)
    expect team.sign(team.marco, first) fails e and e.kind is :not_found
    team.comment(team.paolo, restart, "Is it clamped?")
    team.paolo.send(Server.terms.move(team.id, swinging, at_rest))
    expect team.sign(team.marco, second) == 1
  })
}
