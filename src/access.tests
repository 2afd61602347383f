import calls { Edit, Seen }
import extra/data_table
import server/access_test { Customer }
import server/scenarios { anonymous }
import server/two_worlds
import ../share/design { Details }
import ../share/outcomes { Answer }
import ./account { joined, signed_in }
import ./cells
import ./columns
import ./history
import ./main { play }
import ./people { invited }
import ./proposals
import ./releases
import ./requests
import ./sequences
import ./spreadsheet
import ./team { Team, at_rest, change_asked, starting, swinging, unclamping }
import ./walks

// This fails if a user can see or change what's another's, or use what's only for admins. It finds
// each export by itself. Colleagues work on the same sequences, so those exports are `:shared`.
test "each route keeps users apart" with scenarios {
  set_time_limit(5m)
  access_test.run(play, set_up_users, [
    :shared("/_calls/account/join"),
    :shared("/_calls/reset/*"),
    :shared("/_calls/cells/*"),
    :shared("/_calls/columns/*"),
    :shared("/_calls/decisions/*"),
    :shared("/_calls/example/*"),
    :shared("/_calls/history/*"),
    :shared("/_calls/proposals/*"),
    :shared("/_calls/releases/*"),
    :shared("/_calls/requests/*"),
    :shared("/_calls/sequences/*"),
    :shared("/_calls/spreadsheet/*"),
    :shared("/_calls/terms/*"),
    :shared("/_calls/walks/*"),
  ])
}

// The test above lets a `:shared` route send anything. This one plays a scene twice, changing only
// a secret, and fails if any route then sends an outsider something different.
test "only an admin can tell what a member's email address is" with scenarios {
  set_time_limit(5m)
  two_worlds.run(play, worlds => {
    (admin, team) = (signed_in("admin"), Team())
    _ = worlds.secretly_either(
      owner: admin,
      outsiders: [copy team.marco, anonymous()],
      () => admin.post_call(Server.people.invite("Ann", "ann@example.com", :reader)),
      () => admin.post_call(Server.people.invite("Ann", "amy@example.com", :reader)),
    )

    // The test can't make up these calls, whose arguments have to fit each other.
    team.settle(at_rest, change_asked, :goes_to(swinging))
    team.propose(team.marco, starting, :stays)
    team.revise(team.marco, starting, :goes_to(unclamping))
    team.marco.send(Server.walks.save(team.id, at_rest, [change_asked], swinging, "Start"))
    team.propose(team.giulia, starting, :stays)
    team.object(team.marco, starting, "It has to start.")
    team.dismiss(team.marco, starting)
    release_and_request(team)
    team.withdraw(team.marco, starting)
    _ = anonymous().post_call(Server.cells.open(team.id, starting))
  })
}

// The list in the next test would miss an export that's added later, but this one finds each.
test "a stranger, or someone who has left, can't tell what work has been done" with scenarios {
  set_time_limit(5m)
  two_worlds.run(play, worlds => {
    (team, (leaver, leaver_id)) = (Team(), invited("luca", :engineer))
    signed_in("admin").send(Server.people.set_disabled(leaver_id, true))
    _ = worlds.secretly(owner: team.giulia, outsiders: [anonymous(), leaver], () => {
      team.rename(team.giulia, swinging, "Swinging", "Parking")
      team.settle(at_rest, change_asked, :goes_to(swinging))
      team.propose(team.giulia, starting, :stays)
      team.giulia.send(Server.walks.save(team.id, at_rest, [change_asked], swinging, "Start"))
      release_and_request(team)
      team.giulia.post_call(Server.sequences.start(Details { name: "Homing", machine: "VM 900" }))
    })

    // The test can't make up these calls, whose arguments have to fit each other. They have to be
    // the same in both worlds, so these two numbers can't be read from the server.
    (revision, edit_count) = (Seen.of(2), Seen.of(4))
    change = Edit.of(Answer { outcome: :stays }, Answer { outcome: :goes_to(unclamping) })
    for outsider in [anonymous(), leaver] {
      _ = outsider.post_call(Server.proposals.revise(team.id, starting, change))
      _ = outsider.post_call(Server.proposals.withdraw(team.id, starting, revision))
      _ = outsider.post_call(Server.cells.open(team.id, starting))
      _ = outsider.post_call(Server.requests.submit(team.id, edit_count, "", []))
    }
  })
}

test "a stranger, or someone who has left, can't read any part of a sequence" with scenarios {
  play(() => {
    (team, (leaver, leaver_id)) = (Team(), invited("luca", :engineer))
    signed_in("admin").send(Server.people.set_disabled(leaver_id, true))
    for outsider in [anonymous(), leaver] {
      statuses = [
        outsider.post_call(Server.sequences.list()).status(),
        outsider.post_call(Server.sequences.sheet(team.id)).status(),
        outsider.post_call(Server.cells.open(team.id, starting)).status(),
        outsider.post_call(Server.columns.open(team.id, change_asked)).status(),
        outsider.post_call(Server.history.search(team.id, data_table.Query {})).status(),
        outsider.post_call(Server.spreadsheet.agreed_behavior(team.id)).status(),
        outsider.post_call(Server.releases.list(team.id)).status(),
        outsider.post_call(Server.releases.open(team.id, 1)).status(),
        outsider.post_call(Server.releases.compare(team.id, 1, none)).status(),
        outsider.post_call(Server.requests.prospect(team.id)).status(),
        outsider.post_call(Server.requests.pending(team.id)).status(),
        outsider.post_call(Server.requests.open(team.id, 1)).status(),
        outsider.post_call(Server.requests.submit(team.id, team.shown_design(), "", [])).status(),
        outsider.post_call(Server.cells.comment(team.id, starting, "Hello")).status(),
      ]
      expect statuses.all(status => status == 401)
    }
  })
}

// Starts a sequence that's released once, and has an open request for a second release.
fn release_and_request(team: Team) {
  second = team.with_sequence([], [])
  event = second.add(:event, "Start")
  second.settle(at_rest, event, :stays)
  _ = second.release("First machine")
  second.settle(at_rest, event, :stays, "Beep.")
  _ = second.request(team.marco, "Second machine")
}

// This is called for each of two users, on one server.
fn set_up_users(name: Str) -> Customer {
  (admin, signed_out) = (signed_in("admin"), joined("old-{name}"))
  expect signed_out.post("/_calls/sign_out", "").status() == 204
  ((user, _), (leaver, leaver_id)) = (invited(name, :engineer), invited("left-{name}", :admin))
  Customer {
    people: [user],
    staff: [copy admin],
    staff_only: ["/_calls/people/*"],
    refused: [(signed_out, "/_calls/account/me")],
    leavers: [(leaver, admin.new_call(Server.people.set_disabled(leaver_id, true)))],
  }
}
