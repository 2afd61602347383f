// Reading a column, and agreeing to its lines, as the page's calls would.
import calls { Seen }
import tasks
import server/scenarios { TestClient, move_clock }
import ../share/versions { Version }
import ./account { signed_in }
import ./cutter
import ./cutter { ready_to_release }
import ./decisions { Tally }
import ./door {
  at_rest, clamping, door_in, door_opens, paused, start, start_in, swinging, with_door_column,
}
import ./main { play }
import ./people { invited }
import ./proposals
import ./team { Team }
import ./terms

with scenarios

test "a column has its own proposals, in the grid's order, with what each would replace" {
  play(() => {
    team = with_door_column()
    team.agree(team.marco, door_in(clamping))
    team.propose(team.paolo, door_in(clamping), :stays)
    team.propose(team.paolo, door_in(swinging), :stays)
    team.giulia.send(Server.terms.move(team.id, paused, at_rest))

    lines = team.column(team.marco, door_opens)
    expect lines.map(it => "{it.state.name}, {it.rivals}")
      == ["Paused, 0", "At rest, 0", "Swinging, 1", "Swinging, 1", "Clamping, 0"]
    expect lines[..4].all(it => it.replaces is none)
    expect lines[4].replaces == Answer { outcome: :goes_to(paused), note: "Hold the drawbar" }
    expect lines[4].proposal == team.cell(door_in(clamping)).proposals[0]
    expect team.column(team.marco, start).map(it => it.state.name) == ["At rest"]
  })
}

test "what was passed over goes by the order of things, even if the clock is set back" {
  play(() => {
    (team, place) = (with_door_column(), door_in(swinging))
    team.propose(team.paolo, place, :stays)
    move_clock(-2h)
    team.agree(team.marco, place)
    move_clock(-2h)
    team.propose(team.giulia, place, :goes_to(at_rest))

    // Neither of these is an edit.
    team.revise(team.paolo, place, :stays)
    team.comment(team.paolo, place, "Why not?")
    expect team.column(team.marco, door_opens)
        .filter(it => it.is_passed_over)
        .map(it => it.proposal.author)
      == ["paolo"]

    team.revise(team.paolo, place, :goes_to(clamping))
    team.revise(team.paolo, place, :stays)
    expect not team.column(team.marco, door_opens).any(it => it.is_passed_over)
  })
}

test "a row has no such list" {
  play(() => {
    team = with_door_column()
    expect team.column(team.marco, swinging) fails e and e.message == "That event has been removed."
  })
}

// What the page would send if every line were ticked.
fn all_ticked(team: Team) -> List<Version> {
  team.column(team.marco, door_opens).map(line => line.proposal.version)
}

// The revision to send from a list that has shown every rival.
const up_to_date = 1_000_000

fn press(
  team: Team,
  person: TestClient,
  ticked: List<Version>,
  newest_shown: Int = up_to_date,
) -> Tally {
  person.send(Server.decisions.agree_column(team.id, door_opens, Seen.of(ticked), newest_shown))
}

test "a press makes an ordinary agreement of each ticked line, and of no other" {
  play(() => {
    team = with_door_column()
    var ticked = all_ticked(team)
    _ = ticked.remove(2)
    places: List<Place> = [door_in(at_rest), door_in(swinging), door_in(paused)]
    expect press(team, team.marco, ticked) == Tally { agreed: places }
      and team.agreed_places() == places
    for place in places {
      cell = team.cell(place)
      expect cell.agreement?.author == "giulia" and cell.agreement?.engineer == "marco"
      expect cell.history.map(it => "{it.actor} {it.deed.name}")
        == ["giulia proposed", "marco agreed"]
    }

    expect team.sheet().proposed.map(it => it.place) == [start_in(at_rest), door_in(clamping)]
  })
}

test "a line that Agree would refuse is named with why, and the others are agreed" {
  play(() => {
    team = with_door_column()
    place = door_in(swinging)
    var ticked = all_ticked(team)
    why = each(
      "edited",
      "reworded",
      "agreed outcome changed",
      "agreed by elena",
      "withdrawn",
      "objected",
      "your own",
    )
    match why {
      "edited" => team.revise(team.giulia, place, :stays)
      "reworded" => team.rename(team.giulia, swinging, "Swinging", "Parking")
      "agreed outcome changed" => {
        team.propose(team.paolo, place, :stays)
        team.agree(team.elena, place, "paolo")
      }
      "agreed by elena" => team.agree(team.elena, place)
      "withdrawn" => team.withdraw(team.giulia, place)
      "objected" => team.object(team.elena, place, "No.")
      else => {
        team.propose(team.marco, place, :stays)
        ticked[1] = team.opened(place, "marco").value
      }
    }

    before = team.cell(place)
    tally = press(team, team.marco, ticked)
    expect tally.agreed == [door_in(at_rest), door_in(clamping), door_in(paused)]
    expect tally.refused is [only] and only.place == place and only.reason.contains(why)
    expect team.cell(place) == before
  })
}

test "a line is refused for a rival that the list hadn't shown, but not for one that has gone again" {
  play(() => {
    team = with_door_column()
    (ticked, newest_shown) = (all_ticked(team), team.column(team.marco, door_opens)[3].newest)
    for state in [swinging, clamping] { team.propose(team.paolo, door_in(state), :stays) }
    team.withdraw(team.paolo, door_in(clamping))
    team.propose(team.paolo, start_in(paused), :stays)
    tally = press(team, team.marco, ticked, newest_shown)
    expect tally.agreed == [door_in(at_rest), door_in(clamping), door_in(paused)]
    expect tally.refused.map(it => it.place) == [door_in(swinging)]
  })
}

test "a press by anyone but an engineer, or with a line from another column, agrees nothing" {
  play(() => {
    team = with_door_column()
    for person in [invited("rita").0, copy team.paolo, signed_in("admin")] {
      expect press(team, person, all_ticked(team)) fails e and e.kind is :forbidden
    }

    stray = team.opened(start_in(at_rest)).value
    expect press(team, team.marco, all_ticked(team)[1..] + [stray]) fails e and e.kind is :invalid
    expect team.agreed_places().is_empty()
  })
}

test "a cell can't be agreed twice in one press, even by a line that's made up to replace the first" {
  play(() => {
    team = with_door_column()
    team.propose(team.paolo, door_in(swinging), :stays)
    (first, second) = (team.opened(door_in(swinging)), team.opened(door_in(swinging), "paolo"))
    made_up = Version { ..second.value, replaces: first.value.revision }
    expect press(team, team.marco, [first.value, made_up]) fails e and e.kind is :invalid
    expect team.agreed_places().is_empty()
  })
}

test "a press makes an open request lapse once, and only if it agrees something" {
  play(() => {
    team = ready_to_release()
    (id, marco) = (team.id, team.marco)
    places = [Place { state: cutter.at_rest, event: cutter.start }, cutter.restart]
    for place in places { team.propose(team.giulia, place, :stays) }
    ticked = places.map(place => team.opened(place).value)
    _ = team.request(team.giulia)

    stale = ticked.map(it => Version { ..it, revision: 0 })
    for lines in [stale, []] {
      tally =
        marco.send(Server.decisions.agree_column(id, cutter.start, Seen.of(lines), up_to_date))
      expect tally.agreed.is_empty() and tally.refused.size == lines.size
    }

    expect team.requests() == ["giulia requested"]
    _ = marco.send(Server.decisions.agree_column(id, cutter.start, Seen.of(ticked), up_to_date))
    expect team.requests() == ["giulia requested", "marco lapsed The design was changed."]
  })
}

test "of two engineers who press at once while a line is withdrawn, each is told what they agreed" {
  play(() => {
    team = with_door_column()
    (engineers, ticked) = ([copy team.marco, copy team.elena], all_ticked(team))
    withdrawal = Server.proposals.withdraw(team.id, door_in(paused), Seen.of(ticked[3].revision))
    simulate(only: [], () => {
      tallies = tasks.map_index(3, i => {
        if i < 2 { return press(team, engineers[i], ticked[i..]) }
        _ = team.giulia.post_call(withdrawal)
        Tally {}
      })

      for i, name in ["marco", "elena"] {
        theirs = team.agreed_places().filter(place => team.cell(place).agreement?.engineer == name)
        expect tallies[i].agreed == theirs and tallies[i].refused.size == 4 - i - theirs.size
      }

      is_withdrawn = team.deeds(door_in(paused)).has(:withdrew)
      expect team.agreed_places().size == (if is_withdrawn { 3 } else { 4 })
    })
  })
}

test "a press is saved whole and once, even if the server crashes or its disk fails" {
  play(() => {
    team = with_door_column()
    call = Server.decisions.agree_column(team.id, door_opens, Seen.of(all_ticked(team)), up_to_date)
    same_call = team.marco.with_header("idempotency-key", "k1")
    _ = simulate(() => same_call.post_call(call))
    expect same_call.send(call) == Tally { agreed: team.agreed_places() }
      and team.agreed_places().size == 4
    expect team.agreed_places().all(place => team.deeds(place) == [:proposed, :agreed])
  })
}
