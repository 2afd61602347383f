// Reading a column, and agreeing to its lines, as the page's calls would.
import calls { Edit, Seen }
import tasks
import server/scenarios { TestClient, move_clock }
import ../share/versions { Version }
import ./account { signed_in }
import ./cells
import ./cutter
import ./cutter { Cutter }
import ./decisions { Tally }
import ./door { Door, at_rest, clamping, door_in, door_opens, paused, start, start_in, swinging }
import ./main { play }
import ./people { invited }
import ./proposals
import ./terms

with scenarios

test "a column has its own proposals, in the grid's order, with what each would replace" {
  play(() => {
    door = Door()
    door.marco.send(Server.decisions.agree(door.id, door.team.opened(door_in(clamping))))
    door.propose(door.paolo, door_in(clamping), :stays)
    door.propose(door.paolo, door_in(swinging), :stays)
    door.giulia.send(Server.terms.move(door.id, paused, at_rest))

    lines = door.lines(door.marco)
    expect lines.map(it => "{it.state.name}, {it.rivals}")
      == ["Paused, 0", "At rest, 0", "Swinging, 1", "Swinging, 1", "Clamping, 0"]
    expect lines[..4].all(it => it.replaces is none)
    expect lines[4].replaces == Answer { outcome: :goes_to(paused), note: "Hold the drawbar" }
    expect lines[4].proposal == door.cell(door_in(clamping)).proposals[0]
    expect door.lines(door.marco, start).map(it => it.state.name) == ["At rest"]
  })
}

test "what was passed over goes by the order of things, even if the clock is set back" {
  play(() => {
    (door, place) = (Door(), door_in(swinging))
    door.propose(door.paolo, place, :stays)
    move_clock(-2h)
    door.marco.send(Server.decisions.agree(door.id, door.team.opened(place)))
    move_clock(-2h)
    door.propose(door.giulia, place, :goes_to(at_rest))

    // Neither of these is an edit.
    door.team.revise(door.paolo, place, :stays, :stays)
    door.paolo.send(Server.cells.comment(door.id, place, "Why not?"))
    expect door.lines(door.marco).filter(it => it.is_passed_over).map(it => it.proposal.author)
      == ["paolo"]

    door.team.revise(door.paolo, place, :stays, :goes_to(clamping))
    door.team.revise(door.paolo, place, :goes_to(clamping), :stays)
    expect not door.lines(door.marco).any(it => it.is_passed_over)
  })
}

test "a row has no such list" {
  play(() => {
    door = Door()
    expect door.lines(door.marco, swinging) fails e and e.message == "That event has been removed."
  })
}

// The revision to send from a list that has shown every rival.
const up_to_date = 1_000_000

fn press(
  door: Door,
  person: TestClient,
  ticked: List<Version>,
  newest_shown: Int = up_to_date,
) -> Tally {
  person.send(Server.decisions.agree_column(door.id, door_opens, Seen.of(ticked), newest_shown))
}

test "a press makes an ordinary agreement of each ticked line, and of no other" {
  play(() => {
    door = Door()
    var ticked = door.ticked()
    _ = ticked.remove(2)
    places: List<Place> = [door_in(at_rest), door_in(swinging), door_in(paused)]
    expect press(door, door.marco, ticked) == Tally { agreed: places } and door.agreed() == places
    for place in places {
      cell = door.cell(place)
      expect cell.agreement?.author == "giulia" and cell.agreement?.engineer == "marco"
      expect cell.history.map(it => "{it.actor} {it.deed.name}")
        == ["giulia proposed", "marco agreed"]
    }

    expect door.team.sheet().proposed.map(it => it.place) == [start_in(at_rest), door_in(clamping)]
  })
}

test "a line that Agree would refuse is named with why, and the others are agreed" {
  play(() => {
    door = Door()
    (id, team, place) = (door.id, door.team, door_in(swinging))
    var ticked = door.ticked()
    why = each(
      "edited",
      "reworded",
      "agreed outcome changed",
      "agreed by elena",
      "withdrawn",
      "objected",
      "your own",
    )
    match why {
      "edited" => {
        was = Answer { outcome: :goes_to(paused), note: "Stop the arm" }
        _ = door.giulia.send(Server.proposals.revise(id, place, Edit.of(was, Answer {
          outcome: :stays,
        })))
      }
      "reworded" => team.rename(door.giulia, swinging, "Swinging", "Parking")
      "agreed outcome changed" => {
        door.propose(door.paolo, place, :stays)
        door.elena.send(Server.decisions.agree(id, team.opened(place, "paolo")))
      }
      "agreed by elena" => door.elena.send(Server.decisions.agree(id, team.opened(place)))
      "withdrawn" => door.withdraw(door.giulia, place)
      "objected" => door.elena.send(Server.decisions.object(id, team.opened(place), "No."))
      else => {
        door.propose(door.marco, place, :stays)
        ticked[1] = team.opened(place, "marco").value
      }
    }

    before = door.cell(place)
    tally = press(door, door.marco, ticked)
    expect tally.agreed == [door_in(at_rest), door_in(clamping), door_in(paused)]
    expect tally.refused is [only] and only.place == place and only.reason.contains(why)
    expect door.cell(place) == before
  })
}

test "a line is refused for a rival that the list hadn't shown, but not for one that has gone again" {
  play(() => {
    door = Door()
    (ticked, newest_shown) = (door.ticked(), door.lines(door.marco)[3].newest)
    for state in [swinging, clamping] { door.propose(door.paolo, door_in(state), :stays) }
    door.withdraw(door.paolo, door_in(clamping))
    door.propose(door.paolo, start_in(paused), :stays)
    tally = press(door, door.marco, ticked, newest_shown)
    expect tally.agreed == [door_in(at_rest), door_in(clamping), door_in(paused)]
    expect tally.refused.map(it => it.place) == [door_in(swinging)]
  })
}

test "a press by anyone but an engineer, or with a line from another column, agrees nothing" {
  play(() => {
    door = Door()
    for person in [invited("rita").0, copy door.paolo, signed_in("admin")] {
      expect press(door, person, door.ticked()) fails e and e.kind is :forbidden
    }

    stray = door.team.opened(start_in(at_rest)).value
    expect press(door, door.marco, door.ticked()[1..] + [stray]) fails e and e.kind is :invalid
    expect door.agreed().is_empty()
  })
}

test "a cell can't be agreed twice in one press, even by a line that's made up to replace the first" {
  play(() => {
    door = Door()
    door.propose(door.paolo, door_in(swinging), :stays)
    (first, second) =
      (door.team.opened(door_in(swinging)), door.team.opened(door_in(swinging), "paolo"))
    made_up = Version { ..second.value, replaces: first.value.revision }
    expect press(door, door.marco, [first.value, made_up]) fails e and e.kind is :invalid
    expect door.agreed().is_empty()
  })
}

test "a press makes an open request lapse once, and only if it agrees something" {
  play(() => {
    released = Cutter()
    (id, team, marco) = (released.id, released.team, released.marco)
    places = [Place { state: cutter.at_rest, event: cutter.start }, cutter.restart]
    for place in places { team.propose(released.giulia, place, :stays) }
    ticked = places.map(place => team.opened(place).value)
    _ = released.request(released.giulia)

    stale = ticked.map(it => Version { ..it, revision: 0 })
    for lines in [stale, []] {
      tally =
        marco.send(Server.decisions.agree_column(id, cutter.start, Seen.of(lines), up_to_date))
      expect tally.agreed.is_empty() and tally.refused.size == lines.size
    }

    expect released.requests() == ["giulia requested"]
    _ = marco.send(Server.decisions.agree_column(id, cutter.start, Seen.of(ticked), up_to_date))
    expect released.requests() == ["giulia requested", "marco lapsed The design was changed."]
  })
}

test "of two engineers who press at once while a line is withdrawn, each is told what they agreed" {
  play(() => {
    door = Door()
    (engineers, ticked) = ([copy door.marco, copy door.elena], door.ticked())
    withdrawal = Server.proposals.withdraw(door.id, door_in(paused), Seen.of(ticked[3].revision))
    simulate(only: [], () => {
      tallies = tasks.map_index(3, i => {
        if i < 2 { return press(door, engineers[i], ticked[i..]) }
        _ = door.giulia.post_call(withdrawal)
        Tally {}
      })

      for i, name in ["marco", "elena"] {
        theirs = door.agreed().filter(place => door.cell(place).agreement?.engineer == name)
        expect tallies[i].agreed == theirs and tallies[i].refused.size == 4 - i - theirs.size
      }

      is_withdrawn = door.deeds(door_in(paused)).has(:withdrew)
      expect door.agreed().size == (if is_withdrawn { 3 } else { 4 })
    })
  })
}

test "a press is saved whole and once, even if the server crashes or its disk fails" {
  play(() => {
    door = Door()
    call = Server.decisions.agree_column(door.id, door_opens, Seen.of(door.ticked()), up_to_date)
    same_call = door.marco.with_header("idempotency-key", "k1")
    _ = simulate(() => same_call.post_call(call))
    expect same_call.send(call) == Tally { agreed: door.agreed() } and door.agreed().size == 4
    expect door.agreed().all(place => door.deeds(place) == [:proposed, :agreed])
  })
}
