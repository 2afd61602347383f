import server/scenarios
import ./door { Door, at_rest, clamping, door_in, door_opens, paused, start, swinging }
import ./main { play }
import ./terms

with scenarios

test "a column has its own proposals, in the grid's order, with what each would replace" {
  play(() => {
    door = Door()
    door.marco.send(Server.decisions.agree(door.id, door.team.opened(door_in(clamping))))
    door.propose(door.paolo, door_in(clamping), :stays)
    door.propose(door.paolo, door_in(swinging), :stays)
    door.giulia.send(Server.terms.move(door.id, paused, at_rest))

    lines = door.lines(door.marco)
    expect lines.map(it => "{it.state.name}, {it.rivals}")
      == ["Paused, 0", "At rest, 0", "Swinging, 1", "Swinging, 1", "Clamping, 0"]
    expect lines[..4].all(it => it.replaces is none)
    expect lines[4].replaces == Answer { outcome: :goes_to(paused), note: "Hold the drawbar" }
    expect lines[4].proposal == door.cell(door_in(clamping)).proposals[0]
    expect door.lines(door.marco, start).map(it => it.state.name) == ["At rest"]
  })
}

test "a row has no such list" {
  play(() => {
    door = Door()
    expect door.lines(door.marco, swinging) fails e and e.message == "That event has been removed."
  })
}
