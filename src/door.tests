// A sequence with a whole column of proposals, for "Door opens".
import ../share/outcomes { Place }
import ./team { Team }

// The ids of its states, and then of its events.
pub const at_rest = 1
pub const swinging = 2
pub const clamping = 3
pub const paused = 4
pub const start = 5
pub const door_opens = 6

pub fn door_in(state: Int) -> Place { Place { state, event: door_opens } }
pub fn start_in(state: Int) -> Place { Place { state, event: start } }

// The proposals are Giulia's, and nothing is agreed.
pub fn with_door_column() -> Team {
  team = Team(states: ["Swinging", "Clamping", "Paused"], events: ["Start", "Door opens"])
  team.propose(team.giulia, start_in(at_rest), :goes_to(swinging))
  team.propose(team.giulia, door_in(at_rest), :stays)
  team.propose(team.giulia, door_in(swinging), :goes_to(paused), "Stop the arm")
  team.propose(team.giulia, door_in(clamping), :goes_to(paused), "Hold the drawbar")
  team.propose(team.giulia, door_in(paused), :stays)
  team
}
