// A sequence that's ready to be released.
import ../share/design { Name }
import ../share/outcomes { Place }
import ./team { Team }

const states: [Name] = ["Swinging"]
const events: [Name] = ["Start", "Done"]

// The ids of its states, and then of its events.
pub const at_rest = 1
pub const swinging = 2
pub const start = 3
pub const done = 4

// "Start" in "Swinging", which is agreed to stay.
pub const restart = Place { state: swinging, event: start }

pub fn ready_to_release() -> Team { answered(Team(states, events)) }

// The same people, with a second sequence like the first.
pub fn another_to_release(team: Team) -> Team { answered(team.with_sequence(states, events)) }

fn answered(team: Team) -> Team {
  team.settle(at_rest, start, :goes_to(swinging))
  team.settle(at_rest, done, :cannot_happen, "Nothing is moving")
  team.settle(swinging, start, :stays)
  team.settle(swinging, done, :goes_to(at_rest))
  team
}
