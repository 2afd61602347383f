// Scenes of "Print this screen". Nothing can be scrolled on paper.
import test_tabs { css }
import server/scenarios
import ../share/design { Name }
import ./cutter
import ./cutter { ready_to_release }
import ./main { play }
import ./team { Team, at_rest, change_asked, door_opens, starting }

with scenarios, test_tabs

// A4 paper, upright and on its side.
const papers = [(718, 1046), (1046, 718)]

test "an open cell is printed whole, under the grid" {
  play(() => {
    team = Team()
    for _ in 0..30 { team.comment(team.giulia, starting, "Is it clamped?") }

    tab = team.open_cell(team.marco, starting)

    (width, height) = each(papers)
    tab.resize(width, height)
    tab.set_printing(true)
    (grid, panel) = (tab.bounding_box(css("table")), tab.bounding_box(css("aside")))
    last_line = tab.bounding_box(css("aside li:last-child"))
    expect panel.y >= grid.y + grid.height
    expect last_line.y + last_line.height <= panel.y + panel.height
  })
}

test "every screen is printed to its end, however long it is" {
  set_time_limit(2m)
  play(() => {
    team = Team()
    team.settle(at_rest, door_opens, :stays)
    for n in 0..25 {
      name = Name.of("Step {n}") else panic("it's short")
      _ = team.add(:state, name)
    }

    for _ in 0..60 { team.comment(team.giulia, starting, "Is it clamped?") }

    (cell, walk) = ("grid/{at_rest}/{change_asked}", "events={door_opens}&".repeat(80))
    tab = team.open(team.marco, "grid")
    tab.set_printing(true)
    for screen in ["grid", cell, "findings", "drawing", "try?{walk}", "outline", "history"] {
      tab.visit("/sequences/{team.id}/{screen}")
      for (width, height) in papers {
        tab.resize(width, height)
        whole = tab.bounding_box(css("main"))
        parts = tab.bounding_boxes(css("main :is(li, tr, dd, .state)"))
        expect parts.all(part => part.y + part.height <= whole.y + whole.height)
      }
    }
  })
}

test "a release is printed with its number, and its open cell under the grid" {
  play(() => {
    team = ready_to_release()
    _ = team.release()
    tab = team.open(team.marco, "release/1/grid/{cutter.at_rest}/{cutter.done}")
    tab.resize(papers[0].0, papers[0].1)
    tab.set_printing(true)
    (grid, panel) = (tab.bounding_box(css("table")), tab.bounding_box(css("aside")))
    expect tab.is_visible("Release 1") and panel.y >= grid.y + grid.height
  })
}
