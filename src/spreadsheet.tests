import test_tabs
import server/scenarios
import ./main { play }
import ./team { Team, at_rest, door_opens, starting, swinging }

test "the download has every combination, and a proposal in it is unanswered"
    with scenarios, test_tabs {
  play(() => {
    team = Team()
    team.propose(team.giulia, starting, :stays)
    team.settle(at_rest, door_opens, :goes_to(swinging), "Velocità ridotta")
    tab = team.open(team.marco, "grid")
    tab.click("More")
    tab.click("Download as a spreadsheet")

    file = copy tab.downloads()[0]
    lines = file.text().lines().map(line => line.replace("\"", ""))
    expect file.name == "Cutter change.csv" and lines.size == 7
    expect lines[1] == "At rest;Change asked;UNANSWERED;;;;"
    expect lines[2].starts_with(
      "At rest;Door opens;Goes to Swinging;Velocità ridotta;giulia;marco;"
    )
    expect lines[2].contains("2027-03-01T09:")
  })
}
