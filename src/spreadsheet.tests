import csv
import test_tabs
import server/scenarios
import ./main { play }
import ./team { Team, at_rest, door_opens, starting, swinging }

test "the download has every combination, and a proposal in it is unanswered"
    with scenarios, test_tabs {
  play(() => {
    team = Team()
    team.propose(team.giulia, starting, :stays)
    team.settle(at_rest, door_opens, :goes_to(swinging), "Velocità ridotta")
    tab = team.open(team.marco, "grid")
    tab.click("More")
    tab.click("Download as a spreadsheet")

    file = copy tab.downloads()[0]
    lines = file.text().lines().map(line => line.replace("\"", ""))
    expect file.name == "Cutter change.csv" and lines.size == 7
    expect lines[1] == "At rest;Change asked;UNANSWERED;;;;"
    expect lines[2].starts_with(
      "At rest;Door opens;Goes to Swinging;Velocità ridotta;giulia;marco;"
    )
    expect lines[2].contains("2027-03-01T09:")
  })
}

test "what people type stays in its own cell, and never runs as a formula" with scenarios {
  play(() => {
    team = Team()
    team.rename(team.giulia, swinging, "Swinging", "=1+1")
    team.rename(team.giulia, door_opens, "Door opens", "Door; \"front\"")
    team.settle(swinging, door_opens, :cannot_happen, "It's locked.\nAlways.")
    text = team.marco.send(Server.spreadsheet.agreed_behavior(team.id))
    rows = csv.rows(text.strip_prefix("\u{feff}") else panic("Excel needs the mark"), ';')
    expect rows.size == 7 and rows.all(row => row.size == 7)
    expect rows[6][..4] == ["'=1+1", "Door; \"front\"", "Can't happen", "It's locked.\nAlways."]
  })
}
