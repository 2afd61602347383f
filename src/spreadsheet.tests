import calls { Edit }
import csv
import test_tabs { css }
import server/scenarios
import ../share/outcomes
import ./main { play }
import ./team { Team, at_rest, door_opens, starting, swinging }
import ./terms { Wording }

test "the download has every combination, and a proposal in it is unanswered"
    with scenarios, test_tabs {
  play(() => {
    team = Team()
    team.propose(team.giulia, starting, :stays)
    team.settle(at_rest, door_opens, :goes_to(swinging), "Velocità ridotta")
    tab = team.open(team.marco, "grid")
    tab.click("More")
    tab.click("Download as a spreadsheet")

    file = copy tab.downloads()[0]
    lines = file.text().lines().map(line => line.replace("\"", ""))
    expect file.name == "Cutter change.csv" and lines.size == 7
    expect lines[0].ends_with(";As proposed;Sequence;Machine;Rest state;Release")
    expect lines[1]
      == "At rest;Change asked;UNANSWERED;;;;;;Cutter change;VM 800;At rest;Working copy"
    expect lines[2].starts_with(
      "At rest;Door opens;Goes to Swinging;Velocità ridotta;giulia;marco;"
    )
    expect lines[2].contains("2027-03-01T09:")
  })
}

test "what people type stays in its own cell, and never runs as a formula" with scenarios {
  play(() => {
    team = Team()
    team.rename(team.giulia, swinging, "Swinging", "=1+1")
    team.rename(team.giulia, door_opens, "Door opens", "Door; \"front\"")
    team.settle(swinging, door_opens, :cannot_happen, "It's locked.\nAlways.")
    text = team.marco.send(Server.spreadsheet.agreed_behavior(team.id))
    rows = csv.rows(text.strip_prefix("\u{feff}") else panic("Excel needs the mark"), ';')
    expect rows.size == 7 and rows.all(row => row.size == 12)
    expect rows[6][..4] == ["'=1+1", "Door; \"front\"", "Can't happen", "It's locked.\nAlways."]
  })
}

const opening = Place { state: at_rest, event: door_opens }

// The heading is first, and `opening` is third.
fn rows_of(team: Team) -> List<List<Text>> {
  csv.rows(team.marco.send(Server.spreadsheet.agreed_behavior(team.id))[3..], ';')
}

test "an outcome is also given as it was proposed, while its target has another name"
    with scenarios, test_tabs {
  play(() => {
    team = Team()
    team.propose(team.giulia, opening, :goes_to(swinging))
    team.rename(team.marco, swinging, "Swinging", "Clamping")
    team.agree(team.marco, opening)
    (rows, earlier) = (rows_of(team), "“Door opens” in “At rest”: Goes to Swinging")
    expect rows.map(row => row[7])[..4] == ["As proposed", "", earlier, ""]
    expect rows[2][2] == "Goes to Clamping"
    tab = team.open_cell(team.giulia, opening)
    expect tab.texts(css(".answer p")) == ["As proposed: {earlier}"]

    team.rename(team.marco, swinging, "Clamping", "Swinging")
    expect rows_of(team)[2][7] == ""
    change = Edit.of(Wording { name: "Swinging" }, Wording { name: "Swinging", note: "Arm out." })
    _ = team.marco.send(Server.terms.reword(team.id, swinging, change))
    tab.reload()
    expect rows_of(team)[2][7] == "" and tab.count(css(".answer p")) == 0
  })
}

test "so it is once its state or its event is renamed, but not another" with scenarios {
  play(() => {
    team = Team()
    team.settle(at_rest, door_opens, :stays, "Keep it locked.")
    term = team.usage(each(at_rest, door_opens, swinging)).term
    team.rename(team.marco, term.id, term.name, "Other")
    expect rows_of(team)[2][7]
      == (if term.id == swinging { "" } else { "“Door opens” in “At rest”: Stays" })
  })
}

test "an edit takes the names of its time, and saving it unchanged doesn't" with scenarios {
  play(() => {
    (team, is_edited) = (Team(), each(true, false))
    team.propose(team.giulia, opening, :stays)
    team.rename(team.giulia, door_opens, "Door opens", "Door closes")
    team.revise(team.giulia, opening, :stays, if is_edited { "Slowly" } else { " " })
    team.agree(team.marco, opening)
    expect rows_of(team)[2][7] == (if is_edited { "" } else { "“Door opens” in “At rest”: Stays" })
  })
}
