import calls
import test_tabs { BrowserTab, css }
import server/scenarios
import ./account { signed_in }
import ./main { play }
import ./people { invited }
import ./team { Team }

// Giulia starts the example, and Marco agrees to all of it.
fn agreed_example() -> Team {
  var team = Team()
  team.id = team.giulia.send(Server.example.start())
  for proposed in team.sheet().proposed { team.agree(team.marco, proposed.place) }

  team
}

test "the example starts with nothing agreed, and a reader can't start it" with scenarios {
  play(() => {
    var team = Team()
    team.id = team.giulia.send(Server.example.start())
    expect team.agreed().is_empty() and team.sheet().proposed.all(it => it.is_mine)
    expect invited("rita").0.send(Server.example.start()) fails e and e.kind is :forbidden
  })
}

test "once it's agreed, the example has one of each finding to show" with scenarios {
  play(() => {
    found = agreed_example().sheet().findings()
    expect found.unanswered.size == 12
    expect found.unreachable == [Step.jogging.id()] and found.no_way_back == [Step.stopped.id()]
  })
}

test "an empty first screen offers the example" with scenarios, test_tabs {
  play(() => {
    tab = invited("giulia", :programmer).0.open_tab("/")
    tab.click("Try an example")
    expect tab.texts(css(".legend li")) == [
      "Agreed 0",
      "Proposed 36",
      "Objected to 0",
      "Blank 12",
      "Cells with a standing objection 0",
    ]
  })
}

fn agree_in_grid(tab: BrowserTab, step: Step, happening: Happening) {
  tab.click(css("#square-{step.id()}-{happening.id()}"))
  tab.click("Agree")
  tab.click(css("main nav a[href$=findings]"))
}

test "the steps in README.md lead to a finding, and then clear it" with scenarios, test_tabs {
  play(() => {
    signed_in("admin").open_tab("/").click("Try an example")
    tab = invited("marco", :engineer).0.open_tab("/")
    tab.click("Cutter change (example)")
    agree_in_grid(tab, :rest, :requested)
    expect tab.texts(css("#no-way-back li > div"))[0]
      == "Orienting spindle The machine gets stuck here after: Change requested"
    tab.click("Grid")
    agree_in_grid(tab, :orienting, :reset)
    expect tab.texts(css("#no-way-back b"))[0] == "Unclamping"
  })
}
