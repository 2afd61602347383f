import test_tabs { css }
import server/scenarios { anonymous }
import ./main { play }
import ./people { invited }
import ./team { Team }

with scenarios

test "a programmer starts a sequence, and a colleague sees it" with test_tabs {
  play(() => {
    tab = invited("giulia", :programmer).0.open_tab("/")
    expect tab.is_visible("No sequences yet")
    tab.click("New sequence")
    tab.type("Name", " ")
    tab.type("Machine", "VM 800")
    tab.click("Start sequence")
    expect tab.is_visible("Enter a name of up to 60 characters.")
    tab.type("Name", "Cutter change")
    tab.click("Start sequence")
    expect invited("rita").0.open_tab("/").texts(css("tbody a")) == ["Cutter change"]
  })
}

test "a reader can't start a sequence, and a stranger can't list them" with test_tabs {
  play(() => {
    (rita, _) = invited("rita")
    expect not rita.open_tab("/").is_visible("New sequence")
    starting = Server.sequences.start(Details { name: "Homing", machine: "VM 800" })
    expect rita.send(starting) fails e and e.message.starts_with("A reader can look and comment.")
    expect anonymous().send(Server.sequences.list()) fails e and e.kind is :signed_out
  })
}

test "an archived sequence leaves the first screen, and can be restored" with test_tabs {
  play(() => {
    team = Team()
    archiving = Server.sequences.set_archived(team.id, true)
    expect invited("rita").0.send(archiving) fails e and e.kind is :forbidden
    team.giulia.send(archiving)

    tab = team.marco.open_tab("/")
    expect tab.count(css("tbody a")) == 0
    tab.click("Include 1 archived")
    tab.click("Cutter change")
    expect tab.texts(css("h1")) == ["Cutter change Archived"]
    tab.click("More")
    tab.click("Restore from the archive")
    expect team.giulia.open_tab("/").texts(css("tbody a")) == ["Cutter change"]
  })
}
