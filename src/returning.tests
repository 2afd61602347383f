// Scenes of coming back to a column's list or a cell, after the page has been loaded again.
import test_tabs { BrowserTab, css }
import server/scenarios { wait }
import ./column_screen { open_list, press, ticked }
import ./door { at_rest, door_in, door_opens, paused, swinging, with_door_column }
import ./main { play }

with scenarios, test_tabs

const edited = "This proposal was edited after you opened it."

fn warnings(tab: BrowserTab) -> List<Text> {
  tab.texts(css("main [role=alert]")).map(it => it.replace(" I've read it as it is now", ""))
}

test "Back keeps a list's ticks and what was read, though another screen was loaded" {
  play(() => {
    team = with_door_column()
    tab = open_list(team, team.marco)
    tab.click("Clamping: Goes to Paused, by giulia")
    if each(true, false) {
      tab.click(css("tbody a", text: "Clamping"))
      tab.reload()
    } else {
      tab.visit("/")
    }

    team.revise(team.giulia, door_in(at_rest), :goes_to(swinging))
    tab.back()
    wait(3s)
    expect ticked(tab) == ["Swinging", "Paused"] and warnings(tab) == [edited]
    expect tab.is_disabled("At rest: Goes to Swinging, by giulia")
    if each(true, false) {
      expect press(tab) == "2 proposals were agreed."
      expect team.agreed_places() == [door_in(swinging), door_in(paused)]
    } else {
      tab.reload()
      expect ticked(tab) == ["At rest", "Swinging", "Clamping", "Paused"]
    }
  })
}

test "Back keeps what was read in a cell, though the grid was reloaded" {
  play(() => {
    (team, is_edited) = (with_door_column(), each(true, false))
    tab = team.open(team.marco, "grid")
    tab.click(css("#square-{at_rest}-{door_opens}"))
    tab.click("Close")
    tab.reload()
    if is_edited {
      team.revise(team.giulia, door_in(at_rest), :goes_to(swinging))
    }

    tab.back()
    wait(3s)
    expect tab.is_disabled("Agree") == is_edited and tab.is_disabled("Object…") == is_edited
    if is_edited { tab.click("I've read it as it is now") }
    tab.click("Agree")
    expect team.agreed() == [if is_edited { :goes_to(swinging) } else { :stays }]
  })
}

const forgotten = "The page no longer knows what you had read here."

test "a tick that couldn't be stored lasts until the page is loaded again, and then none does" {
  play(() => {
    team = with_door_column()
    tab = open_list(team, team.marco)
    tab.set_storage_full(true)
    tab.click("Clamping: Goes to Paused, by giulia")
    tab.click("Back to the grid")
    tab.back()
    expect ticked(tab) == ["At rest", "Swinging", "Paused"]

    tab.forward()
    tab.reload()
    tab.back()
    expect ticked(tab).is_empty() and warnings(tab) == List.filled(4, Text(forgotten))
    tab.click(css("tbody tr:last-child button"))
    tab.click("Paused: Stays, by giulia")
    expect press(tab) == "1 proposal was agreed." and team.agreed_places() == [door_in(paused)]
  })
}

test "what was stored and can't be read counts as forgotten" {
  play(() => {
    team = with_door_column()
    tab = team.open_cell(team.marco, door_in(at_rest))
    tab.click("Close")
    tab.store(:session, "visit /sequences/{team.id}/grid/{at_rest}/{door_opens}", "[]")
    tab.reload()
    tab.back()
    expect tab.is_disabled("Agree") and warnings(tab) == [forgotten]
  })
}

test "another browser tab's visit vouches for nothing in this one" {
  play(() => {
    team = with_door_column()
    tab = open_list(team, team.marco)
    tab.visit("/")
    team.revise(team.giulia, door_in(at_rest), :goes_to(swinging))
    expect ticked(open_list(team, team.marco)).size == 4
    tab.back()
    wait(3s)
    expect ticked(tab) == ["Swinging", "Clamping", "Paused"] and warnings(tab) == [edited]
  })
}
