// Scenes of a column's list, played through the page.
import test_tabs { BrowserTab, css }
import server/scenarios { TestClient, becomes_true }
import ./decisions
import ./door { Door, at_rest, clamping, door_in, door_opens, paused, start_in, swinging }
import ./main { play }

with scenarios, test_tabs

pub fn open_list(door: Door, person: TestClient, event: Str = "Door opens") -> BrowserTab {
  tab = door.team.open(person, "grid")
  tab.click(css("thead a", text: event))
  tab
}

fn lines(tab: BrowserTab) -> List<Text> {
  tab.texts(css("tbody td")).chunks(4).map(cells => cells.join(" | "))
}

test "an event's heading leads to its proposals, and each line to its cell" {
  play(() => {
    door = Door()
    tab = open_list(door, door.marco)
    expect tab.texts(css("h2")) == ["Proposals for “Door opens”"]
    expect lines(tab) == [
      "At rest | Stays | giulia | ",
      "Swinging | Goes to Paused Stop the arm | giulia | ",
      "Clamping | Goes to Paused Hold the drawbar | giulia | ",
      "Paused | Stays | giulia | ",
    ]
    tab.click(css("tbody a", text: "Clamping"))
    expect tab.texts(css("aside h2")) == ["What if Door opens in Clamping?"]
  })
}

test "the list follows what colleagues do, and says when nothing is proposed" {
  play(() => {
    door = Door()
    tab = open_list(door, door.marco, "Start")
    door.elena.send(Server.decisions.agree(door.id, door.team.opened(start_in(at_rest))))
    expect becomes_true(15s, () => tab.is_visible("Nothing is proposed for this event."))
    door.propose(door.paolo, start_in(at_rest), :stays)
    expect becomes_true(15s, () => lines(tab) == ["At rest | Stays | paolo | Goes to Swinging"])
  })
}

test "only an engineer's headings are links, and Tab stops at just the one over their cell" {
  play(() => {
    door = Door()
    expect door.team.open(door.giulia, "grid").count(css("thead a")) == 0
    tab = door.team.open(door.marco, "grid")
    expect tab.texts(css("table a:not(.square)")) == ["Start", "Door opens"]
    tab.focus(css("#square-{paused}-{door_opens}"))
    expect tab.texts(css("thead a[tabindex='0']")) == ["Door opens"]
    for key in ["shift+tab", "enter"] { tab.press(key) }
    expect tab.texts(css("h2")) == ["Proposals for “Door opens”"]
  })
}
