// Scenes of long names on a phone's screen.
import calls { Edit }
import test_tabs { BrowserTab, css }
import server/scenarios
import ../share/design { Details, Name }
import ../share/outcomes
import ../share/snapshot { Reason }
import ./decisions
import ./door { Door, at_rest, clamping, door_opens, paused, swinging }
import ./main { play }
import ./requests
import ./sequences
import ./terms { Wording }

with scenarios, test_tabs

const phone_width = 390

// The ids of the state and the event that have long names.
const long_state = 7
const long_event = 8

// `long` is the name of the event, the sequence and its machine.
fn with_names(state: Name, long: Name) -> Door {
  door = Door()
  _ = door.giulia.send(Server.terms.add(door.id, :state, Wording { name: state }))
  _ = door.giulia.send(Server.terms.add(door.id, :event, Wording { name: long }))
  change = Edit.of(door.team.sheet().details, Details { name: long, machine: long })
  _ = door.giulia.send(Server.sequences.describe(door.id, change))
  door
}

// Agrees every cell, and releases that. The long event leads to the long state, which is a trap.
fn release(door: Door) {
  sheet = door.team.sheet()
  for place in outcomes.places(sheet.outline) {
    if not sheet.proposed.any(it => it.place == place) {
      is_move = place.event == long_event and place.state != long_state
      door.propose(door.giulia, place, if is_move { :goes_to(long_state) } else { :stays })
    }

    door.marco.send(Server.decisions.agree(door.id, door.team.opened(place)))
  }

  _ = door.marco.send(Server.requests.sign(door.id, request(door)))
}

fn request(door: Door) -> Int {
  prospect = door.giulia.send(Server.requests.prospect(door.id))
  reasons = prospect.cut_off.map(it => Reason { state: it.id, text: "A technician resets it." })
  door.giulia.send(Server.requests.submit(door.id, calls.Seen.of(prospect.edit_count), "", reasons))
}

fn on_phone(door: Door, screen: Str) -> BrowserTab {
  tab = door.team.open(door.marco, screen)
  tab.resize(phone_width, 800)
  tab
}

test "with long names, every cell and heading can be reached on a phone, in a release too" {
  set_time_limit(2m)
  play(() => {
    (state, long) = (Name("ATTESA_CONFERMA_SBLOCCAGGIO_UTENSILE_MANDRINO"), Name("W".repeat(60)))
    door = with_names(state, long)
    tab = on_phone(door, "grid")
    tab.click(css("#square-{long_state}-{door_opens}"))
    expect tab.texts(css("aside h2")) == ["What if Door opens in {state}?"]
    tab.click("Close")
    expect not tab.overflows_horizontally(css("html, h1, hgroup p, th, .state-name"))
    tab.click(css("thead a", text: "Door opens"))
    expect tab.texts(css("h2")) == ["Proposals for “Door opens”"]
    tab.click("More")
    expect tab.is_visible("Print this screen")

    release(door)
    tab.visit("/sequences/{door.id}/release/1/grid")
    for place in outcomes.places(door.team.sheet().outline) {
      tab.click(css("#square-{place.state}-{place.event}"))
      expect tab.address().ends_with("/{place.state}/{place.event}")
      tab.click("Close")
    }

    tab.visit("/")
    expect not tab.overflows_horizontally(css("html, td"))
  })
}
