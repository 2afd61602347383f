// Scenes of long names on a phone's screen.
import calls { Edit }
import test_tabs { BrowserTab, css }
import server/scenarios
import ../share/design { Details, Name }
import ../share/outcomes { Place }
import ../share/snapshot { Reason }
import ./door { at_rest, door_opens, with_door_column }
import ./main { play }
import ./requests
import ./sequences
import ./team { Team }
import ./walks

with scenarios, test_tabs

const phone_width = 390

// The ids of the state and the event that have long names.
const long_state = 7
const long_event = 8

// `long` is the name of the event, the sequence and its machine.
fn with_names(state: Name, long: Name) -> Team {
  team = with_door_column()
  _ = team.add(:state, state)
  _ = team.add(:event, long)
  change = Edit.of(team.sheet().details, Details { name: long, machine: long })
  _ = team.giulia.send(Server.sequences.describe(team.id, change))
  team
}

// The long event leads to the long state, which is a trap.
fn agree_every_cell(team: Team) {
  sheet = team.sheet()
  for place in outcomes.places(sheet.outline) {
    if not sheet.proposed.any(it => it.place == place) {
      is_move = place.event == long_event and place.state != long_state
      team.propose(team.giulia, place, if is_move { :goes_to(long_state) } else { :stays })
    }

    team.agree(team.marco, place)
  }
}

fn reasons_needed(team: Team) -> List<Reason> {
  prospect = team.giulia.send(Server.requests.prospect(team.id))
  prospect.cut_off.map(it => Reason { state: it.id, text: "A technician resets it." })
}

fn on_phone(team: Team, screen: Str) -> BrowserTab {
  tab = team.open(team.marco, screen)
  tab.resize(phone_width, 800)
  tab
}

test "with long names, every cell and heading can be reached on a phone, in a release too" {
  set_time_limit(2m)
  play(() => {
    (state, long) = (Name("ATTESA_CONFERMA_SBLOCCAGGIO_UTENSILE_MANDRINO"), Name("W".repeat(60)))
    team = with_names(state, long)
    tab = on_phone(team, "grid")
    tab.click(css("#square-{long_state}-{door_opens}"))
    expect tab.texts(css("aside h2")) == ["What if Door opens in {state}?"]
    tab.click("Close")
    expect not tab.overflows_horizontally(css("html, h1, hgroup p, th, .state-name"))
    tab.click(css("thead a", text: "Door opens"))
    expect tab.texts(css("h2")) == ["Proposals for “Door opens”"]
    tab.click("More")
    expect tab.is_visible("Print this screen")

    agree_every_cell(team)
    _ = team.release("", reasons_needed(team))
    tab.visit("/sequences/{team.id}/release/1/grid")
    for place in outcomes.places(team.sheet().outline) {
      tab.click(css("#square-{place.state}-{place.event}"))
      expect tab.address().ends_with("/{place.state}/{place.event}")
      tab.click("Close")
    }

    tab.visit("/")
    expect not tab.overflows_horizontally(css("html, td"))
  })
}

// Nothing runs off the page, or out of the box that it's in, where it could be cut off or covered.
fn expect_to_fit(tab: BrowserTab) {
  boxes = "html, h1, h2, p, a, b, small, button, label, li, dt, dd, th, td, aside, dialog, .card"
  expect not tab.overflows_horizontally(css(":is({boxes}):not(.table-cards thead *)"))
}

// The names stay in place, so each column has to fit beside them, and some rows under them.
fn expect_room_in_grid(tab: BrowserTab) {
  (grid, headings) = (tab.bounding_box(css(".review-grid")), tab.bounding_boxes(css("thead th")))
  expect headings[1..].all(it => headings[0].width + it.width <= grid.width)
  expect headings[0].height <= grid.height / 2.0
  expect not tab.overflows_horizontally(css("th, .state-name"))
}

fn expect_names_in_drawing(tab: BrowserTab) {
  (paper, boxes) =
    (tab.bounding_box(css(".paper svg:has(.state)")), tab.bounding_boxes(css(".state rect")))
  for i, name in tab.bounding_boxes(css(".state .name")) { expect name.width <= boxes[i].width }
  for label in tab.bounding_boxes(css(".arrow text")) {
    expect paper.x <= label.x and label.x + label.width <= paper.x + paper.width
  }
}

// Between them, these can be broken anywhere, nowhere or at each line, and are as wide as any.
const fillings: [Str] = [
  "W",
  "m\u{a0}",
  "Wide ",
  "\u{6f22}",
  "\u{1f527}",
  "\u{2e3b}",
  "\u{fdfd}",
  "M\n",
]

test "the longest name of any kind can be read on each of a phone's screens" {
  set_time_limit(5m)
  play(() => {
    filling = each(fillings)
    long = Name("A{filling.repeat(58 / filling.char_count())}Z")
    team = with_names(long, long)
    (id, far_corner) = (team.id, Place { state: long_state, event: long_event })
    agree_every_cell(team)
    _ = team.release("", reasons_needed(team))
    team.giulia.send(Server.walks.save(id, at_rest, [long_event], long_state, long))
    team.rename(team.marco, at_rest, "At rest", Name(long.replace("A", "B")))
    request_id = team.request(team.giulia, "", reasons_needed(team))
    team.propose(team.paolo, far_corner, :goes_to(at_rest))

    tab = on_phone(team, "grid")
    shared = [
      "grid",
      "grid/{long_state}/{long_event}",
      "drawing?state={at_rest}",
      "try?events={long_event}",
    ]
    others = [
      "grid/{long_event}", "findings", "outline", "history", "releases", "releases/request",
      "releases/request/{request_id}", "releases/changes", "release/1/sign-off",
    ]
    for screen in shared + shared.map(it => "release/1/{it}") + others {
      tab.visit("/sequences/{id}/{screen}")
      expect_to_fit(tab)
      if screen.ends_with("grid") { expect_room_in_grid(tab) }
      if screen.contains("drawing") { expect_names_in_drawing(tab) }
    }

    tab.visit("/sequences/{id}/outline")
    tab.click(css("[aria-label=Events] li:last-child .term button[aria-haspopup]"))
    tab.click("Remove…")
    expect_to_fit(tab)
    tab.visit("/")
    expect_to_fit(tab)
  })
}
