// Scenes of a column's list, played through the page.
import calls
import csv
import test_tabs { BrowserTab, css }
import server/scenarios { TestClient, becomes_true, kill, wait }
import ../share/design { Name, Note }
import ./decisions
import ./door {
  at_rest, clamping, door_in, door_opens, paused, start, start_in, swinging, with_door_column,
}
import ./main { play }
import ./spreadsheet
import ./team { Team }

with scenarios, test_tabs

pub fn open_list(team: Team, person: TestClient, event: Str = "Door opens") -> BrowserTab {
  tab = team.open(person, "grid")
  tab.click(css("thead a", text: event))
  tab
}

// The states of the lines that are ticked, with their authors.
pub fn ticked(tab: BrowserTab) -> List<Text> {
  (states, authors) =
    ("tr:has(input:checked) td:first-child a", "tr:has(input:checked) td:nth-child(3)")
  var found = tab.texts(css(states))
  for i, author in tab.texts(css(authors)) {
    if author != "giulia" { found[i].add(" by {author}") }
  }

  found
}

// Presses the button, and returns what the screen then says.
pub fn press(tab: BrowserTab) -> Text {
  tab.click(css("footer button"))
  expect becomes_true(1m, () => tab.count(css(".report")) == 1)
  tab.texts(css(".report"))[0]
}

const boxes = [
  "At rest: Stays, by giulia",
  "Swinging: Goes to Paused, by giulia",
  "Clamping: Goes to Paused, by giulia",
  "Paused: Stays, by giulia",
]

fn lines(tab: BrowserTab) -> List<Text> {
  tab.texts(css("tbody td")).chunks(4).map(cells => cells.join(" | "))
}

test "an event's heading leads to its proposals, and each line to its cell" {
  play(() => {
    team = with_door_column()
    tab = open_list(team, team.marco)
    expect tab.texts(css("h2")) == ["Proposals for “Door opens”"]
    expect lines(tab) == [
      "At rest | Stays | giulia | ",
      "Swinging | Goes to Paused Stop the arm | giulia | ",
      "Clamping | Goes to Paused Hold the drawbar | giulia | ",
      "Paused | Stays | giulia | ",
    ]
    tab.click(css("tbody a", text: "Clamping"))
    expect tab.texts(css("aside h2")) == ["What if Door opens in Clamping?"]
  })
}

test "the list follows what colleagues do, and says when nothing is proposed" {
  play(() => {
    team = with_door_column()
    tab = open_list(team, team.marco, "Start")
    team.agree(team.elena, start_in(at_rest))
    expect becomes_true(15s, () => tab.is_visible("Nothing is proposed for this event."))
    team.propose(team.paolo, start_in(at_rest), :stays)
    unread = "This was proposed after you opened the list. I've read it as it is now"
    expect becomes_true(
      15s,
      () => lines(tab) == ["At rest | Stays {unread} | paolo | Goes to Swinging"],
    )
  })
}

test "only an engineer's headings are links, and Tab stops at just the one over their cell" {
  play(() => {
    team = with_door_column()
    expect team.open(team.giulia, "grid").count(css("thead a")) == 0
    tab = team.open(team.marco, "grid")
    expect tab.texts(css("table a:not(.square)")) == ["Start", "Door opens"]
    tab.focus(css("#square-{paused}-{door_opens}"))
    expect tab.texts(css("thead a[tabindex='0']")) == ["Door opens"]
    for key in ["shift+tab", "enter"] { tab.press(key) }
    expect tab.texts(css("h2")) == ["Proposals for “Door opens”"]
  })
}

test "one press agrees a column, as agreements of their own" {
  play(() => {
    team = with_door_column()
    tab = open_list(team, team.marco)
    expect ticked(tab) == ["At rest", "Swinging", "Clamping", "Paused"]
    tab.set_network(each(:ok, :lost_reply(1)))
    expect press(tab) == "4 proposals were agreed." and tab.is_focused(css(".report"))

    rows = csv.rows(team.marco.send(Server.spreadsheet.agreed_behavior(team.id)), ';')
    expect rows.filter(row => row[4..6] == ["giulia", "marco"]).map(row => row[..4].join(", ")) == [
      "At rest, Door opens, Stays, ",
      "Swinging, Door opens, Goes to Paused, Stop the arm",
      "Clamping, Door opens, Goes to Paused, Hold the drawbar",
      "Paused, Door opens, Stays, ",
    ]
    for state in [at_rest, swinging, clamping, paused] {
      expect team.deeds(door_in(state)) == [:proposed, :agreed]
    }

    tab.click("Back to the grid")
    expect tab.texts(css("#square-{at_rest}-{start}")) == ["Goes to Swinging Proposed"]
    tab.visit("/")
    summary = tab.texts(css("tbody td"))
    expect summary[2] == "4 of 8" and summary[5] == "1 to review"
  })
}

test "with nothing ticked there's nothing to press, and an unticked line stays proposed" {
  play(() => {
    team = with_door_column()
    tab = open_list(team, team.marco)
    for box in boxes { tab.click(box) }
    expect ticked(tab).is_empty() and tab.count(css("section button")) == 0
    for i in [0, 1, 3] { tab.click(boxes[i]) }
    expect press(tab) == "3 proposals were agreed."
    expect lines(tab) == ["Clamping | Goes to Paused Hold the drawbar | giulia | "]
    expect ticked(tab).is_empty() and tab.count(css("section button")) == 0
    cell = team.cell(door_in(clamping))
    expect cell.agreement is none and cell.proposals.map(it => it.author) == ["giulia"]
  })
}

test "rivals start unticked, only one can be ticked, and the other stays open" {
  play(() => {
    team = with_door_column()
    team.propose(team.paolo, door_in(swinging), :stays)
    tab = open_list(team, team.marco)
    expect lines(tab).size == 5 and ticked(tab) == ["At rest", "Clamping", "Paused"]
    tab.click(boxes[1])
    tab.click("Swinging: Stays, by paolo")
    expect ticked(tab) == ["At rest", "Swinging by paolo", "Clamping", "Paused"]
    expect press(tab) == "4 proposals were agreed."

    // A second press mustn't replace what was just chosen.
    expect lines(tab).size == 1 and ticked(tab).is_empty()
    cell = team.cell(door_in(swinging))
    expect cell.agreement is some(it)
      and it.answer.outcome is :stays
      and it.author == "paolo"
      and it.engineer == "marco"
    expect cell.proposals.map(proposal => proposal.author) == ["giulia"]
  })
}

pub const passed_over = "This was passed over when the present outcome was agreed."

// Marco agrees to Giulia's proposal for "Swinging", and passes over Paolo's.
fn with_passed_over() -> Team {
  team = with_door_column()
  team.propose(team.paolo, door_in(swinging), :stays)
  tab = open_list(team, team.marco)
  tab.click(boxes[1])
  expect press(tab) == "4 proposals were agreed."
  team
}

test "a proposal that was passed over starts unticked, says so, and can still be chosen" {
  play(() => {
    team = with_passed_over()
    if each(false, true) {
      kill()
      scenarios.start([])
    }

    tab = open_list(team, team.elena)
    expect ticked(tab).is_empty() and tab.count(css("section button")) == 0
    expect lines(tab) == ["Swinging | Stays {passed_over} | paolo | Goes to Paused Stop the arm"]
    tab.click("Swinging: Stays, by paolo")
    expect press(tab) == "1 proposal was agreed."
    expect team.cell(door_in(swinging)).agreement is some(it)
      and it.answer.outcome is :stays
      and it.author == "paolo"
      and it.engineer == "elena"
  })
}

test "it starts ticked again once it's edited, or its cell is unanswered" {
  play(() => {
    (team, place) = (with_passed_over(), door_in(swinging))
    if each(true, false) {
      team.revise(team.paolo, place, :stays, "The arm is clear")
    } else {
      team.take_back(team.marco, place)
    }

    tab = open_list(team, team.elena)
    expect ticked(tab) == ["Swinging by paolo"] and not lines(tab)[0].contains(passed_over)
  })
}

test "a renaming, a comment and an edit that can't be seen all leave it passed over" {
  play(() => {
    (team, place) = (with_door_column(), door_in(swinging))
    team.propose(team.paolo, place, :stays)
    team.agree(team.marco, place)
    team.rename(team.marco, swinging, "Swinging", "Turning")
    team.comment(team.paolo, place, "Why not?")
    team.revise(team.paolo, place, :stays, " ")

    tab = open_list(team, team.elena)
    expect lines(tab)[1] == "Turning | Stays {passed_over} | paolo | Goes to Paused Stop the arm"
    expect ticked(tab) == ["At rest", "Clamping", "Paused"]
  })
}

// Marco has ticked Giulia's line for "Swinging", and not Paolo's.
fn with_choice(team: Team) -> BrowserTab {
  team.propose(team.paolo, door_in(swinging), :stays)
  tab = open_list(team, team.marco)
  tab.click(boxes[1])
  tab
}

test "a new rival clears a tick, though another went while the engineer wasn't looking" {
  play(() => {
    team = with_door_column()
    (tab, is_in_cell) = (with_choice(team), each(false, true))
    if is_in_cell { tab.click(css("tbody a", text: "Clamping")) } else { tab.hide() }
    team.propose(team.elena, door_in(swinging), :goes_to(at_rest))
    team.withdraw(team.paolo, door_in(swinging))
    if is_in_cell { tab.back() } else { tab.show() }
    wait(3s)
    expect ticked(tab) == ["At rest", "Clamping", "Paused"]
    expect press(tab) == "3 proposals were agreed."
  })
}

test "a rival that's edited clears a tick, and one that only goes doesn't" {
  play(() => {
    (team, place) = (with_door_column(), door_in(swinging))
    (tab, is_edited) = (with_choice(team), each(true, false))
    if is_edited {
      team.revise(team.paolo, place, :goes_to(at_rest))
    } else {
      team.withdraw(team.paolo, place)
    }

    wait(3s)
    expect tab.is_checked(boxes[1]) != is_edited
    expect press(tab) == "{if is_edited { 3 } else { 4 }} proposals were agreed."
  })
}

test "a tick isn't agreed over a rival that came before the page could show it" {
  play(() => {
    team = with_door_column()
    tab = with_choice(team)
    tab.set_network(:late_request(10s), only: "decisions/agree_column")
    tab.click("Agree to 4 proposals")
    team.revise(team.paolo, door_in(swinging), :goes_to(at_rest))
    tab.set_network(:ok)
    wait(1m)
    expect tab.texts(css(".report :is(b, li)")) == [
      "3 proposals were agreed. 1 ticked line wasn't:",
      "Swinging: Goes to Paused, by giulia. Another proposal there was made or edited after it was ticked.",
    ]
    expect ticked(tab).is_empty() and team.cell(door_in(swinging)).agreement is none
  })
}

test "a line shows the agreed outcome that it would replace" {
  play(() => {
    team = with_door_column()
    _ = press(open_list(team, team.marco))
    team.propose(team.paolo, door_in(clamping), :cannot_happen, "The door is locked")
    tab = open_list(team, team.elena)
    expect lines(tab)
      == ["Clamping | Can't happen The door is locked | paolo | Goes to Paused Hold the drawbar"]
    expect press(tab) == "1 proposal was agreed."
    expect open_list(team, team.elena).is_visible("Nothing is proposed for this event.")
  })
}

test "a line that's withdrawn goes without a reload" {
  play(() => {
    team = with_door_column()
    tab = open_list(team, team.marco)
    team.withdraw(team.giulia, door_in(paused))
    expect becomes_true(15s, () => lines(tab).size == 3)
    expect press(tab) == "3 proposals were agreed." and team.agreed_places().size == 3
  })
}

test "the screen names each ticked line that changed while the press was on its way" {
  play(() => {
    team = with_door_column()
    tab = open_list(team, team.marco)
    tab.set_network(:late_request(10s), only: "decisions/agree_column")
    tab.click("Agree to 4 proposals")
    expect boxes.all(box => tab.is_disabled(box))
    team.revise(team.giulia, door_in(at_rest), :goes_to(paused))
    team.withdraw(team.giulia, door_in(paused))
    tab.set_network(:ok)
    wait(1m)
    expect tab.texts(css(".report :is(b, li)")) == [
      "2 proposals were agreed. 2 ticked lines weren't:",
      "At rest: Stays, by giulia. This proposal was edited after you opened it.",
      "Paused: Stays, by giulia. It has been withdrawn, or has gone in some other way. The history says how.",
    ]
    expect team.agreed_places() == [door_in(swinging), door_in(clamping)] and ticked(tab).is_empty()
  })
}

test "a press and Agree in the cell each have their own words for what a colleague has just agreed" {
  play(() => {
    (team, place) = (with_door_column(), door_in(at_rest))
    (tab, late) = (open_list(team, team.marco), Server.decisions.agree(team.id, team.opened(place)))
    tab.set_network(:late_request(10s), only: "decisions/agree_column")
    tab.click("Agree to 4 proposals")
    team.agree(team.elena, place)
    tab.set_network(:ok)
    wait(1m)
    expect tab.texts(css(".report :is(b, li)")) == [
      "3 proposals were agreed. 1 ticked line wasn't:",
      "At rest: Stays, by giulia. It had already been agreed by elena.",
    ]
    expect team.marco.send(late) fails e
      and e.message == "That proposal has just been agreed or withdrawn."
  })
}

test "an engineer can't tick their own proposal, or one that another's objection holds" {
  play(() => {
    team = with_door_column()
    team.withdraw(team.giulia, door_in(at_rest))
    team.propose(team.marco, door_in(at_rest), :stays)
    team.object(team.elena, door_in(paused), "No.")
    tab = open_list(team, team.marco)
    expect lines(tab)[0].contains("This is your own proposal")
    expect lines(tab)[3].contains("Another engineer has objected.")
    expect tab.is_disabled("At rest: Stays, by marco") and tab.is_disabled(boxes[3])
    expect press(tab) == "2 proposals were agreed."

    programmer = team.open(team.paolo, "grid/{door_opens}")
    expect lines(programmer).size == 2
      and programmer.count(css("input:enabled, section button")) == 0
  })
}

test "an engineer's own objection only ends if they tick its line themselves" {
  play(() => {
    team = with_door_column()
    place = door_in(paused)
    team.object(team.marco, place, "No.")
    tab = open_list(team, team.marco)
    expect lines(tab)[3]
      == "Paused | Stays You have a standing objection to this outcome. | giulia | "
    expect press(tab) == "3 proposals were agreed." and team.cell(place).objections.size == 1
    tab.click(boxes[3])
    expect press(tab) == "1 proposal was agreed." and team.cell(place).objections.is_empty()
  })
}

test "a line that's edited, even if it's edited back, has to be read and ticked again" {
  play(() => {
    team = with_door_column()
    (tab, place) = (open_list(team, team.marco), door_in(at_rest))
    is_away = each(false, true)
    if is_away { tab.click(css("tbody a", text: "Clamping")) }
    team.revise(team.giulia, place, :goes_to(paused))
    team.revise(team.giulia, place, :stays)
    if is_away { tab.back() }
    wait(15s)
    expect lines(tab)[0].contains("This proposal was edited after you opened it.")
    expect tab.is_disabled(boxes[0]) and press(tab) == "3 proposals were agreed."
    tab.click("I've read it as it is now")
    expect ticked(tab).is_empty()
    tab.click(boxes[0])
    expect press(tab) == "1 proposal was agreed."
  })
}

test "someone who leaves the list to object comes back to the ticks that they left" {
  play(() => {
    team = with_door_column()
    tab = open_list(team, team.marco)
    tab.click(boxes[0])
    tab.click(css("tbody a", text: "Clamping"))
    tab.click("Object…")
    tab.type("What's wrong with it?", "The drawbar may be half open.")
    tab.click("Send objection")
    tab.back()
    wait(15s)
    expect ticked(tab) == ["Swinging", "Paused"] and press(tab) == "2 proposals were agreed."
  })
}

test "fifty long notes can be read on a phone and on paper, and agreed for good with one press" {
  set_time_limit(2m)
  play(() => {
    team = with_door_column()
    note = Note.of("{"Brake it. ".repeat(30)}{"w".repeat(200)}") else panic("it's the longest")
    for n in 5..=50 {
      name = Name.of("Step {n}") else panic("it's short")
      state = team.add(:state, name)
      team.propose(team.giulia, door_in(state), :stays, note)
    }

    tab = open_list(team, team.marco)
    for (width, is_printing) in [(1280, false), (718, true), (390, false)] {
      tab.resize(width, 800)
      tab.set_printing(is_printing)
      expect tab.texts(css("tbody p"))[2..] == List.filled(46, Text(note))
      whole = tab.bounding_box(css("main"))
      expect tab.bounding_boxes(css("tbody p"))[2..].all(it => {
        it.width >= 250.0
          and it.x + it.width <= F64(width)
          and it.y + it.height <= whole.y + whole.height
      })

      expect not tab.overflows_horizontally(css("tbody tr:last-child p"))
    }

    expect press(tab) == "50 proposals were agreed."
    kill()
    scenarios.start([])
    expect team.agreed_places().size == 50 and team.column(team.marco, door_opens).is_empty()
  })
}

test "two presses answer the grid, and its release says how each state is cut off" {
  play(() => {
    team = with_door_column()
    _ = press(open_list(team, team.marco))
    for state in [swinging, clamping] {
      team.propose(team.giulia, start_in(state), :goes_to(at_rest))
    }

    team.propose(team.giulia, start_in(paused), :stays)
    expect press(open_list(team, team.marco, "Start")) == "4 proposals were agreed."

    giulia = team.open(team.giulia, "releases/request")
    questions: List<Text> = [
      "“Clamping” is unreachable. Why is that right?",
      "“Paused” has no way back. Why is that right?",
    ]
    expect giulia.texts(css("form label"))[1..] == questions
    giulia.type(questions[0], "For the next model")
    giulia.type(questions[1], "A technician resets it")
    giulia.click("Send request")

    remarks = "“Clamping” is unreachable: For the next model “Paused” has no way back: A technician resets it"
    elena = team.open(team.elena, "releases")
    elena.click("Open the request")
    expect elena.texts(css(".remarks")) == [remarks]
    elena.click("Sign release 1")
    expect elena.is_visible("Release 1") and elena.texts(css(".remarks")) == [remarks]
  })
}
