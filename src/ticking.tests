// Plays generated work on a column while Marco has its list open, and compares his boxes and what
// his presses agree with a plain model of NOTES.md.
import calls { Edit, Seen }
import test_tabs { BrowserTab, css }
import server/scenarios { TestClient, wait }
import ../share/design { Note }
import ../share/outcomes { Answer }
import ./column_screen { open_list, passed_over, press }
import ./decisions
import ./door
import ./door { Door, door_in }
import ./main { play }
import ./proposals
import ./reading { Detour }

with scenarios, test_tabs

table Row | id: Int      | title: Str {
  first   | door.at_rest | "At rest"
  last    | door.paused  | "Paused"
}

// Every proposal here is to stay, so an objection holds all of its cell's.
type Author = giulia | paolo | marco
type Engineer = marco | elena
type Exit = link | address

type Step =
  | write(Row, Author)  // They propose, or edit their note.
  | withdraw(Row, Author)
  | dispute(Row, Engineer)      // The objection there is lifted, or else they object to Giulia's.
  | agree_in_cell(Row, Author)  // by Elena
  | take_back(Row)
  | read(Row, Author)
  | toggle(Row, Author)
  | go_back(Exit, Detour)  // He leaves the list, and presses Back.
  | reload
  | press

// `read_beside` is what was agreed in its cell when he read it, and is none if he hasn't.
data Line {
  note: Note,
  read_beside: Text? = none,
  is_ticked: Bool = false,
  is_objected: Bool = false,
  is_passed_over: Bool = false,
}

data Cell { lines: Map<Author, Line> = Map(), objector: Engineer? = none, agreed: Note? = none }

fn Cell.standing(self) -> Text { @agreed else "unanswered" }

fn Cell.may_agree(self, author: Author) -> Bool { author is not :marco and @objector != :elena }

fn Cell.may_tick(self, author: Author) -> Bool {
  @may_agree(author) and @lines.get(author)?.read_beside == @standing()
}

fn Cell.clear_ticks(edit self) {
  for _, edit line in @lines { line.is_ticked = false }
}

fn Cell.open(edit self) {
  (is_plain, standing) = (@lines.size == 1 and @objector is none, @standing())
  for author, edit line in @lines {
    (line.read_beside, line.is_ticked) =
      (standing, is_plain and author is not :marco and not line.is_passed_over)
  }
}

fn Cell.forget(edit self) {
  for _, edit line in @lines { (line.read_beside, line.is_ticked) = (none, false) }
}

fn Cell.agree(edit self, author: Author) {
  @agreed = @lines.swap_remove(author)?.note
  if not @lines.any((_, line) => line.is_objected) { @objector = none }
  for _, edit line in @lines { line.is_passed_over = true }
  @clear_ticks()
}

data Played { door: Door, tab: BrowserTab, cells: List<Cell>, drafts: Int = 0 }

fn Played.person(self, name: Str) -> TestClient {
  match name {
    "giulia" => @door.giulia
    "paolo" => @door.paolo
    "marco" => @door.marco
    else => @door.elena
  }
}

fn box(row: Row, author: Author) -> Text { "{row.title}: Stays, by {author.name}" }

fn line_of(row: Row, author: Author, part: Str = "") -> Text {
  css("tr:has([aria-label='{box(row, author)}']) {part}")
}

// Takes the step on the page or the server, and in the model. One that can't be taken is skipped.
fn Played.take_step(edit self, step: Step) {
  (door, tab) = (copy @door, copy @tab)
  match step {
    :write(row, author) => {
      @drafts += 1
      note = Note.of("Draft {@drafts}") else panic("it's short")
      (person, place) = (@person(author.name), door_in(row.id))
      edit cell = @cells[Int(row)]
      if cell.lines.get(author) is some(was) {
        change =
          Edit.of(Answer { outcome: :stays, note: was.note }, Answer { outcome: :stays, note })
        _ = person.send(Server.proposals.revise(door.id, place, change))
      } else {
        door.propose(person, place, :stays, note)
        cell.clear_ticks()
      }

      cell.lines[author] = Line { note }
    }
    :withdraw(row, author) => if @cells[Int(row)].lines.swap_remove(author) is not none {
      door.withdraw(@person(author.name), door_in(row.id))
    }
    :dispute(row, engineer) => {
      place = door_in(row.id)
      person = @person((@cells[Int(row)].objector else engineer).name)
      edit cell = @cells[Int(row)]
      if cell.objector.take() is not none {
        shown = Seen.of(door.cell(place).objections[0].version)
        person.send(Server.decisions.lift(door.id, shown, "It's been seen to."))
        for _, edit line in cell.lines { line.is_objected = false }
      } else if cell.lines.has(:giulia) {
        person.send(Server.decisions.object(door.id, door.team.opened(place), "No."))
        cell.objector = engineer
        cell.lines[:giulia].is_objected = true
        cell.clear_ticks()
      }
    }
    :agree_in_cell(row, author) => {
      edit cell = @cells[Int(row)]
      if not cell.lines.has(author) or cell.objector == :marco { return }
      door.elena.send(
        Server.decisions.agree(door.id, door.team.opened(door_in(row.id), author.name))
      )
      cell.agree(author)
    }
    :take_back(row) => {
      place = door_in(row.id)
      agreed = door.cell(place).agreement else return
      door.elena.send(Server.decisions.take_back(door.id, place, Seen.of(agreed.revision), "No."))
      edit cell = @cells[Int(row)]
      cell.agreed = none
      for _, edit line in cell.lines { line.is_passed_over = false }
      cell.clear_ticks()
    }
    :read(row, author) => {
      edit cell = @cells[Int(row)]
      if not cell.may_agree(author) or not cell.lines.has(author) or cell.may_tick(author) {
        return
      }

      tab.click(line_of(row, author, "button"))
      cell.lines[author].read_beside = cell.standing()
    }
    :toggle(row, author) => {
      edit cell = @cells[Int(row)]
      if not cell.may_tick(author) { return }
      tab.click(box(row, author))
      is_ticked = not cell.lines[author].is_ticked
      cell.clear_ticks()
      cell.lines[author].is_ticked = is_ticked
    }
    :go_back(exit, detour) => {
      if exit is :link { tab.click("Back to the grid") } else { tab.visit("/") }
      detour.make(tab)
      tab.back()
      if detour is :forgotten {
        for edit cell in @cells { cell.forget() }
      }
    }
    :reload => {
      tab.reload()
      for edit cell in @cells { cell.open() }
    }
    :press => {
      var count = 0
      for edit cell in @cells {
        for author in Author.all {
          if cell.lines.get(author)?.is_ticked != true { continue }
          cell.agree(author)
          count += 1
        }
      }

      if count == 0 {
        expect tab.count(css("footer button")) == 0
      } else {
        expect press(tab) == "{count.with_noun("proposal was", "proposals were")} agreed."
      }
    }
  }
}

fn compare(steps: [Step]) {
  play(() => {
    column = Door()
    for state in [door.swinging, door.clamping] { column.withdraw(column.giulia, door_in(state)) }
    var opened = Cell {}
    opened.lines[:giulia] = Line { note: "" }
    opened.open()
    var played = Played {
      door: column,
      tab: open_list(column, column.marco),
      cells: [opened, opened],
    }

    for step in steps {
      played.take_step(step)
      wait(3s)

      expect played.tab.count(css("tbody input")) == played.cells.sum(cell => cell.lines.size)
      for row in Row.all {
        cell = played.cells[Int(row)]
        expect column.cell(door_in(row.id)).agreement?.answer.note == cell.agreed
        for author, line in cell.lines {
          expect played.tab.is_checked(box(row, author)) == line.is_ticked
          expect played.tab.is_enabled(box(row, author)) == cell.may_tick(author)
          expect played.tab.has_text(line_of(row, author), passed_over) == line.is_passed_over
        }
      }
    }
  })
}

type Steps = List<Step> where it.size <= 15

test "the list agrees with a plain model of its ticks" (steps: Steps) {
  set_time_limit(3m)
  compare(steps + [Step.press])
}

// Those steps seldom meet in one cell, so these all do, and he opens the list afresh after each.
type Turn = write(Author) | withdraw(Author) | agree(Author) | take_back | press
type Turns = List<Turn> where it.size <= 8

table step_for(turn: Turn) -> Step {
  :write(author)    => :write(:first, author)
  :withdraw(author) => :withdraw(:first, author)
  :agree(author)    => :agree_in_cell(:first, author)
  :take_back        => :take_back(:first)
  :press            => :press
}

test "only what was open at the agreement, and is unedited, counts as passed over" (turns: Turns) {
  set_time_limit(3m)
  compare(([Turn.write(:paolo)] + turns).flat_map(turn => [step_for(turn), Step.reload]))
}

test "a tick doesn't come back when what cleared it is undone" {
  compare([
    :write(:first, :paolo), :withdraw(:first, :paolo), :dispute(:last, :elena),
    :go_back(:link, :untouched), :dispute(:last, :elena), :press, :toggle(:last, :giulia),
    :dispute(:last, :marco), :dispute(:last, :marco), :press, :reload, :press,
  ])
}

test "an agreement that came and went clears a tick, and forces no second reading" {
  compare([
    :write(:first, :paolo), :toggle(:first, :giulia), :agree_in_cell(:first, :paolo),
    :take_back(:first), :press,
  ])
}

test "they agree on a long choice between rivals" {
  compare([
    :write(:first, :paolo), :write(:first, :marco), :read(:first, :paolo), :toggle(:first, :paolo),
    :withdraw(:first, :marco), :write(:first, :giulia), :go_back(:link, :untouched), :press,
    :read(:first, :giulia), :toggle(:first, :giulia), :write(:first, :paolo),
    :toggle(:first, :giulia), :agree_in_cell(:first, :paolo), :press, :dispute(:first, :marco),
    :reload, :toggle(:first, :giulia), :press,
  ])
}
