// Plays generated work on a column while Marco has its list open, and compares his boxes and what
// his presses agree with a plain model of NOTES.md.
import test_tabs { BrowserTab, css }
import server/scenarios { TestClient, wait }
import ../share/design { Note }
import ./column_screen { open_list, passed_over, press }
import ./door
import ./door { door_in, with_door_column }
import ./main { play }
import ./reading { Detour }
import ./team { Team }

with scenarios, test_tabs

table Row | id: Int      | title: Str {
  first   | door.at_rest | "At rest"
  last    | door.paused  | "Paused"
}

// Every proposal here is to stay, so an objection holds all of its cell's.
type Author = giulia | paolo | marco
type Engineer = marco | elena
type Exit = link(Detour) | address(Detour) | other_tab

type Step =
  | write(Row, Author)  // They propose, or edit their note.
  | withdraw(Row, Author)
  | dispute(Row, Engineer)      // The objection there is lifted, or else they object to Giulia's.
  | agree_in_cell(Row, Author)  // by Elena
  | take_back(Row)
  | read(Row, Author)
  | toggle(Row, Author)
  | leave(Exit)  // He sees nothing until his next step.
  | come_back
  | reload
  | press

// `read_beside` is what was agreed in its cell when he read it, and is none if he hasn't.
// `written_at` and `ticked_at` count the drafts that there had been by then.
data Line {
  note: Note,
  read_beside: Text? = none,
  written_at: Int = 0,
  ticked_at: Int? = none,
  is_objected: Bool = false,
  is_passed_over: Bool = false,
}

data Cell {
  lines: Map<Author, Line> = Map(),
  objector: Engineer? = none,
  agreed: Note? = none,
  was_held: Bool = false,
}

fn Cell.standing(self) -> Text { @agreed else "unanswered" }

fn Cell.may_agree(self, author: Author) -> Bool { author is not :marco and @objector != :elena }

fn Cell.may_tick(self, author: Author) -> Bool {
  @may_agree(author) and @lines.get(author)?.read_beside == @standing()
}

// The page shows it as it is now.
fn Cell.show(edit self) {
  is_newly_held = @objector is not none and not @was_held
  @was_held = @objector is not none
  for author in @lines.keys() {
    ticked_at = @lines[author].ticked_at else continue
    has_newer_rival = @lines.any((other, it) => other != author and it.written_at > ticked_at)
    if has_newer_rival or is_newly_held or not @may_tick(author) { @lines[author].ticked_at = none }
  }
}

fn Cell.open(edit self, now: Int) {
  (is_plain, standing) = (@lines.size == 1 and @objector is none, @standing())
  for author, edit line in @lines {
    is_ticked = is_plain and author is not :marco and not line.is_passed_over
    (line.read_beside, line.ticked_at) = (standing, if is_ticked { some(now) } else { none })
  }
}

fn Cell.forget(edit self) {
  for _, edit line in @lines { (line.read_beside, line.ticked_at) = (none, none) }
}

fn Cell.agree(edit self, author: Author) {
  @agreed = @lines.swap_remove(author)?.note
  if not @lines.any((_, line) => line.is_objected) { @objector = none }
  for _, edit line in @lines { line.is_passed_over = true }
}

data Played {
  team: Team,
  tab: BrowserTab,
  cells: List<Cell>,
  drafts: Int = 0,
  left_by: Exit? = none,
}

fn Played.person(self, name: Str) -> TestClient {
  match name {
    "giulia" => @team.giulia
    "paolo" => @team.paolo
    "marco" => @team.marco
    else => @team.elena
  }
}

fn box(row: Row, author: Author) -> Text { "{row.title}: Stays, by {author.name}" }

fn line_of(row: Row, author: Author, part: Str = "") -> Text {
  css("tr:has([aria-label='{box(row, author)}']) {part}")
}

fn Played.come_back(edit self) {
  exit = @left_by.take() else return
  match exit {
    :other_tab => @tab.show()
    :link(detour) | :address(detour) => {
      detour.make(@tab)
      @tab.back()
      if detour is :forgotten {
        for edit cell in @cells { cell.forget() }
      }
    }
  }

  wait(3s)
  for edit cell in @cells { cell.show() }
}

// Takes the step on the page or the server, and in the model. One that can't be taken is skipped.
fn Played.take_step(edit self, step: Step) {
  (team, tab) = (copy @team, copy @tab)
  if step is :read(_, _) | :toggle(_, _) | :leave(_) | :reload | :press { @come_back() }
  match step {
    :write(row, author) => {
      @drafts += 1
      note = Note.of("Draft {@drafts}") else panic("it's short")
      (person, place) = (@person(author.name), door_in(row.id))
      edit cell = @cells[Int(row)]
      if cell.lines.has(author) {
        team.revise(person, place, :stays, note)
      } else {
        team.propose(person, place, :stays, note)
      }

      cell.lines[author] = Line { note, written_at: @drafts }
    }
    :withdraw(row, author) => if @cells[Int(row)].lines.swap_remove(author) is not none {
      team.withdraw(@person(author.name), door_in(row.id))
    }
    :dispute(row, engineer) => {
      place = door_in(row.id)
      person = @person((@cells[Int(row)].objector else engineer).name)
      edit cell = @cells[Int(row)]
      if cell.objector.take() is not none {
        team.lift(person, place)
        for _, edit line in cell.lines { line.is_objected = false }
      } else if cell.lines.has(:giulia) {
        team.object(person, place, "No.")
        cell.objector = engineer
        cell.lines[:giulia].is_objected = true
      }
    }
    :agree_in_cell(row, author) => {
      edit cell = @cells[Int(row)]
      if not cell.lines.has(author) or cell.objector == :marco { return }
      team.agree(team.elena, door_in(row.id), author.name)
      cell.agree(author)
    }
    :take_back(row) => {
      place = door_in(row.id)
      if team.cell(place).agreement is none { return }
      team.take_back(team.elena, place)
      edit cell = @cells[Int(row)]
      cell.agreed = none
      for _, edit line in cell.lines { line.is_passed_over = false }
    }
    :read(row, author) => {
      edit cell = @cells[Int(row)]
      if not cell.may_agree(author) or not cell.lines.has(author) or cell.may_tick(author) {
        return
      }

      tab.click(line_of(row, author, "button"))
      cell.lines[author].read_beside = cell.standing()
    }
    :toggle(row, author) => {
      edit cell = @cells[Int(row)]
      if not cell.may_tick(author) { return }
      tab.click(box(row, author))
      was_ticked = cell.lines[author].ticked_at is not none
      for _, edit line in cell.lines { line.ticked_at = none }
      if not was_ticked { cell.lines[author].ticked_at = @drafts }
    }
    :leave(exit) => {
      match exit {
        :link(_) => tab.click("Back to the grid")
        :address(_) => tab.visit("/")
        :other_tab => tab.hide()
      }

      @left_by = exit
    }
    :come_back => @come_back()
    :reload => {
      tab.reload()
      for edit cell in @cells { cell.open(@drafts) }
    }
    :press => {
      var count = 0
      for edit cell in @cells {
        for author in Author.all {
          if cell.lines.get(author)?.ticked_at is none { continue }
          cell.agree(author)
          count += 1
        }
      }

      if count == 0 {
        expect tab.count(css("footer button")) == 0
      } else {
        expect press(tab) == "{count.with_noun("proposal was", "proposals were")} agreed."
      }
    }
  }
}

fn compare(steps: [Step]) {
  play(() => {
    team = with_door_column()
    for state in [door.swinging, door.clamping] { team.withdraw(team.giulia, door_in(state)) }
    var opened = Cell {}
    opened.lines[:giulia] = Line { note: "" }
    opened.open(0)
    var played = Played { team, tab: open_list(team, team.marco), cells: [opened, opened] }

    for step in steps {
      played.take_step(step)
      wait(3s)
      if played.left_by is not none { continue }
      for edit cell in played.cells { cell.show() }

      expect played.tab.count(css("tbody input")) == played.cells.sum(cell => cell.lines.size)
      for row in Row.all {
        cell = played.cells[Int(row)]
        expect team.cell(door_in(row.id)).agreement?.answer.note == cell.agreed
        for author, line in cell.lines {
          expect played.tab.is_checked(box(row, author)) == (line.ticked_at is not none)
          expect played.tab.is_enabled(box(row, author)) == cell.may_tick(author)
          expect played.tab.has_text(line_of(row, author), passed_over) == line.is_passed_over
        }
      }
    }
  })
}

type Steps = List<Step> where it.size <= 15

test "the list agrees with a plain model of its ticks" (steps: Steps) {
  set_time_limit(3m)
  compare(steps + [Step.press])
}

// Those steps seldom meet in one cell, so these all do, and he opens the list afresh after each.
type Turn = write(Author) | withdraw(Author) | agree(Author) | take_back | press
type Turns = List<Turn> where it.size <= 8

table step_for(turn: Turn) -> Step {
  :write(author)    => :write(:first, author)
  :withdraw(author) => :withdraw(:first, author)
  :agree(author)    => :agree_in_cell(:first, author)
  :take_back        => :take_back(:first)
  :press            => :press
}

test "only what was open at the agreement, and is unedited, counts as passed over" (turns: Turns) {
  set_time_limit(3m)
  compare(([Turn.write(:paolo)] + turns).flat_map(turn => [step_for(turn), Step.reload]))
}

type Change = write(Author) | withdraw(Author)
type Changes = List<Change> where it.size <= 4

test "a choice between rivals lasts until there's a newer one" (exit: Exit?, changes: Changes) {
  set_time_limit(3m)
  var steps: List<Step> = [:write(:first, :paolo), :toggle(:first, :giulia)]
  if exit is some(it) { steps.push(:leave(it)) }
  for change in changes {
    steps.push(match change {
      :write(author) => :write(:first, author)
      :withdraw(author) => :withdraw(:first, author)
    })
  }

  compare(steps + [Step.come_back, Step.press])
}

test "a tick doesn't come back when what cleared it is undone" {
  compare([
    :write(:first, :paolo), :withdraw(:first, :paolo), :dispute(:last, :elena),
    :leave(:link(:untouched)), :come_back, :dispute(:last, :elena), :press, :toggle(:last, :giulia),
    :dispute(:last, :marco), :dispute(:last, :marco), :press, :reload, :press,
  ])
}

test "an agreement that came and went clears a tick, and forces no second reading" {
  compare([
    :write(:first, :paolo), :toggle(:first, :giulia), :agree_in_cell(:first, :paolo),
    :take_back(:first), :press,
  ])
}

test "they agree on a long choice between rivals" {
  compare([
    :write(:first, :paolo), :write(:first, :marco), :read(:first, :paolo), :toggle(:first, :paolo),
    :withdraw(:first, :marco), :write(:first, :giulia), :leave(:link(:untouched)), :come_back,
    :press, :read(:first, :giulia), :toggle(:first, :giulia), :write(:first, :paolo),
    :toggle(:first, :giulia), :agree_in_cell(:first, :paolo), :press, :dispute(:first, :marco),
    :reload, :toggle(:first, :giulia), :press,
  ])
}
