// Plays generated visits to one cell. However an engineer gets there, and whatever happens while
// they read, they can only decide on the proposal that they were first shown, or have read again.
import test_tabs { BrowserTab, css }
import server/scenarios { becomes_true, wait }
import ../share/design { Note }
import ../share/outcomes { Answer }
import ./main { play }
import ./team { Team, at_rest, change_asked, starting }

with scenarios, test_tabs

type Way = link | back | back_from_findings | back_from_address | forward | reload

// What becomes of the page while they're on another screen. Under --browser, one that was left by
// an address may be kept whole, and then isn't `forgotten` as these tests expect.
pub type Detour = untouched | reloaded | forgotten

pub fn Detour.make(self, tab: BrowserTab) {
  if self is :forgotten {
    for key in tab.stored_keys(:session) { tab.store(:session, key, none) }
  }

  if self is not :untouched { tab.reload() }
}

type Mishap = nothing | offline | hidden

data Visit {
  way: Way,
  detour: Detour,
  is_slow: Bool,
  is_edited_before: Bool,
  mishap: Mishap,
  is_edited_during: Bool,
}

type Visits = List<Visit> where it.size <= 4

fn draft(number: Int) -> Note { "Draft {number}" }

// Giulia edits her proposal.
fn write_next(team: Team, edit number: Int) {
  number += 1
  team.revise(team.giulia, starting, :stays, draft(number))
}

fn notes(tab: BrowserTab) -> List<Text> { tab.texts(css(".answer > p:not([role])")) }

fn leave(tab: BrowserTab, way: Way) {
  match way {
    :link | :back => tab.click("Close")
    :back_from_findings => tab.click(css("main nav a[href$=findings]"))
    :back_from_address => tab.visit("/")
    :forward => tab.back()
    :reload => {}
  }
}

fn arrive(tab: BrowserTab, way: Way) {
  match way {
    :link => tab.click(css("#square-{at_rest}-{change_asked}"))
    :back | :back_from_findings | :back_from_address => tab.back()
    :forward => tab.forward()
    :reload => tab.reload()
  }

  expect becomes_true(15s, () => not notes(tab).is_empty())
}

test "an engineer only decides on what they've read, however they came to it" (visits: Visits) {
  set_time_limit(3m)
  play(() => {
    team = Team()
    var latest = 1
    team.propose(team.giulia, starting, :stays, draft(latest))
    tab = team.open(team.marco, "grid")
    arrive(tab, :link)
    for visit in visits {
      leave(tab, visit.way)
      if visit.way is not :reload { visit.detour.make(tab) }
      if visit.is_edited_before { write_next(team, edit latest) }
      wait(2s)
      if visit.is_slow {
        tab.set_network(:late_request(3s), only: "cells/open", optional: true)
      }

      arrive(tab, visit.way)
      first_shown = notes(tab)

      if visit.mishap is :offline { tab.set_network(:offline) }
      if visit.mishap is :hidden { tab.hide() }
      if visit.is_edited_during { write_next(team, edit latest) }
      wait(10s)
      tab.set_network(:ok)
      if visit.mishap is :hidden { tab.show() }
      wait(30s)
      expect notes(tab) == [Text(draft(latest))]

      // Back and Forward return to an earlier visit, and anything else opens the cell afresh.
      is_return = visit.way is not (:link | :reload)
      is_known = visit.detour is not :forgotten
      must_read =
        notes(tab) != first_shown or (is_return and (visit.is_edited_before or not is_known))
      expect tab.is_disabled("Agree") == must_read and tab.is_disabled("Object…") == must_read
      if must_read { tab.click("I've read it as it is now") }
    }

    tab.click("Agree")
    expect team.sheet().answer(starting) == Answer { outcome: :stays, note: draft(latest) }
  })
}
