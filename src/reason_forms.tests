// Scenes of the buttons that open a form for a reason.
import test_tabs { css }
import server/scenarios { becomes_true }
import ./cutter { ready_to_release }
import ./door { at_rest, door_in, paused, swinging, with_door_column }
import ./main { play }

with scenarios, test_tabs

const place = door_in(at_rest)

test "an objection that's being typed outlasts an edit, and is sent once that has been read" {
  play(() => {
    team = with_door_column()
    tab = team.open_cell(team.marco, place)
    tab.click("Object…")
    tab.type("What's wrong with it?", "Too slow")
    team.revise(team.giulia, place, :goes_to(paused))
    expect becomes_true(15s, () => tab.is_disabled("Send objection"))
    expect tab.value("What's wrong with it?") == "Too slow"

    tab.click("I've read it as it is now")
    tab.click("Send objection")
    expect team.cell(place).objections.map(it => (it.version.outcome, it.reason))
      == [(:goes_to(paused), "Too slow")]
    expect tab.is_visible("Object…") and not tab.is_visible("Send objection")
  })
}

test "Cancel brings each of a cell's buttons back, and saves nothing" {
  play(() => {
    team = with_door_column()
    team.agree(team.marco, place)
    team.propose(team.paolo, place, :goes_to(swinging))
    team.object(team.marco, place, "The arm hits the door", "paolo")
    tab = team.open_cell(team.marco, place)
    (discussion, buttons) = (team.cell(place).history, tab.texts(css("aside button")))
    for (button, question) in [
      ("Take back…", "Why is it wrong?"),
      ("Lift…", "Why can it be lifted?"),
      ("Object…", "What's wrong with it?"),
    ] {
      tab.click(button)
      expect tab.is_focused(question) and not tab.is_visible(button)
      expect tab.is_visible("Agree") == (button != "Object…")
      tab.type(question, "On second thoughts")
      tab.click("Cancel")
      expect tab.is_visible(button) and tab.texts(css("aside button")) == buttons
    }

    expect team.cell(place).history == discussion
  })
}

test "the form for declining takes the place of a request's other buttons, until Cancel" {
  play(() => {
    team = ready_to_release()
    (author, buttons) =
      each((team.giulia, "Sign release 1, Decline…"), (team.marco, "Decline…, Withdraw"))
    tab = team.open(team.marco, "releases/request/{team.request(author)}")
    tab.click("Decline…")
    expect tab.texts(css("section button")) == ["Decline the request", "Cancel"]
    tab.type("Why shouldn't it be released?", "On second thoughts")
    tab.click("Cancel")
    expect tab.texts(css("section button")).join(", ") == buttons and team.requests().size == 1
  })
}
