// Whatever has to be written is refused if none of it can be seen.
import test_tabs { BrowserTab, css }
import server/scenarios
import ./door { Door, at_rest, paused, start, start_in }
import ./main { play }
import ./sequences

with scenarios, test_tabs

fn says(tab: BrowserTab, words: Str) -> Bool { tab.screen().contains(words) }

test "a reason, a comment or a name that can't be seen is refused, and nothing is saved" {
  play(() => {
    door = Door()
    giulia = door.team.open(door.giulia, "grid/{paused}/{start}")
    giulia.click("This can't happen here")
    giulia.type("Why can't it?", "\u{3164}")
    giulia.click("Propose")
    expect says(giulia, "Say why it can't happen") and door.deeds(start_in(paused)).is_empty()
    giulia.type("Why can't it?", "Door locked\u{200e}")
    giulia.click("Propose")
    expect door.cell(start_in(paused)).proposals.map(it => Text(it.answer.note))
      == ["Door locked\u{200e}"]

    marco = door.team.open(door.marco, "grid/{at_rest}/{start}")
    marco.click("Object…")
    marco.type("What's wrong with it?", "\u{ad}")
    marco.click("Send objection")
    paolo = door.team.open(door.paolo, "grid/{at_rest}/{start}")
    paolo.type("Your comment", " \u{200e}")
    paolo.click("Comment")
    expect says(marco, "Write something") and says(paolo, "Write something")
    expect door.deeds(start_in(at_rest)) == [:proposed]

    giulia.visit("/")
    giulia.click("New sequence")
    giulia.type(css("dialog [name=name]"), "\u{3164}")
    giulia.type(css("dialog [name=machine]"), "VM 900")
    giulia.click("Start sequence")
    expect says(giulia, "Enter a name") and door.giulia.send(Server.sequences.list()).size == 1
  })
}
