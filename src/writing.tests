// Whatever has to be written is refused if none of it can be seen.
import calls { Edit }
import test_tabs { BrowserTab, css }
import server/scenarios
import ../share/design { Details, Name, Note, Remark }
import ../share/visible { Gap, Unseen, Word }
import ./account { UserName, signed_in }
import ./cutter
import ./cutter { another_to_release, ready_to_release, restart }
import ./door { at_rest, paused, start_in, with_door_column }
import ./main { play }
import ./people
import ./requests
import ./sequences
import ./team { Team }
import ./walks

with scenarios, test_tabs

fn says(tab: BrowserTab, words: Str) -> Bool { tab.screen().contains(words) }

test "a reason, a comment or a name that can't be seen is refused, and nothing is saved" {
  play(() => {
    team = with_door_column()
    giulia = team.open_cell(team.giulia, start_in(paused))
    giulia.click("This can't happen here")
    giulia.type("Why can't it?", "\u{3164}")
    giulia.click("Propose")
    expect says(giulia, "Say why it can't happen") and team.deeds(start_in(paused)).is_empty()
    giulia.type("Why can't it?", "Door locked\u{200e}")
    giulia.click("Propose")
    expect team.cell(start_in(paused)).proposals.map(it => Text(it.answer.note))
      == ["Door locked\u{200e}"]

    marco = team.open_cell(team.marco, start_in(at_rest))
    marco.click("Object…")
    marco.type("What's wrong with it?", "\u{ad}")
    marco.click("Send objection")
    paolo = team.open_cell(team.paolo, start_in(at_rest))
    paolo.type("Your comment", " \u{200e}")
    paolo.click("Comment")
    expect says(marco, "Write something") and says(paolo, "Write something")
    expect team.deeds(start_in(at_rest)) == [:proposed]

    giulia.visit("/")
    giulia.click("New sequence")
    giulia.type(css("dialog [name=name]"), "\u{3164}")
    giulia.type(css("dialog [name=machine]"), "VM 900")
    giulia.click("Start sequence")
    expect says(giulia, "Enter a name") and team.giulia.send(Server.sequences.list()).size == 1
  })
}

// Everything that has to be written, apart from a release's reasons, which requests.tests has.
type Field =
  | comment
  | declining
  | walk_name
  | new_reason
  | edited_reason
  | objection
  | lifting
  | taking_back
  | new_name
  | new_machine
  | edited_name
  | edited_machine
  | new_term
  | edited_term
  | person

// Sets up what the field needs, and sends it. Text that its type refuses never reaches the server.
fn write(team: Team, field: Field, text: Str) -> Bool {
  (id, giulia, marco) = (team.id, team.giulia, team.marco)
  details = team.sheet().details
  if field is :edited_reason | :objection | :lifting { team.propose(giulia, restart, :stays) }
  if field is :comment | :declining | :objection | :lifting | :taking_back {
    remark = Remark.of(text) else return false
    match field {
      :comment => team.comment(giulia, restart, remark)
      :declining => marco.send(Server.requests.decline(id, team.request(giulia), remark))
      :objection => team.object(marco, restart, remark)
      :lifting => {
        team.object(marco, restart, "No.")
        team.lift(marco, restart, remark)
      }
      else => team.take_back(marco, restart, remark)
    }

    return true
  }

  name = Name.of(text) else return false
  changed = if field is :new_name | :edited_name {
    Details { ..details, name }
  } else {
    Details { ..details, machine: name }
  }

  match field {
    :walk_name =>
      giulia.send(Server.walks.save(id, cutter.at_rest, [cutter.start], cutter.swinging, name))
    :new_reason => team.propose(giulia, restart, :cannot_happen, Note(text))
    :edited_reason => team.revise(giulia, restart, :cannot_happen, Note(text))
    :new_name | :new_machine => { _ = giulia.send(Server.sequences.start(changed)) }
    :edited_name | :edited_machine => {
      _ = marco.send(Server.sequences.describe(id, Edit.of(details, changed)))
    }
    :new_term => { _ = team.add(:event, name) }
    :edited_term => team.rename(marco, cutter.swinging, "Swinging", name)
    else =>
      signed_in("admin").send(Server.people.invite(UserName(text), "ann@example.com", :reader))
  }

  true
}

type Blanks = List<(Unseen, Gap?)> where it.size <= 5

test "each of them is accepted just when some of it can be seen" (blanks: Blanks, word: Word?) {
  set_time_limit(3m)
  text = blanks.map(((unseen, gap)) => "{unseen.text}{gap?.text else ""}").join("")
    + (word?.text else "")
  play(() => {
    team = ready_to_release()
    for field in Field.all {
      is_accepted = write(another_to_release(team), field, text) catch calls.CallError(error) {
        expect error.kind is :invalid
        false
      }

      expect (field, is_accepted) == (field, word is not none)
    }
  })
}
