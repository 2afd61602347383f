// Walks that were saved, each tried again on the behavior as it's now agreed.
import icons { Icon }
import widgets/dialog
import widgets/toasts
import ../../share/sheet { SavedWalk, Sheet }
import ../../share/traces { Trace }
import ../../src/walks

pub fn walk_address(id: Str, start: Int, events: [Int]) -> Href {
  var address: Href = "/sequences/{id}/try?from={start}"
  for event_id in events { address = "{address}&events={event_id}" }
  address
}

pub view SaveWalkForm(id: Text, start: Int, events: List<Int>, ending: Int) {
  <form
    class="row"
    on.submit={
      await Server.walks.save(id, start, events, ending, form)
      form.reset()
      toasts.show("Saved. It will be a finding if it ever ends differently.", kind: :success)
    }
  >
    <div>
      <input
        name="name"
        aria-label="Name this walk"
        placeholder="Name this walk"
        required
        autocomplete="off"
      />
    </div>
    <button>"Save walk"</button>
  </form>
}

pub view WalkList(sheet: Sheet, listed: List<SavedWalk>, may_remove: Bool) {
  live agreed = sheet.behavior()

  fn remove(walk: SavedWalk) {
    if await dialog.confirm(
      "Remove the walk “{walk.name}”?",
      accept: "Remove",
      is_destructive: true,
    ) {
      await Server.walks.remove(sheet.id, walk.id)
    }
  }

  <ul class="list walks">
    for walk in listed {
      <li>
        <div>
          <a href={walk_address(sheet.id, walk.start, walk.events)}>{walk.name}</a>
          <Ending
            sheet={sheet}
            saved={walk.ending}
            replayed={Trace(@agreed, walk.start, walk.events)}
          />
        </div>
        if may_remove {
          <button
            class="ghost icon small"
            aria-label="Remove {walk.name}"
            on.click={await remove(walk)}
          >
            <Icon name={icons.trash_2}/>
          </button>
        }
      </li>
    }
  </ul>
}

view Ending(sheet: Sheet, saved: Int, replayed: Trace) {
  live expected = sheet.outline.name_of(saved)

  match replayed.ending() {
    some(state) if state == saved => <small>"Ends in {@expected}, as when it was saved."</small>
    some(state) => <small class="changed">
      "Now ends in {sheet.outline.name_of(state)}, not {@expected}."
    </small>
    none => <small class="changed">
      "Now stops at step {replayed.steps.size + 1}. It used to end in {@expected}."
    </small>
  }
}
