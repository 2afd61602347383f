// What the person had read and ticked on their last visit to each cell or list. Back and Forward
// carry on from that, since they aren't the person opening it again.
//
// The server can't tell how a screen was reached, and draws it with nothing read. So these are for
// a screen's tasks to call.
import browser
import json { Json }
import router

// By address, as JSON. The tab's storage has them too, for when the page is loaded again.
var last_visits = Map<Text, Text>()

const key_prefix = "visit "

// Returns what a visit begins with. That's `forgotten` for a return to one that's no longer known.
pub fn begin<T: Json + Owned>(address: Str, take afresh: T, take forgotten: T) -> T {
  if not is_return() { return afresh }
  kept =
    @last_visits.get(address) else Storage.get(:session, key_prefix + address) else return forgotten
  json.try_decode<T>(kept) else forgotten
}

pub fn keep<T: Json>(address: Str, visit: T) {
  (key, text) = (key_prefix + address, json.encode(visit))
  @last_visits[address] = text
  if Storage.set(:session, key, text) { return }

  // The storage is full. This makes room, and leaves no older text that could pass for this one.
  for other in Storage.keys(:session) {
    if other.starts_with(key_prefix) { _ = Storage.set(:session, other, none) }
  }

  _ = Storage.set(:session, key, text)
}

// If Back or Forward has to load the page, only the browser knows that it wasn't a reload.
fn is_return() -> Bool {
  if router.arrival is not :loaded { return router.arrival is :back_forward }

  // A test's simulated browser has this entry only as JSON, and with no name.
  entry = window.performance.get_entries_by_type("navigation").first() else return false
  load = JSON.parse(entry.as_json())
  if load.get("type")?.as_text() == "back_forward" { return true }

  // They may also have left the screen that was loading before its script came.
  load.get("name")?.as_text() is some(loaded) and URL(loaded).pathname != window.location.pathname
}
