// A record of everything that has been done to a sequence.
import fields
import text_search
import extra/data_table
import server/backend { Tx, User }
import ../share/design { Outline }
import ../share/outcomes { Place }
import ./access
import ./account
import ./state { Entry, ObjectionKey, State }

pub type Deed = state.Deed

pub data Line { key id: Text, at: Moment, actor: Text, deed: Deed, subject: Text, detail: Text }

pub Line is fields.Fields

pub fn record(
  edit db: State,
  edit tx: Tx,
  sequence_id: Str,
  deed: Deed,
  subject: Str,
  detail: Str = "",
) {
  entry = Entry { at: tx.now, actor_id: tx.user_id, deed, subject, detail }
  db.history.insert((sequence_id, tx.new_id()), entry)
}

// Records something that was done about one combination.
pub fn record_at(
  edit db: State,
  edit tx: Tx,
  sequence_id: Str,
  outline: Outline,
  place: Place,
  deed: Deed,
  detail: Str,
) {
  subject = place.words(outline)
  entry = Entry { at: tx.now, actor_id: tx.user_id, deed, subject, detail, place }
  db.history.insert((sequence_id, tx.new_id()), entry)
}

// Records that an objection was lifted. `why` follows the words that say whose it was.
pub fn record_lift(edit db: State, edit tx: Tx, outline: Outline, key: ObjectionKey, why: Str) {
  (sequence_id, place, outcome_key, engineer_id) = key
  detail =
    "{account.name_of(db, engineer_id)}'s objection to {outcome_key.outcome().words(outline)}{why}"
  record_at(edit db, edit tx, sequence_id, outline, place, :lifted, detail)
}

fn line_for(db: State, id: Str, entry: Entry) -> Line {
  Entry { at, actor_id, deed, subject, detail, .. } = entry
  Line { id, at, actor: account.name_of(db, actor_id), deed, subject, detail }
}

// The history only grows, so nothing here may copy all of its entries.
const max_lines_at = 200

// Gives the latest lines about a combination. The oldest is first, as a conversation is read.
pub fn lines_at(db: State, sequence_id: Str, place: Place) -> List<Line> {
  claim result.size <= max_lines_at

  newest_first = db.history.all_with_key(it => it.place, (sequence_id, place)).reversed()
  entries = newest_first.limit(max_lines_at).to_list()
  entries.reversed().map((((_, entry_id), entry)) => line_for(db, entry_id, entry))
}

pub fn count_at(db: State, sequence_id: Str, place: Place) -> Int {
  db.history.count_by(it => it.place, (sequence_id, place))
}

// Gives the newest lines first.
export query search(
  user: User,
  db: State,
  sequence_id: Text,
  query: data_table.Query,
) -> data_table.ServerPage<Line> {
  (words, deeds) = (query.search_words(), query.filter_values("deed"))
  ids = access.history_ids(db, user, sequence_id, entry => {
    (deeds.is_empty() or deeds.has(entry.deed.name)) and has_words(db, entry, words)
  })

  found = query.page_of(ids.reversed())
  rows = found.rows.map(id => {
    line_for(db, id, db.history.get((sequence_id, id)) else panic("it has just been found"))
  })

  data_table.ServerPage { rows, total: found.total, query: found.query }
}

fn has_words(db: State, entry: Entry, folded_words: [Text]) -> Bool {
  if folded_words.is_empty() { return true }
  text = text_search.fold("{account.name_of(db, entry.actor_id)} {entry.subject} {entry.detail}")
  folded_words.all(word => text.contains(word))
}
