// A record of everything that has been done to a sequence.
import fields
import text_search
import extra/data_table
import server/backend { Tx, User }
import ../share/design { Outline }
import ../share/outcomes { Place }
import ./access
import ./account
import ./state { Entry, State }

pub type Deed = state.Deed

pub data Line { key id: Text, at: Moment, actor: Text, deed: Deed, subject: Text, detail: Text }

pub Line is fields.Fields

pub fn record(
  edit db: State,
  edit tx: Tx,
  sequence_id: Str,
  deed: Deed,
  subject: Str,
  detail: Str = "",
) {
  entry = Entry { at: tx.now, actor_id: tx.user_id, deed, subject, detail }
  db.history.insert((sequence_id, tx.new_id()), entry)
}

// Records something that was done about one combination.
pub fn record_at(
  edit db: State,
  edit tx: Tx,
  sequence_id: Str,
  outline: Outline,
  place: Place,
  deed: Deed,
  detail: Str,
) {
  subject = place.words(outline)
  entry = Entry { at: tx.now, actor_id: tx.user_id, deed, subject, detail, place }
  db.history.insert((sequence_id, tx.new_id()), entry)
}

fn line_for(db: State, id: Str, entry: Entry) -> Line {
  Entry { at, actor_id, deed, subject, detail, .. } = entry
  Line { id, at, actor: account.name_of(db, actor_id), deed, subject, detail }
}

// Gives the oldest lines first, as a conversation is read.
pub fn lines_at(db: State, sequence_id: Str, place: Place) -> List<Line> {
  entries = db.history.all_with_key(it => it.place, (sequence_id, place)).to_list()
  entries.map(((key, entry)) => line_for(db, key.1, entry))
}

// Gives the newest lines first.
export query search(
  user: User,
  db: State,
  sequence_id: Text,
  query: data_table.Query,
) -> data_table.ServerPage<Line> {
  var lines =
    access.history(db, user, sequence_id).map(((key, entry)) => line_for(db, key.1, entry))
  (words, deeds) = (query.search_words(), query.filter_values("deed"))
  lines.retain(line => deeds.is_empty() or deeds.has(line.deed.name))
  lines.retain(line => {
    words.all(word => text_search.contains("{line.actor} {line.subject} {line.detail}", word))
  })

  query.page_of(lines.reversed())
}
