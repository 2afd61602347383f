// The agreed behavior as a spreadsheet, for whoever writes the machine's program from it.
import csv
import server/backend { User }
import ../share/design { Outline }
import ../share/outcomes { Place, places }
import ./access
import ./account { name_of }
import ./state { State }

const heading: List<Text> = [
  "State", "Event", "Outcome", "Note", "Proposed by", "Agreed by", "Agreed at", "As proposed",
]

// Excel in Italy expects semicolons between the cells, and needs the byte-order mark to show
// accents.
export query agreed_behavior(user: User, db: State, id: Text) -> Text {
  // Every combination has its row, in order, so that a blank can't be overlooked.
  claim if succeeds {
    db.sequences.row(id) is some(sequence)
      and csv.Writer.write_row.calls.size == 1 + places(sequence.outline).size
  }

  claim before csv.Writer.write_row(_, cells) {
    written = csv.Writer.write_row.calls.size
    if written == 0 {
      cells == heading
    } else {
      db.sequences.row(id) is some(sequence)
        and places(sequence.outline).get(written - 1) is some(place)
        and is_row_for(cells, db, id, sequence.outline, place)
    }
  }

  outline = access.sequence(db, user, id).outline
  var file = csv.Writer.for_people(';', List.filled(heading.size, csv.ColumnFormat.words))
  file.write_row(heading)
  for place in places(outline) { file.write_row(row_for(db, id, outline, place)) }
  "\u{feff}{file.take_text()}"
}

fn row_for(db: State, id: Str, outline: Outline, place: Place) -> List<Text> {
  claim is_row_for(result, db, id, outline, place)

  var row: List<Text> = [outline.name_of(place.state), outline.name_of(place.event)]
  if db.agreements.get((id, place)) is some(agreed) {
    row.extend([agreed.answer.outcome.words(outline), agreed.answer.note])
    row.extend([name_of(db, agreed.author_id), name_of(db, agreed.engineer_id), "{agreed.at}"])
    row.push(agreed.as_proposed(outline, place) else "")
  } else {
    row.extend(["UNANSWERED", "", "", "", "", ""])
  }

  row
}

spec fn is_row_for(row: [Text], db: State, id: Str, outline: Outline, place: Place) -> Bool {
  agreement = db.agreements.row((id, place))
  row.size == heading.size
    and row[0] == outline.name_of(place.state)
    and row[1] == outline.name_of(place.event)
    and (row[2] == "UNANSWERED") == (agreement is none)
    and row[7] == (agreement?.as_proposed(outline, place) else "")
    and if agreement is some(agreed) {
      row[2] == agreed.answer.outcome.words(outline)
        and row[3] == agreed.answer.note
        and row[4] == name_of(db, agreed.author_id)
        and row[5] == name_of(db, agreed.engineer_id)
    }
}
