// The agreed behavior as a spreadsheet, for whoever writes the machine's program from it.
import csv
import server/backend { User }
import ../share/outcomes { places }
import ./access
import ./account { name_of }
import ./state { State }

// Every combination has a row, so that a blank can't be overlooked. Excel in Italy expects
// semicolons between the cells, and needs the byte-order mark to show accents.
export query agreed_behavior(user: User, db: State, id: Text) -> Text {
  outline = access.sequence(db, user, id).outline
  var file = csv.Writer.for_people(';', List.filled(7, csv.ColumnFormat.words))
  file.write_row(["State", "Event", "Outcome", "Note", "Proposed by", "Agreed by", "Agreed at"])
  for place in places(outline) {
    var row: List<Text> = [outline.name_of(place.state), outline.name_of(place.event)]
    if db.agreements.get((id, place)) is some(agreed) {
      row.extend([agreed.answer.outcome.words(outline), agreed.answer.note])
      row.extend([name_of(db, agreed.author_id), name_of(db, agreed.engineer_id), "{agreed.at}"])
    } else {
      row.extend(["UNANSWERED", "", "", "", ""])
    }

    file.write_row(row)
  }

  "\u{feff}{file.take_text()}"
}
