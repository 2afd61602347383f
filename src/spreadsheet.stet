// The agreed behavior as a spreadsheet, for whoever writes the machine's program from it.
import csv
import server/backend { User }
import ../share/outcomes { Place, places }
import ../share/snapshot { Snapshot }
import ./access
import ./state { State }

const heading: List<Text> = [
  "State", "Event", "Outcome", "Note", "Proposed by", "Agreed by", "Agreed at", "As proposed",
  "Sequence", "Machine", "Rest state", "Release",
]

// Excel in Italy expects semicolons between the cells, and needs the byte-order mark to show
// accents. With no `release`, this gives the working copy.
export query agreed_behavior(user: User, db: State, id: Text, release: Int? = none) -> Text {
  // Every combination has its row, in order, so that a blank can't be overlooked.
  claim if succeeds {
    db.design_of(id, release) is some(design)
      and csv.Writer.write_row.calls.size == 1 + places(design.outline).size
  }

  claim before csv.Writer.write_row(_, cells) {
    written = csv.Writer.write_row.calls.size
    if written == 0 {
      cells == heading
    } else {
      db.design_of(id, release) is some(design)
        and places(design.outline).get(written - 1) is some(place)
        and is_row_for(cells, design, release, place)
    }
  }

  shown = access.design(db, user, id, release)
  var file = csv.Writer.for_people(';', List.filled(heading.size, csv.ColumnFormat.words))
  file.write_row(heading)
  for place in places(shown.outline) { file.write_row(row_for(shown, release, place)) }
  "\u{feff}{file.take_text()}"
}

fn row_for(design: Snapshot, release: Int?, place: Place) -> List<Text> {
  claim is_row_for(result, design, release, place)

  Snapshot { details, outline, .. } = design
  var row: List<Text> = [outline.name_of(place.state), outline.name_of(place.event)]
  if design.agreed.get(place) is some(agreed) {
    row.extend([agreed.answer.outcome.words(outline), agreed.answer.note])
    row.extend([agreed.author, agreed.engineer, "{agreed.at}", agreed.as_proposed else ""])
  } else {
    row.extend(["UNANSWERED", "", "", "", "", ""])
  }

  row.extend([details.name, details.machine, outline.name_of(outline.rest)])
  row.push(release.map(number => "{number}") else "Working copy")
  row
}

spec fn is_row_for(row: [Text], design: Snapshot, release: Int?, place: Place) -> Bool {
  (outline, agreement) = (design.outline, design.agreed.get(place))
  row.size == heading.size
    and row[0] == outline.name_of(place.state)
    and row[1] == outline.name_of(place.event)
    and (row[2] == "UNANSWERED") == (agreement is none)
    and row[7] == (agreement?.as_proposed else "")
    and row[8] == design.details.name
    and row[9] == design.details.machine
    and row[10] == outline.name_of(outline.rest)
    and row[11] == (if release is some(number) { "{number}" } else { "Working copy" })
    and if agreement is some(agreed) {
      row[2] == agreed.answer.outcome.words(outline)
        and row[3] == agreed.answer.note
        and row[4] == agreed.author
        and row[5] == agreed.engineer
    }
}
