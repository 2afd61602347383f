// Where each combination in the grid stands.
import ../../share/outcomes { Answer, Place, places }
import ../../share/sheet { Proposed, Sheet }

pub table Standing | title: Str {
  agreed           | "Agreed"
  proposed         | "Proposed"
  objected         | "Objected to"
  blank            | "Blank"
}

pub data Square { place: Place, agreed: Answer? = none, proposed: List<Proposed> = [] }

// An agreed outcome stands while a change to it is being discussed.
pub fn Square.standing(self) -> Standing {
  if @agreed is not none { return :agreed }
  if @proposed.is_empty() { return :blank }
  if @proposed.all(it => it.is_objected) { :objected } else { :proposed }
}

// Every combination, in reading order.
pub fn squares_of(sheet: Sheet) -> Map<Place, Square> {
  var squares = Map.of(places(sheet.outline), place => (place, Square { place }))
  for agreed in sheet.agreed { squares[agreed.place].agreed = agreed.answer }
  for proposed in sheet.proposed { squares[proposed.place].proposed.push(proposed) }
  squares
}

pub fn cell_address(id: Str, place: Place) -> Href {
  "/sequences/{id}/grid/{place.state}/{place.event}"
}
