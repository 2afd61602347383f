// Where each combination in the grid stands.
import ../../share/outcomes { Answer, Place, places }
import ../../share/sheet { Agreed, Proposed, Sheet }

pub table Standing | title: Str {
  agreed           | "Agreed"
  proposed         | "Proposed"
  objected         | "Objected to"
  blank            | "Blank"
}

pub data Square {
  place: Place,
  has_objection: Bool,
  agreed: Answer? = none,
  proposed: List<Proposed> = [],
}

// An agreed outcome stands while a change to it is being discussed.
pub fn Square.standing(self) -> Standing {
  claim (result is :agreed) == (@agreed is not none)

  if @agreed is not none { return :agreed }
  if @proposed.is_empty() { return :blank }
  if @proposed.all(it => it.is_objected) { :objected } else { :proposed }
}

// Every combination, in reading order.
pub fn squares_of(sheet: Sheet) -> Map<Place, Square> {
  // A square shows its own agreed answer, and is never filled in from a proposal.
  claim every place in places(sheet.outline) { result.has(place) }
  claim shows_answers(result, sheet.agreed)

  // It's marked exactly when an objection stands there, whatever is agreed or proposed.
  claim every place, square in result {
    square.has_objection == any it in sheet.objected { it.place == place }
  }

  disputed = Set.of(sheet.objected.map(it => it.place))
  var squares = Map.of(
    places(sheet.outline),
    place => (place, Square { place, has_objection: disputed.has(place) }),
  )
  for done, agreed in sheet.agreed {
    invariant shows_answers(squares, sheet.agreed[..done])

    squares[agreed.place].agreed = agreed.answer
  }

  for proposed in sheet.proposed {
    invariant shows_answers(squares, sheet.agreed)

    squares[proposed.place].proposed.push(proposed)
  }

  squares
}

spec fn shows_answers(squares: Map<Place, Square>, agreed: [Agreed]) -> Bool {
  every place, square in squares {
    square.place == place
      and if square.agreed is some(answer) {
        agreed.has(Agreed { place, answer })
      } else {
        every other in agreed { other.place != place }
      }
  }
}

pub fn cell_address(id: Str, place: Place, release: Int? = none) -> Href {
  number = release else return "/sequences/{id}/grid/{place.state}/{place.event}"
  "/sequences/{id}/release/{number}/grid/{place.state}/{place.event}"
}
