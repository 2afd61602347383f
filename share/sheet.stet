// All that a sequence's screens are drawn from.
import ./design { Details, Outline, Term }
import ./outcomes { Answer, Outcome, Place, mentions }

pub data Agreed { place: Place, answer: Answer }

// `awaits_me` says that the person who is looking may decide on it, and nobody has objected.
pub data Proposed {
  place: Place,
  outcome: Outcome,
  is_objected: Bool,
  is_mine: Bool,
  awaits_me: Bool,
}

pub data Sheet {
  id: Text,
  details: Details,
  outline: Outline,
  agreed: List<Agreed>,
  proposed: List<Proposed>,
}

// How much would go with a state or an event, if it were removed.
pub data Usage { term: Term, agreements: Int, proposals: Int }

pub fn Sheet.usage(self, term: Term) -> Usage {
  Usage {
    term,
    agreements: @agreed.count(it => mentions(it.place, it.answer.outcome, term.id)),
    proposals: @proposed.count(it => mentions(it.place, it.outcome, term.id)),
  }
}
