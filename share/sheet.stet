// All that a sequence's screens are drawn from.
import ./design { Details, Outline, Term }
import ./outcomes { Outcome, Place, mentions }

pub data Proposed { place: Place, outcome: Outcome }

pub data Sheet { id: Text, details: Details, outline: Outline, proposed: List<Proposed> }

// How much would go with a state or an event, if it were removed.
pub data Usage { term: Term, proposals: Int }

pub fn Sheet.usage(self, term: Term) -> Usage {
  Usage { term, proposals: @proposed.count(it => mentions(it.place, it.outcome, term.id)) }
}
