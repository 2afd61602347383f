// All that a sequence's screens are drawn from.
import ./behavior { Behavior }
import ./design { Details, Outline, Term }
import ./findings { Findings }
import ./outcomes { Answer, Outcome, Place, mentions }
import ./snapshot { Snapshot }
import ./traces { Trace }

pub data Agreed { place: Place, answer: Answer }

// `is_objected` says that it was objected to as it now reads, and so waits for its author.
// `awaits_me` says that it waits for the person who is looking to review it.
pub data Proposed {
  place: Place,
  outcome: Outcome,
  is_objected: Bool,
  is_mine: Bool,
  awaits_me: Bool,
}

// What a standing objection is to.
pub data Objected { place: Place, outcome: Outcome }

pub data SavedWalk { key id: Text, name: Text, start: Int, events: List<Int>, ending: Int }

pub data Sheet {
  id: Text,
  details: Details,
  is_archived: Bool,
  outline: Outline,
  agreed: List<Agreed>,
  proposed: List<Proposed>,
  objected: List<Objected>,
  walks: List<SavedWalk>,
  release: Int? = none,  // none for the working copy
}

// A release's screens are drawn from a sheet too.
pub fn Sheet.of_release(id: Str, release: Int, design: Snapshot) -> Sheet {
  claim result.release == release and result.outline == design.outline
  claim every it: Agreed {
    result.agreed.has(it) == (design.agreed.get(it.place)?.answer == it.answer)
  }

  Sheet {
    id,
    details: design.details,
    is_archived: false,
    outline: design.outline,
    agreed: design.agreed.map((place, it) => Agreed { place, answer: it.answer }),
    proposed: [],
    objected: [],
    walks: [],
    release,
  }
}

pub fn Sheet.behavior(self) -> Behavior {
  // It has every agreed outcome, and nothing else. So no proposal is in it.
  claim every agreed in @agreed {
    result.outcome(agreed.place.state, agreed.place.event) is not none
  }

  claim every place: Place {
    if result.outcome(place.state, place.event) is some(outcome) {
      @agreed.any(agreed => agreed.place == place and agreed.answer.outcome == outcome)
    }
  }

  var built = Behavior {}
  for agreed in @agreed {
    built.rows.get_or_insert(agreed.place.state, Map())[agreed.place.event] = agreed.answer.outcome
  }

  built
}

pub fn Sheet.answer(self, place: Place) -> Answer? {
  claim (result is none) == every agreed in @agreed { agreed.place != place }
  claim if result is some(answer) { @agreed.has(Agreed { place, answer }) }

  @agreed.first_where(agreed => agreed.place == place)?.answer
}

pub fn Sheet.findings(self) -> Findings {
  claim result == Findings(@outline, @behavior())

  Findings(@outline, @behavior())
}

// The saved walks that no longer end where they did.
pub fn Sheet.changed_walks(self) -> List<SavedWalk> {
  claim every walk in @walks {
    result.has(walk) == (@behavior().ends_at(walk.start, walk.events) != walk.ending)
  }

  agreed = @behavior()
  @walks.filter(walk => Trace(agreed, walk.start, walk.events).ending() != walk.ending)
}

// How much would go with a state or an event, if it were removed.
pub data Usage { term: Term, agreements: Int, proposals: Int, objections: Int = 0 }

pub fn Sheet.usage(self, term: Term) -> Usage {
  claim (result.agreements > 0)
    == any it in @agreed { mentions(it.place, it.answer.outcome, term.id) }
  claim (result.objections > 0) == any it in @objected { mentions(it.place, it.outcome, term.id) }

  Usage {
    term,
    agreements: @agreed.count(it => mentions(it.place, it.answer.outcome, term.id)),
    proposals: @proposed.count(it => mentions(it.place, it.outcome, term.id)),
    objections: @objected.count(it => mentions(it.place, it.outcome, term.id)),
  }
}
