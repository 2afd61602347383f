import json { Json }
import ./outcomes { Meaning, Outcome, Place }

// A proposal as an engineer opened it, with everything else that their decision rests on: what its
// states and its event were called, and the revision of the agreed outcome that it would replace.
pub data Version { place: Place, author_id: Text, revision: Int, meaning: Meaning?, replaces: Int? }

pub Version is Json

// Says how this differs from the version that was opened.
pub fn Version.change_since(self, opened: Version) -> Str {
  if opened.revision != @revision { return "This proposal was edited after you opened it." }
  if opened.meaning != @meaning {
    return "Its state or event was reworded after you opened it."
  }

  "The agreed outcome changed after you opened this."
}

// An objection as it was shown to an engineer who would lift it.
pub data ObjectionVersion { place: Place, outcome: Outcome, engineer_id: Text, revision: Int }
