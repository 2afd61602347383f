// What a person has read of a cell's proposals, or a column's. The screen follows other people's
// edits, but a decision is only ever about one of these versions.
import calls { Seen }
import json { Json }
import ../../share/outcomes { Place }
import ../../share/versions { Version }
import ../../src/cells { ShownProposal }

// A reading is `pending` until the page knows how the person came, and `forgotten` if they came
// back to one that's no longer known.
pub type Start = pending | opened | forgotten

pub Start is Json

pub type Reading {
  pub readonly start: Start,
  versions: Map<(Place, Text), Version>,  // by place and author
}

pub Reading is Json

// Begins with the proposals that were there when the cell or the list was opened.
pub fn Reading.new(proposals: [ShownProposal]) -> Reading {
  claim every _, version in result.versions {
    any it in proposals { it.version == version }
  }

  Reading { start: :opened, versions: Map.of(proposals, it => (key_of(it.version), it.version)) }
}

pub fn Reading.empty(start: Start) -> Reading {
  claim every version: Version { result.seen(version) is none }

  Reading { start, versions: Map() }
}

// Returns the version of this proposal that was read, or none if the proposal has come since.
pub fn Reading.as_read(self, shown: Version) -> Version? { @versions.get(key_of(shown)) }

pub fn Reading.read_again(edit self, version: Version) {
  // Reading one proposal again doesn't vouch for any other.
  claim every key: (Place, Text) {
    @versions.get(key)
      == (if key == (version.place, version.author_id) {
        some(version)
      } else {
        (old @versions).get(key)
      })
  }

  @versions[key_of(version)] = version
}

// Returns what to send with a decision, or none if the version on show isn't the one that was read.
pub fn Reading.seen(self, shown: Version) -> Seen<Version>? {
  claim (result is not none) == (@versions.get((shown.place, shown.author_id)) == shown)
  claim if result is some(sent) { sent.value == shown }

  // allow(unchecked-edit): no refresh changes a Reading, but only the person's own press.
  if @as_read(shown) == shown { Seen.of(shown) } else { none }
}

fn key_of(version: Version) -> (Place, Text) { (version.place, version.author_id) }
