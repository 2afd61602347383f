// What a person has read of a cell's proposals. The panel follows other people's edits, but a
// decision is only ever about one of these versions.
import calls { Seen }
import ../../share/versions { Version }
import ../../src/cells { ShownProposal }

pub type Reading { versions: Map<Text, Version> }  // by author

// Begins with the proposals that were there when the cell was opened.
pub fn Reading.new(proposals: [ShownProposal]) -> Reading {
  claim every _, version in result.versions {
    any it in proposals { it.version == version }
  }

  Reading { versions: Map.of(proposals, it => (it.version.author_id, it.version)) }
}

// Returns none if this author's proposal has come since.
pub fn Reading.version_by(self, author_id: Str) -> Version? { @versions.get(author_id) }

pub fn Reading.read_again(edit self, version: Version) {
  // Reading one proposal again doesn't vouch for its rivals.
  claim every author_id: Text {
    @versions.get(author_id)
      == (if author_id == version.author_id {
        some(version)
      } else {
        (old @versions).get(author_id)
      })
  }

  @versions[version.author_id] = version
}

// Returns what to send with a decision, or none if the version on show isn't the one that was read.
pub fn Reading.seen(self, shown: Version) -> Seen<Version>? {
  claim (result is not none) == (@versions.get(shown.author_id) == shown)
  claim if result is some(sent) { sent.value == shown }

  // allow(unchecked-edit): no refresh changes a Reading, but only the person's own press.
  if @versions.get(shown.author_id) == shown { Seen.of(shown) } else { none }
}
