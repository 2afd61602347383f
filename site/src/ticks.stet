// Which lines of a column's list are ticked. Once the list is open, a colleague's work can clear a
// tick, but only the person makes one.
import calls { Seen }
import json { Json }
import ../../share/outcomes { Place }
import ../../share/versions { Version }
import ../../src/columns { ColumnLine }
import ./reading { Reading, Start }

// A ticked line, as it was last shown.
data Tick { version: Version, newest: Int, is_held: Bool }

Tick is Json

fn Tick.new(line: ColumnLine) -> Tick {
  claim result.newest == line.newest

  Tick { version: line.proposal.version, newest: line.newest, is_held: line.proposal.is_held }
}

// `ticked` is by place, so a cell can't have two.
pub type Ticks { pub readonly reading: Reading, ticked: Map<Place, Tick> }

pub Ticks is Json

pub fn Ticks.new(lines: [ColumnLine]) -> Ticks {
  // No press undoes a colleague's choice unless the person ticks that line.
  claim every line: ColumnLine {
    if result.has(line) {
      any it in lines {
        it.proposal.version == line.proposal.version and not it.is_passed_over
      }
    }
  }

  Ticks {
    reading: Reading(lines.map(it => it.proposal)),
    ticked: by_place(lines.filter(starts_ticked)),
  }
}

// A line that's held is left for the person to tick, since agreeing would end their objection.
fn starts_ticked(line: ColumnLine) -> Bool {
  line.proposal.refusal is none
    and line.rivals == 0
    and not line.proposal.is_held
    and not line.is_passed_over
}

pub fn Ticks.empty(start: Start) -> Ticks { Ticks { reading: Reading.empty(start), ticked: Map() } }

pub fn Ticks.may_tick(self, line: ColumnLine) -> Bool {
  line.proposal.refusal is none and @reading.seen(line.proposal.version) is not none
}

pub fn Ticks.has(self, line: ColumnLine) -> Bool {
  // A tick is only ever for the version that was read and ticked, and never for a rival.
  claim if result {
    version = line.proposal.version
    @reading.seen(version) is not none and @ticked.get(version.place)?.version == version
  }

  // Nor does it outlast anything newer in its cell.
  claim if result {
    @ticked.get(line.proposal.version.place) is some(it) and line.newest <= it.newest
  }

  earlier = @ticked.get(line.proposal.version.place) else return false
  @may_tick(line)
    and earlier.version == line.proposal.version
    and earlier.newest >= line.newest
    and (earlier.is_held or not line.proposal.is_held)
}

pub fn Ticks.set(edit self, line: ColumnLine, is_ticked: Bool) {
  place = line.proposal.version.place
  if is_ticked { @ticked[place] = Tick(line) } else { _ = @ticked.swap_remove(place) }
}

pub fn Ticks.read_again(edit self, version: Version) { @reading.read_again(version) }

// Otherwise a tick that a colleague's change had cleared would come back if that were undone.
pub fn Ticks.follow(edit self, lines: [ColumnLine]) {
  claim every line: ColumnLine {
    if @has(line) {
      (old @ticked).get(line.proposal.version.place)?.version == line.proposal.version
    }
  }

  // A tick never comes to allow a newer rival than it did.
  claim every place, tick in @ticked {
    (old @ticked).get(place) is some(earlier) and tick.newest <= earlier.newest
  }

  @ticked = by_place(@among(lines))
}

pub fn Ticks.among(self, lines: [ColumnLine]) -> List<ColumnLine> { lines.filter(it => @has(it)) }

// Returns what to send with a press.
pub fn Ticks.seen(self, lines: [ColumnLine]) -> Seen<List<Version>> {
  claim every version in result.value { @reading.seen(version) is not none }
  claim every version: Version {
    result.value.has(version)
      == any line in lines { line.proposal.version == version and @has(line) }
  }

  // allow(unchecked-edit): each of these is the version that was read.
  Seen.of(@among(lines).map(it => it.proposal.version))
}

fn by_place(lines: [ColumnLine]) -> Map<Place, Tick> {
  Map.of(lines, it => (it.proposal.version.place, Tick(it)))
}
