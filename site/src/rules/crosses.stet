// The animals that the player has crossed out. These are only the player's own notes.
import json { Json }
import ./ids { FairId }

// Only the latest fair's crosses are kept.
pub type Crosses { fair: FairId? = none, names: List<Text> = [] }

pub Crosses is Json

pub fn Crosses.new() -> Crosses {
  claim every fair: FairId, name: Text { not result.has(fair, name) }

  Crosses {}
}

pub fn Crosses.has(self, fair: FairId, name: Str) -> Bool { @fair == fair and @names.has(name) }

pub fn Crosses.add(edit self, fair: FairId, name: Str) {
  claim every other: Text {
    @has(fair, other) == (other == name or (old self).has(fair, other))
  }

  // A cross shows only at the fair where it was made.
  claim every elsewhere: FairId, other: Text { elsewhere == fair or not @has(elsewhere, other) }

  if @fair != fair { (@fair, @names) = (fair, []) }
  if not @names.has(name) { @names.push(name) }
}

pub fn Crosses.remove(edit self, fair: FairId, name: Str) {
  // No other cross goes, even one on the same name at another fair.
  claim every at: FairId, other: Text {
    @has(at, other) == ((old self).has(at, other) and (at != fair or other != name))
  }

  if @fair == fair { @names.retain(other => other != name) }
}
