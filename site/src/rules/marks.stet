// The copies that the player has penciled in. Like crosses, these are only the player's own notes.
import format { Flat }
import json { Json }
import ./genes { Allele, Gene }
import ./ids { GameId }

// A game, before or after its first move. Marks need to know which, because the first puzzle starts
// afresh if its save is lost, and then has the same GameId as the game that it stands in for. A
// mark from after the first move never shows before it, so the lost game's marks stay hidden.
pub data Phase { game: Flat<GameId>, is_played: Bool }

// Whether this is the same game as `earlier`, then or since.
pub fn Phase.follows(self, earlier: Phase) -> Bool {
  self == earlier or self == Phase { ..earlier, is_played: true }
}

data Mark { name: Text, gene: Gene, allele: Allele }

// Only the latest game's marks are kept.
pub type Marks { made_in: Phase? = none, marks: List<Mark> = [] }

pub Marks is Json { made_in as "game" }

pub fn Marks.new() -> Marks {
  claim every phase: Phase, name: Text, gene: Gene { result.get(phase, name, gene) is none }

  Marks {}
}

pub fn Marks.get(self, phase: Phase, name: Str, gene: Gene) -> Allele? {
  if not phase.follows(try @made_in) { return none }
  @marks.first_where(mark => mark.name == name and mark.gene == gene)?.allele
}

// Pencils a copy into one bead, or with none, rubs it out.
pub fn Marks.set(edit self, phase: Phase, name: Str, gene: Gene, allele: Allele?) {
  claim every other: Text, of: Gene {
    @get(phase, other, of)
      == (if other == name and of == gene { allele } else { (old self).get(phase, other, of) })
  }

  // A mark shows only in the game where it was made.
  claim every elsewhere: Phase, other: Text, of: Gene {
    elsewhere.follows(phase) or @get(elsewhere, other, of) is none
  }

  if @made_in is not some(earlier) or not phase.follows(earlier) { @marks = [] }
  @made_in = phase
  @marks.retain(mark => mark.name != name or mark.gene != gene)
  if allele is some(guess) { @marks.push(Mark { name, gene, allele: guess }) }
}

// A game's first move calls for this. The marks from before it now count as made after it, so they
// too will stay hidden if the save is lost. Any that a lost game has left are dropped, or they
// would show again now that this one has been played.
pub fn Marks.carry_past_first_move(edit self, game: GameId) {
  claim every phase: Phase, name: Text, gene: Gene {
    @get(phase, name, gene)
      == (if phase == Phase { game: Flat(game), is_played: true } {
        (old self).get(Phase { game: Flat(game), is_played: false }, name, gene)
      } else {
        none
      })
  }

  unplayed = Phase { game: Flat(game), is_played: false }
  if @made_in != unplayed { @marks = [] }
  @made_in = Phase { ..unplayed, is_played: true }
}
