// The copies that the player has penciled in. Like crosses, these are only the player's own notes.
import json { Json }
import ./genes { Allele, Gene }
import ./levels { Level }

// One game. The level and number tell apart those that have no id. The first puzzle has none, and
// starts afresh if its save is lost, so `is_played` tells that from the game that it stands in for.
pub data GameId { id: Int?, level: Level, number: Int, is_played: Bool }

// Whether this is the same game as `earlier`, then or since.
pub fn GameId.follows(self, earlier: GameId) -> Bool {
  self == earlier or self == GameId { ..earlier, is_played: true }
}

data Mark { name: Text, gene: Gene, allele: Allele }

// Only the latest game's marks are kept.
pub type Marks { game: GameId? = none, marks: List<Mark> = [] }

pub Marks is Json

pub fn Marks.new() -> Marks {
  claim every game: GameId, name: Text, gene: Gene { result.get(game, name, gene) is none }

  Marks {}
}

pub fn Marks.get(self, game: GameId, name: Str, gene: Gene) -> Allele? {
  if not game.follows(try @game) { return none }
  @marks.first_where(mark => mark.name == name and mark.gene == gene)?.allele
}

// Pencils a copy into one bead, or with none, rubs it out.
pub fn Marks.set(edit self, game: GameId, name: Str, gene: Gene, allele: Allele?) {
  claim every other: Text, of: Gene {
    @get(game, other, of)
      == (if other == name and of == gene { allele } else { (old self).get(game, other, of) })
  }

  // A mark shows only in the game where it was made.
  claim every elsewhere: GameId, other: Text, of: Gene {
    elsewhere.follows(game) or @get(elsewhere, other, of) is none
  }

  if @game is not some(made_in) or not game.follows(made_in) { @marks = [] }
  @game = game
  @marks.retain(mark => mark.name != name or mark.gene != gene)
  if allele is some(guess) { @marks.push(Mark { name, gene, allele: guess }) }
}

// Takes a game's marks past its first move, and drops any that a lost game has left.
pub fn Marks.begin_play(edit self, unplayed: GameId) {
  spec played = GameId { ..unplayed, is_played: true }
  claim if not unplayed.is_played {
    every game: GameId, name: Text, gene: Gene {
      @get(game, name, gene)
        == (if game == played { (old self).get(unplayed, name, gene) } else { none })
    }
  }

  if @game != unplayed { @marks = [] }
  @game = GameId { ..unplayed, is_played: true }
}
