// Which game, or which of its fairs, a note was made in. Notes are saved apart from the game, so
// they can outlive it, and have to say where they belong.
import json { Json }
import ./levels { Level }

// Each litter that's started draws an `id`, which tells it from an earlier try at the same one. The
// first puzzle has none, and nor has a game from an early version, so those go by level and number.
pub data GameId is Json { id: Int?, level: Level, number: Int }

// One fair of one game. It's a GameId and a visit, laid out as browsers have already saved them.
pub type FairId { id: Int?, level: Level, number: Int, visit: Size }

pub FairId is Json { id as "game" }

pub fn GameId.fair(self, visit: Size) -> FairId {
  FairId { id: @id, level: @level, number: @number, visit }
}
