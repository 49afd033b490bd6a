// The saved game, and the moves that change it.
import format { Flat }
import json { Json }
import storage
import ./notes
import ./rules/fairs { Pick }
import ./rules/game { Game, Move, PuzzleNumber }
import ./rules/genes { Gene }
import ./rules/ids { FairId, GameId }
import ./rules/levels { Level }
import ./rules/marks { Phase }

// This one starts gently, and has a hidden debt at its second fair.
const first_puzzle = 161

// With this many to draw from, no two games in one browser will get the same.
const game_ids = 1_000_000_000_000

// `id` is the one in the game's GameId.
data Save is Json { game: Flat<Game>, id: Int? = none }

// The whole game is saved, and not just its number and moves, so that a later version of the page
// that deals differently can't change what the player has seen. A tab that missed a save may have
// missed some notes too.
live saved = storage.slot(
  "game",
  Save { game: Flat(Game(:meadow, first_puzzle)) },
  on.outside_change: notes.read_again(),
)

pub live current = @saved.value.game.value
pub live is_save_unreadable = @saved.is_unreadable

live game_id = GameId { id: @saved.value.id, level: @current.level, number: @current.number }

// Crosses belong to the open fair, and marks to the game's phase.
pub live open_fair: FairId? = if @current.stage == :choosing {
  @game_id.fair(@current.at())
} else {
  none
}

pub live phase = Phase { game: Flat(@game_id), is_played: @current.has_been_played() }

// Catches up with a save that this tab has missed, as one that was frozen does.
pub fn read_again() { @saved.read_again() }

pub fn propose(pair: Pick) {
  make(:propose(pair))

  // A closed fair's crosses would otherwise come back if the first puzzle stood in for a lost save.
  if @current.stage == :tending { notes.clear_crosses() }
}

pub fn tend(gene: Gene) { make(:tend(gene)) }

pub fn tuck_in() { make(:tuck_in) }

// Every move comes through here, as the claims in app.stet insist.
fn make(move: Move) {
  seen = copy @current
  is_first = @saved.change(save => {
    claim Game.make.calls.size == 1 and Game.new never called
    claim before Game.make(_, made, shown) { made == move and shown == seen }

    was_played = save.game.value.has_been_played()
    save.game.value.make(move, seen)
    not was_played and save.game.value.has_been_played()
  })

  // If this save is ever lost, the first puzzle starts afresh. Marks that count as made in a played
  // game won't show there, so those from before this move have to count that way too.
  if is_first { notes.carry_marks_past_first_move(@game_id) }
}

// Replaces the game that the player has `seen`, and erases its notes. If another tab has changed
// that game, this only catches up, as a move would, and returns false.
pub fn start(level: Level, number: PuzzleNumber, seen: Game) -> Bool {
  id = Random.below(game_ids)
  is_started = @saved.change(save => {
    if save.game.value != seen { return false }
    save = Save { game: Flat(Game(level, number)), id }
    true
  })

  if is_started {
    notes.clear_crosses()
    notes.clear_marks()
  }

  is_started
}
