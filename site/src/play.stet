// The game that's being played, and what the player has marked at the fair.
import format { Flat }
import json { Json }
import storage
import ./rules/fairs { Fair, Pick }
import ./rules/game { Game, Move, PuzzleNumber }
import ./rules/genes { Gene, Sex }
import ./rules/levels { Level }

// This one starts gently, and has a hidden debt at its second fair.
const first_puzzle = 161

// With this many to draw from, no two games in one browser will get the same.
const game_ids = 1_000_000_000_000

// Each litter that's started gets an id, which tells it from an earlier try at the same one. The
// first puzzle has none, and nor has a game that an earlier version saved.
data Save is Json { game: Flat<Game>, id: Int? = none }

// The whole game is saved, and not just its number and moves, so that a later version of the page
// that deals differently can't change what the player has seen.
live saved = storage.slot("game", Save { game: Flat(Game(:meadow, first_puzzle)) }, on.outside_change: drop_old_marks())

pub live current = @saved.value.game.value
pub live is_save_unreadable = @saved.is_unreadable

pub var doe: Size? = none
pub var buck: Size? = none

// The names of the animals that the player has crossed out. These are only the player's own notes.
pub var crossed_out = Set<Text>()

// The fair at which those choices and crosses were made.
var marked_fair: Fair? = none

pub live pick: Pick? = if @doe is some(doe) and @buck is some(buck) {
  Pick { doe, buck }
} else {
  none
}

pub live is_refused = @pick is some(pick) and @current.visit().refused.has(pick)

pub fn chosen(sex: Sex) -> Size? {
  if sex == :doe { @doe } else { @buck }
}

// Choosing an animal again lets it go.
pub fn choose(sex: Sex, place: Size) {
  @marked_fair = @current.visit().fair
  choice: Size? = if chosen(sex) == place { none } else { place }
  if sex == :doe { @doe = choice } else { @buck = choice }
  @crossed_out.swap_remove(@current.visit().fair.pen(sex)[place].name)
}

pub fn toggle_cross(sex: Sex, place: Size) {
  @marked_fair = @current.visit().fair
  name = copy @current.visit().fair.pen(sex)[place].name
  if @crossed_out.swap_remove(name) { return }
  if chosen(sex) == place { choose(sex, place) }
  @crossed_out.add(name)
}

pub fn propose() {
  pair = @pick else return
  make(:propose(pair))
  if @current.stage == :tending {
    clear_marks()
    Window.focus("stage")
  }
}

pub fn tend(gene: Gene) { make(:tend(gene)) }

pub fn tuck_in() {
  make(:tuck_in)
  Window.focus("stage")
}

// Every move comes through here, as the claims in app.stet insist.
fn make(move: Move) {
  seen = copy @current
  @saved.change(save => {
    claim Game.make.calls.size == 1 and Game.new never called
    claim before Game.make(_, made, shown) { made == move and shown == seen }

    save.game.value.make(move, seen)
  })
}

// Like a move, this only catches up a tab that has missed a save. Then it returns false.
pub fn start(level: Level, number: PuzzleNumber) -> Bool {
  (seen, id) = (copy @current, Random.below(game_ids))
  is_started = @saved.change(save => {
    if save.game.value != seen { return false }
    save = Save { game: Flat(Game(level, number)), id }
    true
  })

  if is_started { clear_marks() }
  is_started
}

// Marks last for as long as their fair is open, whatever another tab does there.
fn drop_old_marks() {
  if @current.stage != :choosing or @marked_fair != @current.visit().fair { clear_marks() }
}

fn clear_marks() { (@doe, @buck, @crossed_out) = (none, none, Set()) }
