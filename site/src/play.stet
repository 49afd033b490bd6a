// The game that's being played, and what the player has chosen and noted in it.
import format { Flat }
import json { Json }
import storage
import ./notes
import ./rules/cards { Card }
import ./rules/fairs { Fair, Pick }
import ./rules/game { Game, Move, PuzzleNumber }
import ./rules/genes { Allele, Gene, Sex }
import ./rules/ids { FairId, GameId }
import ./rules/levels { Level }
import ./rules/marks { Phase }
import ./rules/pencil { Column }
import ./rules/readings { Subject }

// This one starts gently, and has a hidden debt at its second fair.
const first_puzzle = 161

// With this many to draw from, no two games in one browser will get the same.
const game_ids = 1_000_000_000_000

// Each litter that's started gets an id, which tells it from an earlier try at the same one. The
// first puzzle has none, and nor has a game that an earlier version saved.
data Save is Json { game: Flat<Game>, id: Int? = none }

// The whole game is saved, and not just its number and moves, so that a later version of the page
// that deals differently can't change what the player has seen.
live saved = storage.slot(
  "game",
  Save { game: Flat(Game(:meadow, first_puzzle)) },
  on.outside_change: catch_up(),
)

pub live current = @saved.value.game.value
pub live is_save_unreadable = @saved.is_unreadable

live game_id = GameId { id: @saved.value.id, level: @current.level, number: @current.number }

live phase = Phase { game: Flat(@game_id), is_played: @current.has_been_played() }

live open_fair: FairId? = if @current.stage == :choosing {
  @game_id.fair(@current.at())
} else {
  none
}

pub var doe: Size? = none
pub var buck: Size? = none

// The fair at which those were chosen.
var chosen_at: Fair? = none

pub live pick: Pick? = if @doe is some(doe) and @buck is some(buck) {
  Pick { doe, buck }
} else {
  none
}

pub live is_refused = @pick is some(pick) and @current.visit().refused.has(pick)

// What starting a litter would throw away, of which the player has to be warned.
pub type Loss = notes | game | album

pub live at_stake: Loss? = if @current.has_been_played() {
  if @current.stage == :finished { :album } else { :game }
} else if @current.visit().fair.does.any(has_note) or @current.visit().fair.bucks.any(has_note) {
  :notes
} else {
  none
}

// Whether an animal in the pens shows a cross or a mark.
fn has_note(card: Card) -> Bool {
  subject = Subject.of(card, @current.level)
  (@open_fair is some(fair) and notes.crosses.has(fair, card.name))
    or @current.level.genes().any(gene => column(subject, gene).mark is not none)
}

pub fn chosen(sex: Sex) -> Size? {
  if sex == :doe { @doe } else { @buck }
}

// The name of the animal that's chosen in the other pen, if this one has been refused with it.
pub fn refused_with(sex: Sex, place: Size) -> Text? {
  (other, pair) = match sex {
    :doe => (Sex.buck, Pick { doe: place, buck: try @buck })
    :buck => (Sex.doe, Pick { doe: try @doe, buck: place })
  }

  if @current.visit().refused.has(pair) { name_at(other, try chosen(other)) } else { none }
}

pub fn is_crossed_out(sex: Sex, place: Size) -> Bool {
  @open_fair is some(fair) and notes.crosses.has(fair, name_at(sex, place))
}

// Choosing an animal again lets it go.
pub fn choose(sex: Sex, place: Size) {
  fair = copy @open_fair else return
  if chosen(sex) == place { return set_chosen(sex, none) }
  notes.set_cross(fair, name_at(sex, place), false)
  @chosen_at = @current.visit().fair
  set_chosen(sex, place)
}

pub fn toggle_cross(sex: Sex, place: Size) {
  // A cross is only a note.
  claim never uses Storage.set except [notes.set_cross]
  claim never uses make
  claim never uses start

  fair = copy @open_fair else return
  (name, is_crossing) = (name_at(sex, place), not is_crossed_out(sex, place))

  // If this tab has missed a save, its fair may have closed, and the open one has its own crosses.
  @saved.read_again()
  if @open_fair != fair { return }
  notes.set_cross(fair, name, is_crossing)
  drop_old_choices()
}

pub fn column(subject: Subject, gene: Gene) -> Column {
  noted = notes.penciled.get(@phase, subject.card.name, gene)
  Column.of(@current, subject.card, subject.readings[Int(gene)], noted)
}

// Pencils a copy into a bead, or with none, rubs its mark out.
pub fn pencil_in(card: Card, gene: Gene, guess: Allele?) {
  // A mark is only a note.
  claim never uses Storage.set except [notes.set_mark]
  claim never uses make
  claim never uses start

  // If this tab has missed a save, the game may be another, or the bead may have been settled.
  shown = copy @phase
  @saved.read_again()
  if not @phase.follows(shown) { return }

  offer = pencil.offer(@current, card, gene)
  is_on_offer = if guess is some(allele) { offer.has(allele) } else { not offer.is_empty() }
  if is_on_offer { notes.set_mark(@phase, card.name, gene, guess) }
}

fn name_at(sex: Sex, place: Size) -> Text { @current.visit().fair.pen(sex)[place].name }

fn set_chosen(sex: Sex, choice: Size?) {
  if sex == :doe { @doe = choice } else { @buck = choice }
}

pub fn propose() {
  pair = @pick else return
  make(:propose(pair))
  if @current.stage == :tending {
    clear_fair()
    Window.focus("stage")
    Window.scroll_into_view("work")
  }
}

pub fn tend(gene: Gene) { make(:tend(gene)) }

pub fn tuck_in() {
  make(:tuck_in)
  Window.focus("stage")
  if @current.stage == :choosing { Window.scroll_into_view("fair") }
}

// Every move comes through here, as the claims in app.stet insist.
fn make(move: Move) {
  seen = copy @current
  is_first = @saved.change(save => {
    claim Game.make.calls.size == 1 and Game.new never called
    claim before Game.make(_, made, shown) { made == move and shown == seen }

    was_played = save.game.value.has_been_played()
    save.game.value.make(move, seen)
    not was_played and save.game.value.has_been_played()
  })

  if is_first { notes.carry_marks_past_first_move(@game_id) }
}

// Like a move, this only catches up a tab that has missed a save. It does the same if the tab has
// missed a note, and so gave no warning. Then it returns false.
pub fn start(level: Level, number: PuzzleNumber) -> Bool {
  (seen, warned_of, id) = (copy @current, copy @at_stake, Random.below(game_ids))
  @saved.read_again()
  notes.read_again()
  if @at_stake is not none and @at_stake != warned_of { return false }

  is_started = @saved.change(save => {
    if save.game.value != seen { return false }
    save = Save { game: Flat(Game(level, number)), id }
    true
  })

  if is_started {
    clear_fair()
    notes.rub_out_all()
  }

  is_started
}

fn catch_up() {
  notes.read_again()
  drop_old_choices()
}

// Whatever another tab does, a choice lasts until its fair closes or its animal is crossed out.
pub fn drop_old_choices() {
  is_open = @current.stage == :choosing and @chosen_at == @current.visit().fair
  for sex in Sex.all {
    place = chosen(sex) else continue
    if not is_open or is_crossed_out(sex, place) { set_chosen(sex, none) }
  }
}

// A closed fair's crosses would otherwise come back if the first puzzle had to stand in for a save.
fn clear_fair() {
  (@doe, @buck) = (none, none)
  notes.clear()
}
