// Starting another litter, and what that would throw away, of which the player has to be warned.
import ./choosing
import ./crossing
import ./notes
import ./penciling
import ./play
import ./rules/cards { Card }
import ./rules/game { PuzzleNumber }
import ./rules/levels { Level }
import ./rules/readings { Subject }

pub type Loss = notes | game | album

pub live at_stake: Loss? = if play.current.has_been_played() {
  if play.current.stage == :finished { :album } else { :game }
} else if has_notes(play.current.visit().fair.does) or has_notes(play.current.visit().fair.bucks) {
  :notes
} else {
  none
}

// Whether an animal in this pen shows a cross or a mark.
fn has_notes(pen: [Card]) -> Bool {
  level = play.current.level
  pen.any(card => {
    subject = Subject.of(card, level)
    crossing.is_crossed_out(card.name)
      or level.genes().any(gene => penciling.column(subject, gene).mark is not none)
  })
}

// Like a move, this only catches up a tab that has missed a save. It does the same if the tab has
// missed a note, and so gave no warning. Then it returns false.
pub fn new_litter(level: Level, number: PuzzleNumber) -> Bool {
  (seen, warned_of) = (copy play.current, copy @at_stake)
  play.read_again()
  notes.read_again()
  if @at_stake is not none and @at_stake != warned_of { return false }

  is_started = play.start(level, number, seen)
  if is_started { choosing.let_both_go() }
  is_started
}
