// Keeps the player's crosses and pencil marks. They're saved apart from the game, which is out of
// this file's reach, so that no note can put another tab behind, and damaged ones can't spoil a
// save.
import storage
import ./rules/crosses { Crosses }
import ./rules/genes { Allele, Gene }
import ./rules/ids { FairId, GameId }
import ./rules/marks { Marks, Phase }

live saved_crosses = storage.slot("crosses", Crosses(), shows_notice: false)
live saved_marks = storage.slot("marks", Marks(), shows_notice: false)

pub live crosses = @saved_crosses.value
pub live marks = @saved_marks.value

pub fn set_cross(fair: FairId, name: Text, is_crossed: Bool) {
  @saved_crosses.change(all => {
    if is_crossed { all.add(fair, name) } else { all.remove(fair, name) }
  })
}

pub fn clear_crosses() { @saved_crosses.set(Crosses()) }

pub fn set_mark(phase: Phase, name: Text, gene: Gene, allele: Allele?) {
  @saved_marks.change(all => all.set(phase, name, gene, allele))
}

pub fn carry_marks_past_first_move(game: GameId) {
  @saved_marks.change(all => all.carry_past_first_move(game))
}

pub fn clear_marks() { @saved_marks.set(Marks()) }

pub fn read_again() {
  @saved_crosses.read_again()
  @saved_marks.read_again()
}
