// Keeps the player's crosses. They're saved apart from the game, which is out of this file's reach,
// so that no cross can put another tab behind, and damaged ones can't spoil a save.
import storage
import ./play
import ./rules/crosses { Crosses, FairId }

live saved = storage.slot(
  "crosses",
  Crosses(),
  shows_notice: false,
  on.outside_change: play.drop_old_choices(),
)

pub live crosses = @saved.value

pub fn set_cross(fair: FairId, name: Text, is_crossed: Bool) {
  @saved.change(all => if is_crossed { all.add(fair, name) } else { all.remove(fair, name) })
}

pub fn clear() { @saved.set(Crosses()) }

pub fn read_again() { @saved.read_again() }
