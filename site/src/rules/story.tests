import ./levels { Level }
import ./walkthrough { play_visit }

test "a trait's story ends with a founder or a mate, and says which" {
  var endings = Set<Bool>()
  for level in Level.all {
    for number in 1..=8 {
      var game = Game(level, number)
      for _ in 0..level.visits { play_visit(edit game) }
      parents = game.album.filter_map(generation => generation.parents)
      founders = Sex.all.map(sex => "{parents[level.visits].of(sex).name}, a founder.")
      mates = List.filled_by(level.visits, at => {
        mate = if game.album[at].line == :doe { parents[at].father } else { parents[at].mother }
        "{mate.name}, who brought it into the family."
      })

      for sentence in debts_paid(game).flat_map(paid => paid.sentences) {
        is_founder = founders.any(ending => sentence.ends_with(ending))
        expect is_founder or mates.any(ending => sentence.ends_with(ending))
        endings.add(is_founder)
      }
    }
  }

  expect endings.size == 2
}
