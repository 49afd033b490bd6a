import ./game { Game }
import ./levels { Level }
import ./readings
import ./samples { buck, doe, family }
import ./solver
import ./walkthrough { play_visit }

test "a trait is followed through the heir to a founder, and stops at a mate" {
  pages = [
    family(doe("Ada", "hornless"), buck("Bo", "horned"), [doe("Pip", "horned")]),
    family(doe("Eve", "hornless/hornless"), buck("Adam", "horned/horned"), []),
  ]
  var rng = random.new(1)
  pedigree = solver.breed(pages, edit rng) else panic("no pedigree")
  found = trails(pages, pedigree, Household.of(pages, pedigree, 0, 1).litter[0], :horns)
  expect found.map(trail => trail.carriers.map(card => card.name)) == [["Ada", "Adam"], ["Bo"]]
  expect found.map(trail => trail.is_from_founder) == [true, false]
}

test "the genes that are revealed agree with every bead that was shown on the way" {
  level = each(Level.all)
  var game = Game(level, each(1..=12))
  var shown = List<(Size, Sex, readings.Subject)>()
  for at in 0..level.visits {
    play_visit(edit game)
    if game.stage == :finished { break }
    for sex in Sex.all {
      shown.push((at, sex, readings.parent(game, at, sex) else panic("no parent")))
    }
  }

  pedigree = game.revealed() else panic("the game isn't over")
  for (at, sex, subject) in shown {
    life = Household.of(game.album, pedigree, at, game.number).parent(sex)
    for reading in subject.readings {
      pair = life.genome.at(reading.gene)
      expect reading.copies.stronger == pair.stronger() and reading.copies.weaker.has(pair.weaker())
    }
  }
}
