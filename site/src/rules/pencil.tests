import ./album { as_tended }
import ./game { PuzzleNumber }
import ./genes { Sex }
import ./levels { Level }
import ./model
import ./walkthrough { Choice, everyone, take_and_tend }

// The second copies that the model leaves open for an animal that can be penciled.
fn left_open(game: Game, card: Card, gene: Gene) -> List<Text> {
  if game.stage == :finished { return [] }

  var options = List<model.Beads>()
  fair = game.visit().fair
  if game.stage == :choosing and (fair.does + fair.bucks).has(card) {
    options = model.animal(card, gene).options
  }

  for at, visit in game.visits {
    parents = game.album[at].parents else continue
    if card != parents.mother and card != parents.father { continue }
    options = if visit.chores.has(gene) {
      model.possible(model.pages(as_tended(game.album, at), gene), at, card.sex)
    } else {
      model.animal(card, gene).options
    }
  }

  if options.size > 1 { options.map(beads => beads.second) } else { [] }
}

fn check_offers(game: Game) {
  for card in everyone(game) {
    for gene in game.level.genes() {
      expect offer(game, card, gene).map(allele => "{allele.name}") == left_open(game, card, gene)
    }
  }
}

test "each bead of everyone who has been met offers just what the model leaves open" (
  level: Level,
  number: PuzzleNumber,
  choices: [Choice; 4],
) {
  set_time_limit(2m)
  var game = Game(level, number)
  for choice in choices[..level.visits] {
    check_offers(game)
    take_and_tend(edit game, choice)
    check_offers(game)
    game.tuck_in()
  }

  check_offers(game)
}

test "a note shows as a mark only if its bead offers that copy" {
  game = Game(:meadow, 161)
  holly = game.visit().fair.does[2]
  columns = Subject.of(holly, :meadow).readings.map(it => Column.of(game, holly, it, :plain))
  expect columns.map(column => column.mark) == [:plain, none, none]
  expect columns[0].guessed() == Copies { stronger: :spotted, weaker: [:plain] }
}
