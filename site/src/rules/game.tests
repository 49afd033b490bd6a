import ./genes { Sex }
import ./model { some_founders_object }
import ./walkthrough { all_picks, first_with_line, play_visit, right_picks }

test "a game reaches the founders, and objects to just the pairs that it refuses" {
  for level in Level.all {
    for number in 1..=15 {
      var game = Game(level, number)
      for _ in 0..level.visits {
        for pick in all_picks(game) {
          var trial = copy game
          expect trial.propose(pick) == game.objections_to(pick).is_empty()
        }

        play_visit(edit game)
      }

      expect game.stage == :finished
    }
  }
}

test "a wrong pair counts once, however often it's proposed" {
  var game = Game(:meadow, 1)
  wrong =
    all_picks(game).first_where(pick => not right_picks(game).has(pick)) else panic("all right")
  for _ in 0..2 { expect not game.propose(wrong) }
  expect not game.propose(Pick { doe: 3, buck: 0 })
  expect game.visit().refused == [wrong]
}

test "moves out of turn do nothing" {
  var game = Game(:moor, 1)
  game.tend(:spots)
  game.tuck_in()
  expect game == Game(:moor, 1)

  right = right_picks(game)[0]
  expect game.propose(right) and not game.propose(right)
  for gene in [Gene.fleece, :ears, :coat, :coat] { game.tend(gene) }
  game.tuck_in()
  expect game.stage == :tending and game.visit().chores == [:coat]
  for gene in [Gene.spots, :horns] { game.tend(gene) }
  expect game.visit().chores == [:coat, :spots]
  expect game.revealed() is none
}

test "refusals and chores don't change which animals come next" {
  var careful = Game(:moor, 7), hasty = Game(:moor, 7)
  for pick in all_picks(hasty) {
    if not right_picks(careful).has(pick) { hasty.propose(pick) }
  }

  play_visit(edit careful)
  play_visit(edit hasty)
  expect careful.album == hasty.album and careful.visit() == hasty.visit()
}

test "the founders count as near just when the model has some who could rule out an heir" {
  set_time_limit(2m)
  level = each(Level.all)
  var game = first_with_line(level, each(Sex.all))
  for _ in 0..level.visits {
    descent = model.descent_in(game.album, game.at())
    expect game.can_founders_object()
      == level.genes().any(gene => some_founders_object(descent, gene))
    play_visit(edit game)
  }
}
