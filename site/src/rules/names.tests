import json
import ./game { Game, PuzzleNumber }
import ./genes { Sex }
import ./levels { Level }
import ./walkthrough { everyone, play_visit, right_picks }

test "no two animals share a name" {
  level = each(Level.all)
  var game = Game(level, each(1, 2, 99_999))
  for _ in 0..level.visits { play_visit(edit game) }
  cards = everyone(game)
  expect Set.of(cards.map(card => card.name)).size == cards.size
}

// The game as a version that named its animals in some other order would have saved it.
fn named_otherwise(game: Game, seed: Int) -> Game {
  (ours, theirs) = (Names(game.level, game.number, 0), Names(:meadow, seed, 0))
  var text = json.encode(game).replace(`"name":"`, `"name":"was `)
  for sex in Sex.all {
    for place in 0..ours.does.size {
      text = text.replace("\"was {ours.kit(sex, place)}\"", "\"{theirs.kit(sex, place)}\"")
    }
  }

  json.decode<Game>(text)
}

test "however a saved game was named, nobody who arrives later takes a name from it" (
  level: Level,
  number: PuzzleNumber,
  seed: PuzzleNumber,
  saved_at: u8,
) {
  set_time_limit(2m)
  var game = Game(level, number)
  for _ in 0..Int(saved_at) % level.visits { play_visit(edit game) }
  game = named_otherwise(game, seed)
  seen = everyone(game)
  while game.stage != :finished { play_visit(edit game) }
  cards = everyone(game)
  expect Set.of(cards.map(card => card.name)).size == cards.size
  expect seen.all(card => cards.has(card))
}

// The names of the does, or of the bucks, who are in a pair that would be accepted.
fn right_names(game: Game, sex: Sex) -> List<Text> {
  right_picks(game).map(pick => {
    game.visit().fair.pen(sex)[if sex == :doe { pick.doe } else { pick.buck }].name
  })
}

test "Holly and Bram, who are right in Meadow 161, aren't right again further up" {
  pairs = Level.all.map(level => Sex.all.flat_map(sex => right_names(Game(level, 161), sex)))
  expect pairs[0] == ["Holly", "Bram"] and pairs[1] != pairs[0] and pairs[2] != pairs[0]
}

// One pen of a fair, with the names of the animals that are right in it.
data Pen { names: List<Text>, right: List<Text> }

// The pens of a game's first `fairs` fairs, in the order that they're met.
fn pens(take game: Game, fairs: Size) -> List<Pen> {
  var met = List<Pen>()
  for at in 0..fairs {
    if at > 0 { play_visit(edit game) }
    for sex in Sex.all {
      names = game.visit().fair.pen(sex).map(card => card.name)
      expect names == names.sorted()
      met.push(Pen { names, right: right_names(game, sex) })
    }
  }

  met
}

// Looks for the right names of one level in the same pens of another, in litters 1 to `litters`.
fn expect_no_giveaways(litters: Size, fairs: fn(Level) -> Size) {
  dealt = Level.all.map(level => {
    List.filled_by(litters, before => pens(Game(level, before + 1), fairs(level)))
  })

  for (known, other) in [(0, 1), (0, 2), (1, 2)] {
    var standing = 0, right_again = 0
    for pen in 0..dealt[known][0].size {
      var same = 0
      for litter in 0..litters {
        (tips, there) = (dealt[known][litter][pen].right, dealt[other][litter][pen])
        if tips.any(name => there.right.has(name)) { same += 1 }
        if there.names.has(tips[0]) { standing += 1 }
        if there.right.has(tips[0]) { right_again += 1 }
      }

      // Chance gives about one litter in 40.
      expect same < litters / 20
    }

    // A tip that's never right would tell as much as one that always is. Chance is one in four.
    expect standing * 15 < right_again * 100 < standing * 35
  }
}

test "at first fairs, the names that are right at one level tell nothing about another" {
  set_time_limit(10m)
  expect_no_giveaways(3000, _ => 1)
}

test "later fairs are no more alike than first ones" {
  set_time_limit(5m)
  expect_no_giveaways(500, level => level.visits)
}
