import ./game { Game }
import ./genes { Sex }
import ./levels { Level }
import ./walkthrough { right_picks }

// The names of the does, or of the bucks, who are in a pair that would be accepted.
fn right_names(game: Game, sex: Sex) -> List<Text> {
  right_picks(game).map(pick => {
    game.visit().fair.pen(sex)[if sex == :doe { pick.doe } else { pick.buck }].name
  })
}

test "Holly and Bram, who are right in Meadow 161, aren't right again further up" {
  pairs = Level.all.map(level => Sex.all.flat_map(sex => right_names(Game(level, 161), sex)))
  expect pairs[0] == ["Holly", "Bram"] and pairs[1] != pairs[0] and pairs[2] != pairs[0]
}
