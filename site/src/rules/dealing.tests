// What a level and number deal. People pass numbers round, so this mustn't drift.
import codec
import json
import sha256
import ./cards { Card }
import ./game { Game }
import ./genes { Gene }
import ./levels { Level }
import ./walkthrough { right_picks }

fn nameless(card: Card) -> Text {
  clues = Gene.all.map(gene => match card.clues.at(gene) {
    :unseen => "-"
    :shows(stronger) => "{stronger.name}"
    :both(stronger, weaker) => "{stronger.name}/{weaker.name}"
  })

  "{card.sex.name} {clues.join(" ")}"
}

// Plays to the end, and picks each pair by its cards, whatever their names and stalls.
fn played(take game: Game) -> Game {
  while game.stage != :finished {
    fair = copy game.visit().fair
    pair = right_picks(game)
      .min_by(pick => nameless(fair.does[pick.doe]) + nameless(fair.bucks[pick.buck]))
    game.propose(pair else panic("the fair has no answer"))
    for gene in game.level.genes() { game.tend(gene) }
    game.tuck_in()
  }

  game
}

// Every card of a finished game, and the genes that its album reveals.
fn all_but_names(game: Game) -> Text {
  var lines = List<Text>()
  for visit in game.visits {
    lines.append((visit.fair.does + visit.fair.bucks).map(nameless).sorted())
  }

  for at in 0..=game.level.visits {
    household = game.household(at) else panic("the game isn't over")
    for life in [household.mother, household.father] + household.litter {
      lines.push(nameless(life.card))
      for gene in Gene.all {
        pair = life.genome.at(gene)
        lines.push("{pair.copy_from(:doe).name} {pair.copy_from(:buck).name}")
      }
    }
  }

  lines.join("\n")
}

fn digest(text: Str) -> Text { codec.hex(sha256.sha256(text)[..8]) }

// The digests are from 40193c0, so never work them out again with a newer version.
table first_dealt(level: Level) -> Str {
  :meadow   => "f39654057739e7ba"
  :moor     => "13c5f7e49e4b280d"
  :mountain => "3d0989ca21bfb3f1"
}

test "the same choices deal the same genes, looks and papers as they always have" {
  set_time_limit(2m)
  level = each(Level.all)
  games = List.filled_by(20, before => all_but_names(played(Game(level, before + 1))))
  expect digest(games.join("\n\n")) == first_dealt(level)
}

test "the Meadow deals the names that it always has" {
  games = List.filled_by(20, before => json.encode(played(Game(:meadow, before + 1))))
  expect digest(games.join("\n")) == "f21d4fe80116df6c"
}
