// Plays games in tests.
import ./cards { Card }
import ./fairs { Pick }
import ./game { Game, Move }
import ./genes { Gene, Sex }
import ./levels { Level }

// The level's first game in which the first fair's heir is of this sex.
pub fn first_with_line(level: Level, line: Sex) -> Game {
  var game = Game(level, 1)
  while game.album[0].line != line { game = Game(level, game.number + 1) }
  game
}

pub fn all_picks(game: Game) -> List<Pick> {
  places = List.filled_by(game.level.pen_size, place => place)
  places.flat_map(doe => places.map(buck => Pick { doe, buck }))
}

pub fn right_picks(game: Game) -> List<Pick> {
  all_picks(game).filter(pick => game.objections_to(pick).is_empty())
}

// Each animal that has been met, at a fair or in the tree, once.
pub fn everyone(game: Game) -> List<Card> {
  founders = game.album[game.level.visits].parents else panic("no founders")
  game.album.flat_map(generation => generation.litter)
    + game.visits.flat_map(visit => visit.fair.does + visit.fair.bucks)
    + [founders.mother, founders.father]
}

// How one visit is played: which right pair is taken, and which chore comes first.
pub data Choice { pair: u8, chore: u8 }

// Takes a right pair and does both chores, but doesn't tuck them in.
pub fn take_and_tend(edit game: Game, choice: Choice) {
  picks = right_picks(game)
  game.propose(picks[Int(choice.pair) % picks.size])
  for turn in 0..Gene.all.size { game.tend(Gene.all[(turn + choice.chore) % Gene.all.size]) }
}

// Takes the last right pair and the first chores, and goes on to the next fair.
pub fn play_visit(edit game: Game) {
  game.propose(right_picks(game).last() else panic("the fair has no answer"))
  for gene in Gene.all { game.tend(gene) }
  game.tuck_in()
}

// The next move of a player who proposes one wrong pair at each fair, and then a right one.
pub fn next_move(game: Game) -> Move {
  visit = game.visit()
  if game.stage == :choosing {
    right = right_picks(game)
    pick = all_picks(game).first_where(pick => right.has(pick) != visit.refused.is_empty())
      else panic("the fair lacks a right pair or a wrong one")
    return :propose(pick)
  }

  match visit.chores.size {
    0 => :tend(:horns)
    1 => :tend(:spots)
    else => :tuck_in
  }
}

// That player's game as it begins, and after each move up to the last.
pub fn moments(take game: Game) -> List<Game> {
  var all: List<Game> = [game]
  while game.stage != :finished {
    game.make(next_move(game), copy game)
    all.push(game)
  }

  all
}
