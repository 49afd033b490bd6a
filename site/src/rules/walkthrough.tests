// Plays games in tests.
import ./album { with_parents }
import ./fairs { Pick }
import ./game { Game }
import ./genes { Gene }
import ./objections { Objection, objections }

pub fn all_picks(game: Game) -> List<Pick> {
  places = List.filled_by(game.level.pen_size, place => place)
  places.flat_map(doe => places.map(buck => Pick { doe, buck }))
}

pub fn objections_to(game: Game, pick: Pick) -> List<Objection> {
  parents = game.visit().fair.parents(pick) else panic("a pen is short")
  objections(with_parents(game.album, game.at(), parents), game.at(), game.level.genes())
}

pub fn right_picks(game: Game) -> List<Pick> {
  all_picks(game).filter(pick => objections_to(game, pick).is_empty())
}

// Takes the last right pair and the first chores, and goes on to the next fair.
pub fn play_visit(edit game: Game) {
  game.propose(right_picks(game).last() else panic("the fair has no answer"))
  for gene in Gene.all { game.tend(gene) }
  game.tuck_in()
}
