// The lemma that ties a pair's objections, which go gene by gene, to whole pedigrees.
part of game

// A card from the fair says nothing of the other genes, so the game's own pedigree explains those.
proof fn only_the_levels_genes_matter(game: Game, parents: Parents) {
  require game.visit().fair.does.has(parents.mother) and game.visit().fair.bucks.has(parents.father)

  spec proposed = with_parents(game.album, game.at(), parents)
  claim (any pedigree: Pedigree { explains(pedigree, proposed) }) == every gene: Gene {
    not game.level.uses(gene) or solver.can_explain(proposed, gene)
  }

  claim every gene: Gene {
    if game.level.uses(gene) { is_in_view(proposed, game.at(), gene) }
  }

  prove every page in 0..=game.at() {
    proposed[page].parents is some(couple)
      and couple.mother.sex == :doe
      and couple.father.sex == :buck
  } by {
    prove game.album[page].fits(:ears, game.pedigree.ears[page])
  }

  prove every gene: Gene {
    if not game.level.uses(gene) { explains_youngest(game.pedigree.at(gene), proposed, gene) }
  }

  solver.genes_are_independent(proposed)
}
