// The lemmas about the album with a pair from the fair in it.
part of game

// A card from the fair says nothing of the other genes, so the game's own pedigree explains those.
proof fn only_the_levels_genes_matter(game: Game, parents: Parents) {
  require game.visit().fair.does.has(parents.mother) and game.visit().fair.bucks.has(parents.father)

  spec proposed = with_parents(game.album, game.at(), parents)
  claim (any pedigree: Pedigree { explains(pedigree, proposed) }) == every gene: Gene {
    not game.level.uses(gene) or solver.can_explain(proposed, gene)
  }

  claim every gene: Gene {
    if game.level.uses(gene) { is_in_view(proposed, game.at(), gene) }
  }

  prove every page in 0..=game.at() {
    proposed[page].parents is some(couple)
      and couple.mother.sex == :doe
      and couple.father.sex == :buck
  } by {
    prove game.album[page].fits(:ears, game.pedigree.ears[page])
  }

  prove every gene: Gene {
    if not game.level.uses(gene) { explains_youngest(game.pedigree.at(gene), proposed, gene) }
  }

  solver.genes_are_independent(proposed)
}

proof fn the_stocked_pair_fits(
  album: [Generation],
  pedigree: Pedigree,
  at: Size,
  parents: Parents,
) {
  require at < album.size and explains(pedigree, album)
  require fairs.could_be(parents.mother, pedigree, at, :doe)
  require fairs.could_be(parents.father, pedigree, at, :buck)

  spec proposed = with_parents(album, at, parents)
  claim explains(pedigree, proposed)

  prove every gene: Gene { proposed[at].fits(gene, pedigree.at(gene)[at]) }
  prove every gene: Gene { explains_youngest(pedigree.at(gene), proposed, gene) }
}
