// The lemmas that show the ledger's debts to be true.
part of readings

proof fn a_kits_debt_is_true(game: Game, pedigree: Pedigree, gene: Gene, kit: Subject) {
  require game.stage != :finished and explains(pedigree, game.album) and game.level.uses(gene)
  require litter(game, game.at()).has(kit)
  claim kit.copies(gene).debt().is_paid_by(pedigree.at(gene)[game.at()])

  couple = pedigree.at(gene)[game.at()]
  prove game.album[game.at()].litter.has(kit.card) and kit.looks_like(kit.card, game.level)
  prove kit.card.could_be_born_to(gene, couple)
  if couple.square().first_where(pair => kit.card.allows(gene, pair)) is some(pair) {
    prove kit.card.could_have(gene, pair.weaker())
    prove kit.copies(gene).stronger == pair.stronger()
      and kit.copies(gene).weaker.has(pair.weaker())
  }
}

proof fn an_heir_links_two_couples(album: [Generation], pedigree: Pedigree, gene: Gene, at: Size) {
  require explains(pedigree, album) and at + 1 < album.size

  spec pair = pedigree.at(gene)[at].parent(album[at].line)
  claim album[at].allows(gene, album[at].line, pair) and pedigree.at(gene)[at + 1].can_have(pair)
}

proof fn an_heirs_debt_is_true(game: Game, pedigree: Pedigree, gene: Gene, heir: Subject) {
  require game.stage != :finished and explains(pedigree, game.album) and game.level.uses(gene)
  require game.at() > 0 and parent(game, game.at() - 1, game.album[game.at() - 1].line) == heir
  claim heir.copies(gene).debt().is_paid_by(pedigree.at(gene)[game.at()])

  (below, line) = (game.at() - 1, game.album[game.at() - 1].line)
  pair = pedigree.at(gene)[below].parent(line)
  an_heir_links_two_couples(game.album, pedigree, gene, below)
  prove game.album[below].parents is some(parents) and heir.looks_like(parents.of(line), game.level)
  prove heir.card.allows(gene, pair)
  prove heir.card.could_have(gene, pair.weaker())
  prove could_have(as_tended(game.album, below), gene, below, line, pair.weaker())
  prove heir.copies(gene).stronger == pair.stronger()
    and heir.copies(gene).weaker.has(pair.weaker())
}
