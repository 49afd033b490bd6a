// Works out which genes can explain an album. It climbs from the youngest generation to the
// founders, keeping the couples that could have had everyone below them.
import random { Rng }
import ./album { Generation, Pedigree, explains, explains_youngest }
import ./genes { Couple, Gene, Pair, PerGene, Sex, per_gene }
import ./lists { combine, pick }

part proofs/solver

// Whether a couple in generation `at` could be the ancestors of everyone below it.
pub spec fn can_stand(couple: Couple, album: [Generation], gene: Gene, at: Int) -> Bool {
  decreases max(at, 0)

  0 <= at < album.size
    and album[at].fits(gene, couple)
    and (at == 0 or any below: Couple {
      can_stand(below, album, gene, at - 1) and couple.can_have(below.parent(album[at - 1].line))
    })
}

// Whether a couple in generation `at` is part of some explanation of one gene in the whole album.
pub spec fn is_possible(couple: Couple, album: [Generation], gene: Gene, at: Int) -> Bool {
  0 <= at < album.size and any strand: List<Couple> {
    strand.size == album.size and explains_youngest(strand, album, gene) and strand[at] == couple
  }
}

// Whether there's any explanation of one gene in the whole album.
pub spec fn can_explain(album: [Generation], gene: Gene) -> Bool {
  any strand: List<Couple> {
    strand.size == album.size and explains_youngest(strand, album, gene)
  }
}

// Every couple that could stand in generation `at`, judging by it and its descendants.
pub fn couples(album: [Generation], gene: Gene, at: Size) -> List<Couple> {
  require at < album.size
  claim every couple: Couple { result.has(couple) == can_stand(couple, album, gene, at) }

  fitting = fitting_couples(album[at], gene)
  if at == 0 { return fitting }

  line = album[at - 1].line
  younger = couples(album, gene, at - 1)
  heirs = pairs_of(line, younger)

  // All that a generation needs to know of those below it is which pairs its heir could have.
  prove every couple in fitting {
    heirs.any(heir => couple.can_have(heir)) == can_stand(couple, album, gene, at)
  }

  fitting.filter(couple => heirs.any(heir => couple.can_have(heir)))
}

// Every couple that could stand in generation `at`, judging by their ancestors too. This comes back
// down from the founders, keeping the couples whose heir could have been born to those above.
pub fn possible_couples(album: [Generation], gene: Gene, at: Size) -> List<Couple> {
  require at < album.size
  claim every couple: Couple { result.has(couple) == is_possible(couple, album, gene, at) }

  standing = couples(album, gene, at)
  prove every couple: Couple {
    is_possible(couple, album, gene, at)
      == (standing.has(couple) and has_ancestors(couple, album, gene, at))
  } by {
    possible_means_linked(couple, album, gene, at)
  }

  if at == album.size - 1 { return standing }

  line = album[at].line
  older = possible_couples(album, gene, at + 1)
  heirs = pairs_of(line, standing).filter(heir => older.any(above => above.can_have(heir)))
  prove every couple in standing {
    heirs.has(couple.parent(line)) == has_ancestors(couple, album, gene, at)
  }

  standing.filter(couple => heirs.has(couple.parent(line)))
}

// The pairs that the parent of this sex has in these couples, without repeats.
pub fn pairs_of(sex: Sex, among: [Couple]) -> List<Pair> {
  claim every couple in among { result.has(couple.parent(sex)) }
  claim every pair in result {
    any couple in among { couple.parent(sex) == pair }
  }

  var pairs = List<Pair>()
  for couple in among {
    if not pairs.has(couple.parent(sex)) { pairs.push(couple.parent(sex)) }
  }

  pairs
}

fn fitting_couples(generation: Generation, gene: Gene) -> List<Couple> {
  claim every couple: Couple { result.has(couple) == generation.fits(gene, couple) }

  mothers = gene.pairs(:doe).filter(pair => generation.allows(gene, :doe, pair))
  fathers = gene.pairs(:buck).filter(pair => generation.allows(gene, :buck, pair))
  all = combine(mothers, fathers, (mother, father) => Couple { mother, father })
  prove every couple: Couple {
    if generation.fits(gene, couple) { all.has(couple) }
  }

  all.filter(couple => generation.fits(gene, couple))
}

// Breeds a pedigree forward from the founders, at random among those that explain the album.
pub fn breed(album: [Generation], edit rng: Rng) -> Pedigree? {
  require not album.is_empty()
  claim if result is some(pedigree) { explains(pedigree, album) }

  // It only gives up if no pedigree at all would do.
  claim if result is none {
    every pedigree: Pedigree { not explains(pedigree, album) }
  }

  top = album.size - 1
  founders = per_gene(gene => couples(album, gene, top))
  if Gene.all.first_where(gene => founders.at(gene).is_empty()) is some(gene) {
    prove every pedigree: Pedigree { not explains(pedigree, album) } by {
      if explains(pedigree, album) { none_is_missed(pedigree.at(gene), album, gene, top) }
    }

    return none
  }

  per_gene(gene => descend(pick(founders.at(gene), edit rng), album, gene, top, edit rng))
}

// Breeds one gene down from `couple`, who stand in generation `at`.
fn descend(
  couple: Couple,
  album: [Generation],
  gene: Gene,
  at: Size,
  edit rng: Rng,
) -> List<Couple> {
  proved require can_stand(couple, album, gene, at)
  claim result.size == at + 1 and result[at] == couple
  claim explains_youngest(result, album, gene)

  if at == 0 { return [couple] }

  line = album[at - 1].line
  children = couples(album, gene, at - 1).filter(below => couple.can_have(below.parent(line)))
  descend(pick(children, edit rng), album, gene, at - 1, edit rng) + [couple]
}

// The climb never throws away a couple that's part of a real explanation.
pub proof fn none_is_missed(strand: [Couple], album: [Generation], gene: Gene, at: Int) {
  require explains_youngest(strand, album, gene) and 0 <= at < strand.size
  claim can_stand(strand[at], album, gene, at)

  if at > 0 { none_is_missed(strand, album, gene, at - 1) }
}
