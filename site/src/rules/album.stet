// The family album holds everything that the player has seen, with the youngest generation first
// and the founders last. This file says what it means for genes to explain it.
import ./cards { Card }
import ./genes { Allele, Couple, Gene, Pair, PerGene, Sex }
import ./levels { Level }

pub data Parents { mother: Card, father: Card }

// Two parents and their kits. The parent whose sex is `line` is the heir, who is one more kit of
// the next older generation, and the other is a mate from outside the family. Until the player gets
// here, there are no parents and the litter is empty.
pub data Generation { parents: Parents?, litter: List<Card>, line: Sex }

// The sex of an heir and of each older one, up to the founders' own child.
pub type Descent = List<Sex>

// The real genes of every couple in an album, in the same order.
pub type Pedigree = PerGene<List<Couple>>

pub fn Parents.of(self, sex: Sex) -> read Card {
  if sex == :doe { @mother } else { @father }
}

pub fn Generation.is_dealt_for(self, level: Level) -> Bool {
  @litter.all(kit => kit.is_dealt_for(level))
    and (@parents is not some(parents)
      or (parents.mother.is_dealt_for(level) and parents.father.is_dealt_for(level)))
}

// Whether this generation's parent of that sex could have this pair.
pub fn Generation.allows(self, gene: Gene, sex: Sex, pair: Pair) -> Bool {
  pair.suits(gene, sex) and (@parents is not some(parents) or parents.of(sex).allows(gene, pair))
}

// Whether a couple with these genes would look like the parents, and could have the whole litter.
pub fn Generation.fits(self, gene: Gene, couple: Couple) -> Bool {
  @allows(gene, :doe, couple.mother)
    and @allows(gene, :buck, couple.father)
    and @litter.all(kit => kit.could_be_born_to(gene, couple))
}

// Whether these couples explain one gene of the album's youngest generations, one couple for each.
pub fn explains_youngest(couples: [Couple], album: [Generation], gene: Gene) -> Bool {
  couples.size <= album.size
    and every at in 0..couples.size { album[at].fits(gene, couples[at]) }
    and every at in 1..couples.size {
      couples[at].can_have(couples[at - 1].parent(album[at - 1].line))
    }
}

// Whether this pedigree, bred forward from its founders, could have given everything in the album.
pub fn explains(pedigree: Pedigree, album: [Generation]) -> Bool {
  Gene.all.all(gene => {
    pedigree.at(gene).size == album.size and explains_youngest(pedigree.at(gene), album, gene)
  })
}

// Whether some pedigree that explains the whole album gives this parent that second copy.
pub spec fn could_have(
  album: [Generation],
  gene: Gene,
  at: Size,
  sex: Sex,
  second: Allele,
) -> Bool {
  at < album.size and any pedigree: Pedigree {
    explains(pedigree, album) and pedigree.at(gene)[at].parent(sex).weaker() == second
  }
}

// The parent in generation `at` who was born into the family, once they've been met.
pub fn heir(album: [Generation], at: Int) -> Card? {
  generation = try album.get(at)
  (try generation.parents).of(generation.line)
}

// How the heir in generation `at` descends from the founders.
pub fn descent_of(album: [Generation], at: Size) -> Descent {
  require at < album.size

  album[at..album.size - 1].map(generation => generation.line)
}

// The album as it would be with these parents in generation `at`.
pub fn with_parents(album: [Generation], at: Size, parents: Parents) -> List<Generation> {
  claim result == album.with_item_at(at, Generation { ..album[at], parents })

  var proposed: List<Generation> = copy album
  proposed[at].parents = parents
  proposed
}

// The album as it was while the parents of generation `at` were tended. Nobody older had arrived
// yet, apart from the founders.
pub fn as_tended(album: [Generation], at: Size) -> List<Generation> {
  claim result.size == album.size
  claim every pedigree: Pedigree {
    if explains(pedigree, album) { explains(pedigree, result) }
  }

  List.filled_by(album.size, page => {
    if page <= at { return album[page] }
    parents = if page == album.size - 1 { album[page].parents } else { none }
    Generation { parents, litter: [], line: album[page].line }
  })
}

// `explains` is a definition, which could be wrong. So here are two things that no heredity fan
// would forgive, stated without it. Neither is ever in an album that genes explain.
pub proof fn no_trait_comes_from_nowhere(
  pedigree: Pedigree,
  album: [Generation],
  at: Size,
  kit: Card,
) {
  require explains(pedigree, album) and at < album.size
  require album[at].litter.has(kit) or heir(album, at - 1) == kit

  claim if album[at].parents is some(parents) {
    (mother, father) = (parents.mother.clues, parents.father.clues)
    not (kit.clues.spots == :shows(:spotted)
      and mother.spots == :shows(:plain)
      and father.spots == :shows(:plain))
  }

  claim if album[at].parents is some(parents) and kit.clues.horns == :shows(:horned) {
    every sex: Sex { parents.of(sex).clues.horns != :both(:hornless, :hornless) }
  }
}
