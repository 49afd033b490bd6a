// Makes the founders and the litters. Every kit is conceived by a couple in a real pedigree.
import random { Rng }
import ./album { Generation, Parents, Pedigree, explains }
import ./cards { Card }
import ./genes { Couple, Gene, PerGene, Sex, per_gene }
import ./levels { Level }
import ./names { Names }
import ./solver

const first_litter_size = 4
const littermates_of_an_heir = 2

// The most appealing of this many litters is the one that the player meets.
const tries = 10

pub data Birth { pedigree: Pedigree, litter: List<Card> }

// An album in which only the founders have been seen.
pub fn blank_album(level: Level, founder_names: Names, edit rng: Rng) -> List<Generation> {
  claim result.size == level.visits + 1
  claim every at, generation in result {
    generation.litter.is_empty() and (generation.parents is none) == (at < level.visits)
  }

  claim every at in 1..result.size { result[at].line != result[at - 1].line }
  claim every generation in result { generation.is_dealt_for(level) }
  claim result[level.visits].parents is some(met)
    and met.mother.hides_nothing()
    and met.father.hides_nothing()

  founders = Parents {
    mother: founder(:doe, level, founder_names, edit rng),
    father: founder(:buck, level, founder_names, edit rng),
  }

  // The line changes sides at each generation.
  first_side = rng.below(2)
  List.filled_by(level.visits + 1, at => Generation {
    parents: if at == level.visits { founders } else { none },
    litter: [],
    line: if at % 2 == first_side { :doe } else { :buck },
  })
}

// Founders are often pure, so that there are things they can't hand down.
fn founder(sex: Sex, level: Level, names: Names, edit rng: Rng) -> Card {
  claim result.is_dealt_for(level) and result.hides_nothing()

  genome = per_gene(gene => {
    is_pure = rng.chance(0.5)
    pairs = gene.pairs(sex)
      .filter(pair => not is_pure or pair.weaker() == pair.stronger() or pair.has(:y))
    pairs[rng.below(pairs.size)]
  })

  Card.of(names.adult(sex, 0), sex, genome, level, papers: Gene.all)
}

// Breeds a pedigree that explains the album, and a litter for its couple in generation `at`.
pub fn give_birth(
  album: [Generation],
  at: Size,
  level: Level,
  names: Names,
  edit rng: Rng,
) -> Birth {
  proved require at < album.size
  claim explains(result.pedigree, album) and result.is_natural(at)
  claim every kit in result.litter { kit.is_dealt_for(level) }

  var best = any_birth(album, at, level, names, edit rng)
  var tried = 1
  while tried < tries or (at == 0 and not has_opening_traits(best.litter)) {
    other = any_birth(album, at, level, names, edit rng)
    if other.appeal(at, album[at].line) > best.appeal(at, album[at].line) { best = other }
    tried += 1
  }

  best
}

// Whether the pedigree's couple in generation `at` could have every kit.
pub spec fn Birth.is_natural(self, at: Int) -> Bool {
  not @litter.is_empty() and every gene: Gene {
    0 <= at < @pedigree.at(gene).size
      and every kit in @litter { kit.could_be_born_to(gene, @pedigree.at(gene)[at]) }
  }
}

fn any_birth(album: [Generation], at: Size, level: Level, names: Names, edit rng: Rng) -> Birth {
  proved require at < album.size
  claim explains(result.pedigree, album) and result.is_natural(at)
  claim every kit in result.litter { kit.is_dealt_for(level) }

  pedigree = solver.breed(album, edit rng) else panic("nothing explains the album")
  couples = per_gene(gene => pedigree.at(gene)[at])
  var litter = List<Card>()
  for place in 0..if at == 0 { first_litter_size } else { littermates_of_an_heir } {
    sex: Sex = if rng.chance(0.5) { :doe } else { :buck }
    litter.push(kit(couples, names.kit(sex, place), sex, level, edit rng))
  }

  Birth { pedigree, litter }
}

fn kit(couples: PerGene<Couple>, name: Str, sex: Sex, level: Level, edit rng: Rng) -> Card {
  proved require every gene: Gene {
    couples.at(gene).mother.suits(gene, :doe) and couples.at(gene).father.suits(gene, :buck)
  }

  claim every gene: Gene { result.could_be_born_to(gene, couples.at(gene)) }
  claim result.is_dealt_for(level)

  genome = per_gene(gene => couples.at(gene).conceive(gene, sex, edit rng))
  Card.of(name, sex, genome, level, papers: [])
}

// The first litter always has a spotted kit, a horned one and a curly one.
fn has_opening_traits(litter: [Card]) -> Bool {
  litter.any(kit => kit.clues.spots == :shows(:spotted))
    and litter.any(kit => kit.clues.horns == :shows(:horned))
    and litter.any(kit => kit.clues.fleece == :both(:curly, :curly))
}

// Kits that differ are nicer to look at and leave more debts, and a trait that skips the heir makes
// a better puzzle of the next visit.
fn Birth.appeal(self, at: Size, line: Sex) -> Int {
  looks = Gene.all.sum(gene => Set.of(@litter.map(kit => kit.clues.at(gene))).size)
  skips = Gene.all.count(gene => {
    heir = @pedigree.at(gene)[at].parent(line)
    heir.weaker() != heir.stronger()
      and @litter.any(kit => kit.clues.at(gene) == :shows(heir.weaker()))
  })

  unlike_kits = Set.of(@litter.map(kit => kit.clues)).size
  looks + unlike_kits + 2 * skips + (if at == 0 and has_opening_traits(@litter) { 100 } else { 0 })
}
