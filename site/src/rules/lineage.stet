// The finished family, with everyone's real genes, and the way that each trait came down.
import random
import ./album { Generation, Parents, Pedigree, explains, explains_youngest }
import ./cards { Card }
import ./genes { Allele, Couple, Gene, Pair, PerGene, Sex, per_gene }
import ./lists { pick }
import ./names { Names }

// An animal's genes never go against its card.
pub type Life { pub readonly card: Card, pub readonly genome: PerGene<Pair> }
  claim every gene in Gene.all { @card.allows(gene, @genome.at(gene)) }

// A couple and their litter, without the heir, who is on the next younger page as a parent.
pub type Household {
  pub readonly mother: Life,
  pub readonly father: Life,
  pub readonly litter: List<Life>,
}
  claim every kit in @litter {
    every gene in Gene.all {
      Couple { mother: @mother.genome.at(gene), father: @father.genome.at(gene) }.can_have(
        kit.genome.at(gene)
      )
    }
  }

// One copy of a gene, and who carried it, from the kit's parent up to the first who had it.
pub data Trail { allele: Allele, carriers: List<Card>, is_from_founder: Bool }

pub fn Household.parent(self, sex: Sex) -> read Life {
  if sex == :doe { @mother } else { @father }
}

pub fn Household.of(album: [Generation], pedigree: Pedigree, at: Size, number: Int) -> Household {
  require at < album.size and explains(pedigree, album)

  // The parents have the pedigree's own genes, so the heir's come from the household above.
  claim every gene: Gene {
    Couple { mother: result.mother.genome.at(gene), father: result.father.genome.at(gene) }
      == pedigree.at(gene)[at]
  }

  claim album[at].parents == Parents { mother: result.mother.card, father: result.father.card }
  claim result.litter.map(kit => kit.card) == album[at].litter

  parents = album[at].parents else panic("the album isn't finished")
  couples = per_gene(gene => pedigree.at(gene)[at])
  litter = album[at].litter

  // A kit's seed comes from the name that its place has on the Meadow, whatever it's called here.
  // Any other seed would change the genes in albums that people have saved or shared.
  seeds = Names(:meadow, number, at)
  Household {
    mother: Life { card: parents.mother, genome: per_gene(gene => couples.at(gene).mother) },
    father: Life { card: parents.father, genome: per_gene(gene => couples.at(gene).father) },
    litter: List.filled_by(litter.size, place => {
      born_to(couples, litter[place], seeds.kit(litter[place].sex, place))
    }),
  }
}

// With the same seed, a kit has the same genes whenever it's asked about.
fn born_to(couples: PerGene<Couple>, kit: Card, seed: Str) -> Life {
  proved require every gene: Gene { kit.could_be_born_to(gene, couples.at(gene)) }
  claim result.card == kit
  claim every gene: Gene { couples.at(gene).can_have(result.genome.at(gene)) }

  var rng = random.new(seed.bytes.sum(byte => Int(byte)))
  Life { card: kit, genome: per_gene(gene => inherit(couples.at(gene), kit, gene, edit rng)) }
}

fn inherit(couple: Couple, kit: Card, gene: Gene, edit rng: random.Rng) -> Pair {
  proved require kit.could_be_born_to(gene, couple)
  claim couple.can_have(result) and kit.allows(gene, result)

  pick(couple.square().filter(pair => kit.allows(gene, pair)), edit rng)
}

// Follows each copy that shows in a kit of the first litter back to the ancestor who paid for it.
pub fn trails(album: [Generation], pedigree: Pedigree, kit: Life, gene: Gene) -> List<Trail> {
  pair = kit.genome.at(gene)
  Sex.all.filter_map(side => {
    allele = pair.copy_from(side)
    if allele != pair.stronger() and not gene.blends() { return none }

    sides = sides_carrying(pedigree.at(gene), album, gene, allele, side)
    carriers = List.filled_by(sides.size, at => {
      parents = album[at].parents else panic("the album isn't finished")
      copy parents.of(sides[at])
    })

    Trail { allele, carriers, is_from_founder: sides.size == album.size }
  })
}

// Which parent handed this allele down in each generation, starting with `first` in the youngest.
fn sides_carrying(
  strand: [Couple],
  album: [Generation],
  gene: Gene,
  allele: Allele,
  first: Sex,
) -> List<Sex> {
  require strand.size == album.size and explains_youngest(strand, album, gene)
  require not strand.is_empty() and strand[0].parent(first).has(allele)
  claim every at, side in result { strand[at].parent(side).has(allele) }

  // The debt is only settled by a founder, or by a mate from outside the family.
  claim result.size == album.size or result[result.size - 1] != album[result.size - 1].line

  var sides: List<Sex> = [first]
  while sides.size < album.size and sides[sides.size - 1] == album[sides.size - 1].line {
    heir = strand[sides.size - 1].parent(sides[sides.size - 1])
    sides.push(if heir.from_mother == allele { :doe } else { :buck })
  }

  sides
}
