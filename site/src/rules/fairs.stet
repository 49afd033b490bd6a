// Stocks the traveling fair with the pedigree's own couple, and with decoys that nearly fit.
import random { Rng }
import ./album { Generation, Parents, Pedigree }
import ./cards { Card }
import ./debts
import ./genes { Gene, Pair, PerGene, Sex, per_gene }
import ./levels { Level }
import ./names { Names }
import ./objections { Objection, objections }

// Each decoy is the most tempting of this many animals.
const tries = 12

pub data Fair { does: List<Card>, bucks: List<Card> }

// A doe and a buck, by their places in the pens.
pub data Pick { doe: Size, buck: Size }

// What a fair is stocked for.
pub data Order { album: List<Generation>, at: Size, pedigree: Pedigree, level: Level, names: Names }

pub fn Fair.pen(self, sex: Sex) -> [Card] {
  if sex == :doe { @does } else { @bucks }
}

pub fn Fair.parents(self, pick: Pick) -> Parents? {
  // The claims on a proposal rest on this, so any pair in the pens has to be one that it can name.
  claim (result is not none) == (pick.doe < @does.size and pick.buck < @bucks.size)
  claim if result is some(pair) {
    pair.mother == @does[pick.doe] and pair.father == @bucks[pick.buck]
  }

  Parents { mother: try @does.get(pick.doe), father: try @bucks.get(pick.buck) }
}

// Whether both pens have an animal who could be the pedigree's own parent in generation `at`.
pub fn Fair.has_answer(self, pedigree: Pedigree, at: Int) -> Bool {
  @does.any(card => could_be(card, pedigree, at, :doe))
    and @bucks.any(card => could_be(card, pedigree, at, :buck))
}

// Whether this pair could be the pedigree's own parents in generation `at`.
pub fn Fair.is_answer(self, pick: Pick, pedigree: Pedigree, at: Int) -> Bool {
  @parents(pick) is some(parents)
    and could_be(parents.mother, pedigree, at, :doe)
    and could_be(parents.father, pedigree, at, :buck)
}

pub fn Fair.is_dealt_for(self, level: Level) -> Bool {
  @does.all(card => card.sex == :doe and card.is_dealt_for(level))
    and @bucks.all(card => card.sex == :buck and card.is_dealt_for(level))
}

pub fn could_be(card: Card, pedigree: Pedigree, at: Int, sex: Sex) -> Bool {
  Gene.all.all(gene => {
    pedigree.at(gene).get(at) is some(couple) and card.allows(gene, couple.parent(sex))
  })
}

pub fn stock(order: Order, edit rng: Rng) -> Fair {
  proved require order.at < order.album.size and album.explains(order.pedigree, order.album)
  claim result.has_answer(order.pedigree, order.at) and result.is_dealt_for(order.level)

  doe = for_sale(true_genome(order, :doe), :doe, 0, order, edit rng)
  buck = for_sale(true_genome(order, :buck), :buck, 0, order, edit rng)
  prove could_be(doe, order.pedigree, order.at, :doe)
    and could_be(buck, order.pedigree, order.at, :buck)

  var fair = Fair { does: [doe], bucks: [buck] }
  for _ in 1..order.level.pen_size {
    invariant fair.has_answer(order.pedigree, order.at) and fair.is_dealt_for(order.level)

    fair.does.push(decoy(:doe, fair, order, edit rng))
    fair.bucks.push(decoy(:buck, fair, order, edit rng))
  }

  // The names were dealt at random, so this order gives nothing away.
  Fair {
    does: fair.does.sorted_by(card => card.name),
    bucks: fair.bucks.sorted_by(card => card.name),
  }
}

fn true_genome(order: Order, sex: Sex) -> PerGene<Pair> {
  per_gene(gene => order.pedigree.at(gene)[order.at].parent(sex))
}

// Everyone at the fair has papers for one gene, if there's one that their look leaves open.
fn for_sale(genome: PerGene<Pair>, sex: Sex, place: Size, order: Order, edit rng: Rng) -> Card {
  proved require every gene: Gene { genome.at(gene).suits(gene, sex) }
  claim result.sex == sex and result.is_dealt_for(order.level)
  claim every gene: Gene { result.clues.at(gene).allows(genome.at(gene)) }

  name = order.names.adult(sex, place)
  bare = Card.of(name, sex, genome, order.level, papers: [])
  open = order.level.genes().filter(gene => debts.Copies.on(bare, gene).is_open())
  Card.of(name, sex, genome, order.level, papers: rng.sample(open, 1))
}

fn decoy(sex: Sex, fair: Fair, order: Order, edit rng: Rng) -> Card {
  proved require order.at < order.album.size and album.explains(order.pedigree, order.album)
  claim result.sex == sex and result.is_dealt_for(order.level)

  place = fair.pen(sex).size
  hopefuls = List.filled_by(
    tries,
    _ => for_sale(near_genome(order, sex, edit rng), sex, place, order, edit rng),
  )
  verdicts = fair.does.flat_map(doe => verdicts_on(doe, fair, order))
  blamed = verdicts.flat_map(found => found.map(objection => objection.gene))
  hopefuls.max_by(card => temptation(card, fair, blamed, order)) else panic("there was no try")
}

// Some of the true parent's genes, and the rest at random.
fn near_genome(order: Order, sex: Sex, edit rng: Rng) -> PerGene<Pair> {
  proved require order.at < order.album.size and album.explains(order.pedigree, order.album)
  claim every gene: Gene { result.at(gene).suits(gene, sex) }

  truth = true_genome(order, sex)
  per_gene(gene => {
    pairs = gene.pairs(sex)
    if rng.chance(0.3) { truth.at(gene) } else { pairs[rng.below(pairs.size)] }
  })
}

// A good decoy has no twin in its pen, and only just fails with each partner. It's better still if
// it fails by a gene that isn't `blamed` yet, so that no one gene settles the whole fair.
fn temptation(card: Card, fair: Fair, blamed: [Gene], order: Order) -> Int {
  if fair.pen(card.sex).any(other => other.clues == card.clues) { return -100 }

  verdicts = verdicts_on(card, fair, order)
  has_new_fault = verdicts.any(found => found is [only] and not blamed.has(only.gene))
  nearness = verdicts.sum(found => match found {
    [] => -5
    [only] => if only.reason.is_subtle() { 4 } else { 2 }
    [_, _] => 1
    else => 0
  })

  nearness + (if has_new_fault { 3 } else { 0 })
}

// The objections to this animal with each partner in the other pen.
fn verdicts_on(card: Card, fair: Fair, order: Order) -> List<List<Objection>> {
  couples = match card.sex {
    :doe => fair.bucks.map(father => Parents { mother: card, father })
    :buck => fair.does.map(mother => Parents { mother, father: card })
  }

  couples.map(parents => {
    objections(album.with_parents(order.album, order.at, parents), order.at, order.level.genes())
  })
}
