// One game, from the first litter to the founders. Only the moves here can change it.
import json { Json }
import random
import ./album { Generation, Parents, Pedigree, explains, explains_youngest, with_parents }
import ./fairs { Fair, Order, Pick }
import ./genes { Gene }
import ./levels { Level }
import ./lineage { Household }
import ./litters
import ./names { Names }
import ./objections { Objection, is_in_view, objections }
import ./solver

part proofs/game

// A pair can be looked at closely this many times before they're newborn.
pub const chores_per_visit = 2

pub const max_number = 99_999

pub type PuzzleNumber = Int where 1 <= it <= max_number, "Choose a number from 1 to 99999."
pub type Stage = choosing | tending | finished
pub type Move = propose(Pick) | tend(Gene) | tuck_in

// `chores` has the genes that the player has looked into while tending this visit's pair.
pub data Visit { fair: Fair, refused: List<Pick> = [], chores: List<Gene> = [] }

// The pedigree is one way to explain the album. It's bred afresh as the player makes choices, which
// nobody can tell, since it stays private until the game is over.
pub type Game {
  pub readonly level: Level,
  pub readonly number: PuzzleNumber,
  pub readonly album: List<Generation>,
  pub readonly visits: List<Visit>,
  pub readonly stage: Stage,
  pedigree: Pedigree,
}
  claim @album.size == @level.visits + 1 and 1 <= @visits.size <= @level.visits
  claim @stage != :finished or @visits.size == @level.visits
  // Real genes, bred forward from the founders, explain every animal that has been met.
  claim explains(@pedigree, @album)
  // The fair has a pair that could be that pedigree's next parents.
  claim @stage != :choosing
    or @visits[@visits.size - 1].fair.has_answer(@pedigree, @visits.size - 1)
  // The album is filled in from the youngest end, and has its founders from the start.
  claim every at, generation in @album {
    has_parents =
      at == @level.visits or at < @visits.size - (if @stage == :choosing { 1 } else { 0 })
    has_litter = at < @visits.size or @stage == :finished
    (generation.parents is not none) == has_parents and generation.litter.is_empty() != has_litter
  }
  // A visit has two chores at most, on different genes of its level, and none on the fleece.
  claim every visit in @visits {
    visit.chores.size <= 2
      and (visit.chores.size < 2 or visit.chores[0] != visit.chores[1])
      and every gene in visit.chores { Int(gene) < @level.gene_count and gene != :fleece }
  }
  // No chore is done before there's a pair, and both are done before the pair are tucked in.
  claim @stage != :choosing or @visits[@visits.size - 1].chores.is_empty()
  claim every at, visit in @visits {
    visit.chores.size == 2 or (at == @visits.size - 1 and @stage != :finished)
  }
  // Every card shows just the genes of this level, and is one that an animal could really have.
  claim every generation in @album { generation.is_dealt_for(@level) }
  claim every visit in @visits { visit.fair.is_dealt_for(@level) }
  // The pair that the fair was stocked with isn't listed as refused, which would bar the way on.
  claim @stage != :choosing or every pick in @visits[@visits.size - 1].refused {
    not @visits[@visits.size - 1].fair.is_answer(pick, @pedigree, @visits.size - 1)
  }
  // No move rewrites what has been seen, and nor can one that's added later.
  claim every method { remembers(self, old self) }

// A saved game is only loaded if it meets the claims above.
pub Game is Json

// Whether all that the player had seen of `earlier` is still there in `later`. Once a game is
// finished that includes its genes, so nothing in it may change.
pub spec fn remembers(later: Game, earlier: Game) -> Bool {
  later.level == earlier.level
    and later.number == earlier.number
    and later.visits.size >= earlier.visits.size
    and (earlier.stage != :finished or later == earlier)
    and every at, was in earlier.album {
      now = later.album[at]
      now.line == was.line
        and (was.parents is none or now.parents == was.parents)
        and (was.litter.is_empty() or now.litter == was.litter)
    }
    and every at, was in earlier.visits {
      now = later.visits[at]
      now.fair == was.fair
        and was.refused.is_prefix_of(now.refused)
        and was.chores.is_prefix_of(now.chores)
    }
}

// So what was seen outlasts any number of moves.
pub proof fn memory_carries_over(first: Game, second: Game, third: Game) {
  require remembers(second, first) and remembers(third, second)

  claim remembers(third, first)
}

pub fn Game.new(level: Level, number: PuzzleNumber) -> Game {
  claim result.level == level and result.number == number
  claim result.stage == :choosing and result.visits.size == 1

  // The line alternates between does and bucks, as the field guide says.
  claim every at in 1..result.album.size { result.album[at].line != result.album[at - 1].line }

  // The founders' genes are all on their papers, so breeding the pedigree afresh can't change them.
  claim result.album[level.visits].parents is some(founders)
    and founders.mother.hides_nothing()
    and founders.father.hides_nothing()

  var rng = random.stream(number, Int(level))
  var pages = litters.blank_album(level, Names(level, number, level.visits), edit rng)
  names = Names(level, number, 0)
  pedigree = add_litter(edit pages, 0, level, names, edit rng)
  fair = fairs.stock(Order { album: pages, at: 0, pedigree, level, names }, edit rng)
  Game { level, number, album: pages, visits: [Visit { fair }], stage: :choosing, pedigree }
}

// The generation whose parents are being chosen or tended.
pub fn Game.at(self) -> Size { @visits.size - 1 }

pub fn Game.visit(self) -> read Visit { @visits[@at()] }

// Whether starting over would lose a move.
pub fn Game.has_been_played(self) -> Bool {
  // No other move can come before a pair has been refused or accepted.
  claim result == any at, visit in @visits {
    not visit.refused.is_empty() or @album[at].parents is not none
  }

  @album[0].parents is not none or not @visits[0].refused.is_empty()
}

// Whether the founders are near enough to rule out an heir at this visit. They reach a generation
// further along the X chromosome, since a doe's father has only the one that his mother gave him.
pub fn Game.can_founders_object(self) -> Bool {
  reach = if @level.uses(:ears) and @album[@at()].line == :doe { 3 } else { 2 }
  @level.visits - @at() <= reach
}

// The page changes its game only through this. `seen` is the game that the player is looking at,
// which is an older one in a tab that was frozen while another saved.
pub fn Game.make(edit self, move: Move, seen: Game) {
  // A move is never made at a fair, or on a pair, that the player hasn't been shown.
  claim if old self != seen { self == old self }

  // Otherwise it's made once, with the player's own pair or gene, and no other move is.
  claim Game.propose.calls.size == (if old self == seen and move is :propose(_) { 1 } else { 0 })
  claim Game.tend.calls.size == (if old self == seen and move is :tend(_) { 1 } else { 0 })
  claim Game.tuck_in.calls.size == (if old self == seen and move == :tuck_in { 1 } else { 0 })
  claim before Game.propose(_, pick) { move == :propose(pick) }
  claim before Game.tend(_, gene) { move == :tend(gene) }

  if self != seen { return }
  match move {
    :propose(pick) => @propose(pick)
    :tend(gene) => @tend(gene)
    :tuck_in => @tuck_in()
  }
}

// Accepts a pair from the fair as the next parents, if genes can explain the album with them in it.
pub fn Game.propose(edit self, pick: Pick) -> ignorable Bool {
  spec earlier = old self
  spec offered = if earlier.stage == :choosing { earlier.visit().fair.parents(pick) } else { none }
  claim if result {
    @stage == :tending and offered is not none and @album[earlier.at()].parents == offered
  }

  claim if not result { @album == earlier.album and @stage == earlier.stage }

  // A pair from the fair is listed as refused only when it is, and an accepted one costs no ribbon.
  claim @visits.size == earlier.visits.size
  claim if result or offered is none { @visits == earlier.visits }
  claim if not result and offered is not none {
    every other: Pick {
      @visit().refused.has(other) == (other == pick or earlier.visit().refused.has(other))
    }
  }

  // A pair is never refused if any genes at all could explain it.
  claim if not result and offered is some(parents) {
    every pedigree: Pedigree {
      not explains(pedigree, with_parents(earlier.album, earlier.at(), parents))
    }
  }

  // So the page has a reason to give for each pair that's refused, and none for any other.
  claim if offered is not none and earlier.objections_to(pick) returns found {
    result == found.is_empty()
  }

  if @stage != :choosing { return false }
  at = @at()
  parents = @visits[at].fair.parents(pick) else return false
  proposed = with_parents(@album, at, parents)
  var rng = @rng()
  pedigree = solver.breed(proposed, edit rng) else {
    if not @visits[at].refused.has(pick) { @visits[at].refused.push(pick) }
    return false
  }

  (@album, @pedigree, @stage) = (proposed, pedigree, :tending)
  true
}

// Why a pair from the fair would be refused. It's empty if they'd be accepted.
pub fn Game.objections_to(self, pick: Pick) -> List<Objection> {
  claim if @visit().fair.parents(pick) is some(parents) {
    proposed = with_parents(@album, @at(), parents)
    result.is_empty() == any pedigree: Pedigree { explains(pedigree, proposed) }
  }

  // Each reason is true of the kit and the gene that it names.
  claim if @visit().fair.parents(pick) is some(parents) {
    every objection in result {
      objection.is_true_of(with_parents(@album, @at(), parents), @at())
    }
  }

  parents = @visit().fair.parents(pick) else panic("that pair isn't at the fair")
  proof only_the_levels_genes_matter(self, parents)
  proposed = with_parents(@album, @at(), parents)
  found = objections(proposed, @at(), @level.genes())
  prove every gene: Gene { @level.genes().has(gene) == @level.uses(gene) }
  prove found.is_empty() or not solver.can_explain(proposed, found[0].gene)
  found
}

pub fn Game.can_tend(self, gene: Gene) -> Bool {
  chores = @visit().chores
  @stage == :tending
    and chores.size < chores_per_visit
    and @level.uses(gene)
    and not gene.blends()
    and not chores.has(gene)
}

// Spends one of the pair's seasons on looking into a gene.
pub fn Game.tend(edit self, gene: Gene) {
  claim @album == old @album and @stage == old @stage and @visits.size == old @visits.size

  // A chore that's on offer is done, and any other changes nothing.
  spec done = old @visit().chores
  spec is_on_offer = old @stage == :tending
    and done.size < 2
    and not done.has(gene)
    and Int(gene) < old @level.gene_count
    and gene != :fleece
  claim if is_on_offer { @visit().chores == done + [gene] } else { self == old self }

  if @can_tend(gene) { @visits[@at()].chores.push(gene) }
}

// The pair become newborns, and the heir's littermates arrive. Then comes a fair, or the founders.
pub fn Game.tuck_in(edit self) {
  claim if old @stage == :tending and old @visit().chores.size >= chores_per_visit {
    @stage == :finished or (@stage == :choosing and @visits.size == old @visits.size + 1)
  } else {
    self == old self
  }

  if @stage != :tending or @visit().chores.size < chores_per_visit { return }
  at = @visits.size
  var rng = @rng()
  names = Names(@level, @number, at, taken: @names_met())
  @pedigree = add_litter(edit @album, at, @level, names, edit rng)
  if at == @level.visits {
    @stage = :finished
    return
  }

  order = Order { album: @album, at, pedigree: @pedigree, level: @level, names }
  @visits.push(Visit { fair: fairs.stock(order, edit rng) })
  @stage = :choosing
}

// The real genes, once the game is over.
pub fn Game.revealed(self) -> Pedigree? {
  claim (result is none) == (@stage != :finished)
  claim if result is some(pedigree) { explains(pedigree, @album) }

  if @stage == :finished { @pedigree } else { none }
}

pub fn Game.household(self, at: Size) -> Household? {
  claim (result is none) == (@stage != :finished)
  claim if result is some(household) and @revealed() is some(pedigree) {
    household == Household.of(@album, pedigree, at, @number)
  }

  Household.of(@album, try @revealed(), at, @number)
}

// Nobody is ever stuck: every fair has a pair that genes can explain, and `propose` accepts those.
pub proof fn every_fair_has_an_answer(game: Game) {
  require game.stage == :choosing

  spec fair = game.visit().fair
  claim any mother in fair.does {
    any father in fair.bucks {
      explains(game.pedigree, with_parents(game.album, game.at(), Parents { mother, father }))
    }
  }

  if fair.does.first_where(card => fairs.could_be(card, game.pedigree, game.at(), :doe))
        is some(mother)
      and fair.bucks.first_where(card => fairs.could_be(card, game.pedigree, game.at(), :buck))
        is some(father) {
    the_stocked_pair_fits(game.album, game.pedigree, game.at(), Parents { mother, father })
  }
}

// The same puzzle and the same choices always lead to the same animals.
fn Game.rng(self) -> random.Rng {
  random.stream(@number, Level.all.size * @visits.size + Int(@level))
}

// The name of everyone in the tree, and of everyone who has stood at a fair.
fn Game.names_met(self) -> List<Text> {
  parents = @album.filter_map(generation => generation.parents)
  cards = parents.flat_map(pair => [pair.mother, pair.father])
    + @album.flat_map(generation => generation.litter)
    + @visits.flat_map(visit => visit.fair.does + visit.fair.bucks)
  cards.map(card => card.name)
}

// Puts a litter in generation `at`, and returns the pedigree that bred it.
fn add_litter(
  edit pages: List<Generation>,
  at: Size,
  level: Level,
  names: Names,
  edit rng: random.Rng,
) -> Pedigree {
  proved require at < pages.size
  claim explains(result, pages) and not pages[at].litter.is_empty()
  claim every kit in pages[at].litter { kit.is_dealt_for(level) }
  claim pages
    == (old pages).with_item_at(at, Generation { ..(old pages)[at], litter: pages[at].litter })

  birth = litters.give_birth(pages, at, level, names, edit rng)
  pages[at].litter = birth.litter
  birth.pedigree
}
