// The captions of the finished album.
import ./cards { Card }
import ./game { Game }
import ./genes { Allele, Gene, Sex }
import ./lineage { Household, Life, Trail }
import ./words { listed }

// One page: a couple and all of their kits. The heir, if there is one, is the first kit.
pub data Chapter { mother: Life, father: Life, kits: List<Life>, caption: Text, aside: Text? }

// A trait of the first litter, and where it came from.
pub data Paid { key look: Text, beads: List<Allele>, carriers: List<Text>, sentences: List<Text> }

pub fn chapter(game: Game, at: Size) -> Chapter? {
  claim (result is none) == (game.stage != :finished)

  // A page has the same animals and genes as the tree, with the heir before its littermates.
  claim if result is some(page) and game.household(at) is some(household) {
    page.mother == household.mother
      and page.father == household.father
      and if at == 0 {
        page.kits == household.litter
      } else {
        game.household(at - 1) is some(younger)
          and page.kits == [younger.parent(game.album[at - 1].line)] + household.litter
      }
  }

  household = try game.household(at)
  var kits = copy household.litter
  if at > 0 {
    kits.insert(0, (try game.household(at - 1)).parent(game.album[at - 1].line))
  }

  Chapter {
    mother: household.mother,
    father: household.father,
    kits,
    caption: caption(game, at, household, listed(kits.map(kit => kit.card.name), "and")),
    aside: surprise(household, kits, game.level.genes()),
  }
}

fn caption(game: Game, at: Size, household: Household, kits: Str) -> Text {
  (mother, father) = (household.mother.card.name, household.father.card.name)
  if at == game.level.visits {
    return "It begins with the founders, {mother} and {father}. They have {kits}."
  }

  (heir, mate) = if game.album[at].line == :doe { (mother, father) } else { (father, mother) }
  ending = if at == 0 { ", just as you first saw them" } else { "" }
  "{heir} grows up and meets {mate}. They have {kits}{ending}."
}

// Points out a kit with a trait that both parents had kept hidden.
fn surprise(household: Household, kits: [Life], genes: [Gene]) -> Text? {
  for gene in genes {
    for kit in kits {
      shown = kit.genome.at(gene).stronger()
      is_new = Sex.all.all(sex => household.parent(sex).genome.at(gene).stronger() != shown)
      if is_new and not gene.blends() {
        return "{kit.card.name} is {look(kit.card, gene)}, though neither parent is."
      }
    }
  }

  none
}

// Each trait that the first litter shows, traced for the first kit that has it.
pub fn debts_paid(game: Game) -> List<Paid> {
  pedigree = game.revealed() else return []
  var paid = List<Paid>()
  for gene in game.level.genes() {
    for kit in Household.of(game.album, pedigree, 0, game.number).litter {
      trait_name = look(kit.card, gene)
      if paid.any(earlier => earlier.look == trait_name) { continue }

      trails = lineage.trails(game.album, pedigree, kit, gene)
      paid.push(Paid {
        look: trait_name,
        beads: Allele.all.filter(allele => trails.any(trail => trail.allele == allele)),
        carriers: [kit.card.name] + trails.flat_map(trail => trail.carriers.map(card => card.name)),
        sentences: trails.map(trail => tell(kit.card, trail)),
      })
    }
  }

  paid
}

fn tell(kit: Card, trail: Trail) -> Text {
  chain = trail.carriers.map(card => card.name).join(", who had it from ")
  source = if trail.is_from_founder { "a founder" } else { "who brought it into the family" }
  "{kit.name} had {trail.allele.name} from {chain}, {source}."
}

fn look(card: Card, gene: Gene) -> Text {
  words.look(card.clues.at(gene)) else panic("the gene isn't in use")
}
