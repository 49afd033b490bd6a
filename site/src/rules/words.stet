// Puts genes, debts and objections into sentences.
import ./album { Descent, descent_of }
import ./cards { Clue }
import ./debts { Copies, Debt }
import ./game { Game }
import ./genes { Allele, Gene, Sex }
import ./objections { Kit, Objection }
import ./squares { Look, Odds }

// Joins words as in "ink, rust or honey".
pub fn listed(words: [Text], joiner: Str) -> Text {
  last = words.last() else return ""
  if words.size == 1 { last } else { "{words[..words.size - 1].join(", ")} {joiner} {last}" }
}

pub fn any_of(alleles: [Allele]) -> Text { listed(alleles.map(allele => "{allele.name}"), "or") }

pub fn parent(sex: Sex) -> Str {
  if sex == :doe { "mother" } else { "father" }
}

fn their(sex: Sex) -> Str {
  if sex == :doe { "her" } else { "his" }
}

// How one gene makes an animal look, or none if the puzzle doesn't use it.
pub fn look(clue: Clue) -> Text? {
  match clue {
    :unseen => none
    :both(:curly, :straight) => "wavy"
    :shows(allele) | :both(allele, _) => {
      if allele.gene == :ears { "{allele.name}-eared" } else { "{allele.name}" }
    }
  }
}

// Says in words what a gene's two beads show.
pub fn copies(known: Copies) -> Text {
  first = known.stronger.name
  if known.is_open() { return "{first}, and may hide {any_of(known.weaker[1..])}" }
  if known.weaker == [known.stronger] { return "pure {first}" }
  if known.weaker == [:y] { return "{first}, his only copy" }
  if known.stronger.gene.blends() { return "wavy, from curly and straight" }
  "{first}, hiding {any_of(known.weaker)}"
}

pub fn debt(owed: Debt) -> Text {
  match owed {
    :from_both(allele) => "{allele.name} from both"
    :from_either(allele) => "{allele.name} from either"
    :from_mother(allele) => "{allele.name} from the mother"
    :one_from_each(allele, others) => "{allele.name} from one, {any_of(others)} from the other"
  }
}

pub fn objection(found: Objection) -> Text {
  gene = found.gene
  match found.reason {
    :cannot_give(kit, giver, needs, gives) => {
      "{about(kit, gene)}, so {their(kit.card.sex)} {parent(giver.sex)} has to pass on {any_of(needs)}. "
        + "{giver.name} can only give {any_of(gives)}."
    }
    :neither_has(kit, needs) => {
      "{about(kit, gene)}, so one parent has to pass on {any_of(needs)}. Neither of these two can."
    }
    :too_varied(kits) => {
      told = kits.map(kit => about(kit, gene))
      limit = if kits.size == 2 {
        "either kit, but not both"
      } else {
        "each kit, but not all of them"
      }

      "{told[..told.size - 1].join(", ")}, and {told[told.size - 1]}. This pair could have {limit}. "
        + "Each parent has only two copies to share out."
    }
    :founders(heir, needs, descent) => {
      "{heir.name} would be the founders' {descendant(descent, gene == :ears)}, "
        + "and would have to be {needed(needs)}. The founders can't hand that down."
    }
  }
}

fn about(kit: Kit, gene: Gene) -> Text {
  clue = kit.card.clues.at(gene)
  shown = look(clue) else panic("an unused gene can't be at fault")
  if clue is :both(_, _) and not gene.blends() {
    return "{kit.card.name} is {copies(Copies.on(kit.card, gene))}"
  }

  if kit.hides.is_empty() { return "{kit.card.name} is {shown}" }
  "{kit.card.name} is {shown} but owes {their(kit.card.sex)} descendants a hidden {any_of(kit.hides)}"
}

fn needed(needs: Copies) -> Text {
  if needs.is_open() or needs.weaker == [:y] { "{needs.stronger.name}" } else { copies(needs) }
}

// What the parents of generation `at` are to the first litter.
pub fn generation(at: Int, founders_at: Int) -> Text {
  if at == founders_at { return "The founders" }
  if at == 0 { "The parents" } else { "The {"great-".repeat(at - 1)}grandparents" }
}

// What this visit's heir has to be to the founders.
pub fn heir_rule(game: Game) -> Text {
  descent = descent_of(game.album, game.at())
  do_ears_count = game.level.uses(:ears) and game.can_founders_object()
  "The {parent(descent[0])} has to be the founders' {descendant(descent, do_ears_count)}."
}

// Which ears can reach an heir depends on the sex of everyone in between, so where ears count, this
// spells the descent out, as in "grandson (their daughter's son)".
fn descendant(descent: Descent, do_ears_count: Bool) -> Text {
  named = kin(descent[0], descent.size)
  if not do_ears_count or descent.size == 1 { return named }
  "{named} (their {descent.reversed().map(sex => kin(sex, 1)).join("'s ")})"
}

// What an animal is to its ancestors, this many generations up.
fn kin(sex: Sex, distance: Int) -> Text {
  child = if sex == :doe { "daughter" } else { "son" }
  if distance == 1 { "{child}" } else { "{"great-".repeat(distance - 2)}grand{child}" }
}

// The kits in a cell of a square, as in "perky or lop daughter".
pub fn kits(possible: [Look], sex: Sex?) -> Text {
  named = listed(possible.map(one => "{one.name}"), "or")
  if sex is some(known) { "{named} {kin(known, 1)}" } else { named }
}

pub fn odds(shares: [Odds]) -> Text {
  shares.map(share => "{share.quarters} in 4 {kits([share.look], share.sex)}").join(", ")
}

// How a gene is inherited, in a few words.
pub table rule(gene: Gene) -> Str {
  :spots  => "Spotted hides plain"
  :horns  => "Hornless hides horned"
  :fleece => "One of each is wavy"
  :coat   => "Darker hides paler"
  :ears   => "Perky hides lop"
}

// What the player learns of an animal by tending it for one gene.
pub fn finding(name: Str, known: Copies, is_debt: Bool) -> Text {
  first = known.stronger.name
  if known.is_open() { return "{name} isn't certain to be hiding anything." }
  if not is_debt { return "{name} is {copies(known)}, as you knew." }
  if known.weaker == [known.stronger] { return "{name} has to be pure {first}." }
  "{name} looks {first}, but has to be hiding {any_of(known.weaker)}."
}

// What an animal could be hiding, when a finding leaves it open whether it is.
pub fn if_hiding(sex: Sex, known: Copies) -> Text? {
  if not known.is_open() { return none }
  "If {if sex == :doe { "she" } else { "he" }} is, it's {any_of(known.weaker[1..])}."
}
