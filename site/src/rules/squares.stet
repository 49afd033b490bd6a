// Punnett squares. A square is made from two animals' beads alone, so it can give nothing away.
import ./cards { Clue }
import ./debts { Copies }
import ./genes { Allele, Couple, Gene, Pair, Sex }

// How one gene can make a kit look, in the field guide's order, and what its card would then say.
pub table Look | clue: Clue {
  spotted      | :shows(:spotted)
  plain        | :shows(:plain)
  hornless     | :shows(:hornless)
  horned       | :shows(:horned)
  curly        | :both(:curly, :curly)
  wavy         | :both(:curly, :straight)
  straight     | :both(:straight, :straight)
  ink          | :shows(:ink)
  rust         | :shows(:rust)
  honey        | :shows(:honey)
  snow         | :shows(:snow)
  perky        | :shows(:perky)
  lop          | :shows(:lop)
}

// Which of an animal's two beads: the one that shows, or the one below it.
pub type Side = showing | second

// The kits who get this bead from the doe, and that one from the buck. Only ears tell their sex.
pub data Cell { hers: Side, his: Side, looks: List<Look>, sex: Sex? }

pub data Odds { quarters: Size, look: Look, sex: Sex? }

// The copies that this bead could be.
fn Side.of(self, beads: Copies) -> List<Allele> {
  if self == :showing { [beads.stronger] } else { beads.weaker }
}

pub spec fn could_be(beads: Copies, side: Side, allele: Allele) -> Bool {
  (side == :showing and allele == beads.stronger) or (side == :second and beads.weaker.has(allele))
}

pub fn cell(doe: Copies, buck: Copies, hers: Side, his: Side) -> Cell {
  claim result.hers == hers and result.his == his
  claim every look: Look {
    result.looks.has(look) == any kit: Pair {
      could_be(doe, hers, kit.from_mother)
        and could_be(buck, his, kit.from_father)
        and look.clue.allows(kit)
    }
  }

  claim every later in 0..result.looks.size {
    every earlier in 0..later { Int(result.looks[earlier]) < Int(result.looks[later]) }
  }

  looks = Look.all.filter(look => {
    hers.of(doe).any(from_mother => {
      his.of(buck).any(from_father => look.clue.allows(Pair { from_mother, from_father }))
    })
  })

  // A buck's second ear bead is his Y.
  sex: Sex = if his == :showing { :doe } else { :buck }
  Cell { hers, his, looks, sex: if buck.stronger.gene == :ears { sex } else { none } }
}

// The four cells, row by row. The doe's beads run down the side.
pub fn square(doe: Copies, buck: Copies) -> List<Cell> {
  [
    cell(doe, buck, :showing, :showing),
    cell(doe, buck, :showing, :second),
    cell(doe, buck, :second, :showing),
    cell(doe, buck, :second, :second),
  ]
}

// How many cells have each look, with daughters first. There are no odds while a cell is in doubt.
pub fn odds(cells: [Cell]) -> List<Odds> {
  spec is_settled = every one in cells { one.looks.size == 1 }
  claim if not is_settled { result.is_empty() }
  claim every share in result {
    share.quarters > 0
      and share.quarters == cells.count(one => one.looks == [share.look] and one.sex == share.sex)
  }

  claim if is_settled {
    every one in cells {
      any share in result { one.looks == [share.look] and one.sex == share.sex }
    }
  }

  if cells.any(one => one.looks.size != 1) { return [] }

  shares = odds_for(cells, none) + odds_for(cells, :doe) + odds_for(cells, :buck)
  prove every one in cells { one.looks == [one.looks[0]] }
  shares
}

fn odds_for(cells: [Cell], sex: Sex?) -> List<Odds> {
  claim every share in result {
    share.sex == sex
      and share.quarters > 0
      and share.quarters == cells.count(one => one.looks == [share.look] and one.sex == share.sex)
  }

  claim every one in cells {
    every look: Look {
      if one.looks == [look] and one.sex == sex { result.any(share => share.look == look) }
    }
  }

  Look.all
    .map(look => Odds {
      quarters: cells.count(one => one.looks == [look] and one.sex == sex),
      look,
      sex,
    })
    .filter(share => share.quarters > 0)
}

// Whatever genes the pair really have under those beads, every kit of theirs is in the square, with
// the look that its card would show, and for ears its sex.
pub proof fn no_kit_is_missed(
  doe: Copies,
  buck: Copies,
  gene: Gene,
  couple: Couple,
  kit: Pair,
  sex: Sex,
) {
  require couple.mother.suits(gene, :doe) and couple.father.suits(gene, :buck)
  require doe.allows(couple.mother) and buck.allows(couple.father)
  require couple.can_have(kit) and kit.suits(gene, sex)

  claim any one in square(doe, buck) {
    one.sex == (if gene == :ears { some(sex) } else { none })
      and any look in one.looks { look.clue == Clue.of(gene, kit, false) }
  }

  prove any look: Look { look.clue == Clue.of(gene, kit, false) }
}
