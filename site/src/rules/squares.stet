// Punnett squares. A square is made from two animals' beads alone, so it can give nothing away.
import ./cards { Clue }
import ./debts { Copies }
import ./genes { Allele, Pair, Sex }

// How one gene can make a kit look, in the field guide's order, and what its card would then say.
pub table Look | clue: Clue {
  spotted      | :shows(:spotted)
  plain        | :shows(:plain)
  hornless     | :shows(:hornless)
  horned       | :shows(:horned)
  curly        | :both(:curly, :curly)
  wavy         | :both(:curly, :straight)
  straight     | :both(:straight, :straight)
  ink          | :shows(:ink)
  rust         | :shows(:rust)
  honey        | :shows(:honey)
  snow         | :shows(:snow)
  perky        | :shows(:perky)
  lop          | :shows(:lop)
}

// Which of an animal's two beads: the one that shows, or the one below it.
pub type Side = showing | second

// The kits who get this bead from the doe, and that one from the buck. Only ears tell their sex.
pub data Cell { hers: Side, his: Side, looks: List<Look>, sex: Sex? }

pub data Odds { quarters: Size, look: Look, sex: Sex? }

// The copies that this bead could be.
fn Side.of(self, beads: Copies) -> List<Allele> {
  if self == :showing { [beads.stronger] } else { beads.weaker }
}

pub fn cell(doe: Copies, buck: Copies, hers: Side, his: Side) -> Cell {
  looks = Look.all.filter(look => {
    hers.of(doe).any(from_mother => {
      his.of(buck).any(from_father => look.clue.allows(Pair { from_mother, from_father }))
    })
  })

  // A buck's second ear bead is his Y.
  sex: Sex = if his == :showing { :doe } else { :buck }
  Cell { hers, his, looks, sex: if buck.stronger.gene == :ears { sex } else { none } }
}

// The four cells, row by row. The doe's beads run down the side.
pub fn square(doe: Copies, buck: Copies) -> List<Cell> {
  [
    cell(doe, buck, :showing, :showing),
    cell(doe, buck, :showing, :second),
    cell(doe, buck, :second, :showing),
    cell(doe, buck, :second, :second),
  ]
}

// How many cells have each look, with daughters first. There are no odds while a cell is in doubt.
pub fn odds(cells: [Cell]) -> List<Odds> {
  if cells.any(one => one.looks.size != 1) { return [] }

  sexes: List<Sex?> = [none, :doe, :buck]
  all = sexes.flat_map(sex => Look.all.map(look => {
    Odds { quarters: cells.count(one => one.sex == sex and one.looks == [look]), look, sex }
  }))

  all.filter(share => share.quarters > 0)
}
