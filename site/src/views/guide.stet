// The field guide, which explains the game and each gene.
import widgets/dialog { Dialog }
import ../rules/cards { Card }
import ../rules/genes { Allele, Gene, Pair, Sex, per_gene }
import ../rules/words
import ./beads { Bead, BeadOf, PenciledBead, UnknownBead }
import ./creature { Creature }

pub view Guide(on.close) {
  <Dialog class="guide" aria-label="Field guide" on.close={on.close()}>
    <header>
      <h2>"A field guide to yesterlings"</h2>
      <button on.click={on.close()}>"Close"</button>
    </header>
    <ol>
      <li>
        <b>"Read the litter. "</b>
        "A kit has two copies of each gene, one from each parent, so every trait is a debt."
      </li>
      <li>
        <b>"Pick a pair at the fair. "</b>
        "They're accepted if genes can explain everyone you've met, and can still lead back to the founders."
      </li>
      <li>
        <b>"Tend them as they grow younger. "</b>
        "One of them was born into the family, and its hidden debts fall to the next parents."
      </li>
    </ol>
    <Key/>
    <p class="tool">
      <b>"Pencil. "</b>
      "Press a “?” or a split bead of an animal in the pens, or of a parent, to pencil in a guess or rub it out. "
      "It's only a note, and may be wrong. A chore rubs it out if it settles that bead or rules your guess out."
    </p>
    <p class="tool">
      <b>"Squares. "</b>
      "Choose a doe and a buck, and press “Squares”. Each cell takes one of her beads and one of his, and names every look that such a kit could have. "
      "Once each has just one, you get the odds. Whether the kits fit is for you to say."
    </p>
    for gene in Gene.all { <Plate gene={gene}/> }
    <p class="line">
      <b>"The line. "</b>
      "On its way down from the founders, the family line alternates between does and bucks. "
      "That matters for ears, since a father gives his copy to every daughter and to no son. "
      "The founders' grandson is their daughter's son, so he has one of her copies. "
      "Their granddaughter is their son's daughter, so she has his, which came from the founding doe. "
      "Their great-granddaughter is their daughter's son's daughter, so she has that grandson's."
    </p>
  </Dialog>
}

view Key() {
  <ul class="key">
    <li><UnknownBead/>"Still open. It can match the bead above it, or be one that it hides."</li>
    <li><span class="ring gold"><Bead allele={:plain}/></span>"Known from the animal's papers."</li>
    <li>
      <span class="ring red"><Bead allele={:horned}/></span>"A hidden debt, found by tending."
    </li>
    <li><BeadOf alleles={[:rust, :honey, :snow]}/>"Known to be one of these coats."</li>
    <li><PenciledBead allele={:honey}/>"Penciled in, as your own guess."</li>
  </ul>
}

view Plate(gene: Gene) {
  <section aria-label={gene.label}>
    <div>
      <h3>{gene.label}</h3>
      <p>{lesson(gene)}</p>
    </div>
    for at, pair in examples(gene) key at {
      card = specimen(gene, pair)
      <figure>
        <Creature card={card} age={:grown}/>
        <figcaption>
          <Bead allele={pair.from_mother}/>
          <Bead allele={pair.from_father}/>
          <span>{words.look(card.clues.at(gene)) else ""}</span>
        </figcaption>
      </figure>
    }
  </section>
}

table lesson(gene: Gene) -> Str {
  :spots  => "Spotted hides plain, so two plain parents never have a spotted kit."
  :horns  => "Hornless hides horned. Horns take a copy from both parents, and can skip generations."
  :fleece => "Nothing hides here. One curly copy and one straight make a wave."
  :coat   => "Each coat hides the paler ones, but there's only room to hide one. On the Moor and the Mountain."
  :ears   => "Perky hides lop. A buck has one copy, from his mother, and gives it to all his daughters. On the Mountain."
}

fn examples(gene: Gene) -> List<Pair> {
  pairs: List<(Allele, Allele)> = match gene {
    :spots => [(:spotted, :spotted), (:spotted, :plain), (:plain, :plain)]
    :horns => [(:hornless, :hornless), (:hornless, :horned), (:horned, :horned)]
    :fleece => [(:curly, :curly), (:curly, :straight), (:straight, :straight)]
    :coat => [(:ink, :rust), (:rust, :honey), (:honey, :snow), (:snow, :snow)]
    :ears => [(:perky, :lop), (:lop, :lop), (:perky, :y), (:lop, :y)]
  }

  pairs.map(((from_mother, from_father)) => Pair { from_mother, from_father })
}

// An animal that shows just this gene.
fn specimen(gene: Gene, pair: Pair) -> Card {
  sex: Sex = if pair.has(:y) { :buck } else { :doe }
  clues = per_gene(each_gene => if each_gene == gene {
    cards.Clue.of(gene, pair, true)
  } else {
    cards.Clue.unseen
  })

  Card { name: gene.label, sex, clues }
}
