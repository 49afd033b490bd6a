import random
import ./words

test "the first litter is spotted, horned and curly" (level: Level, number: u16) {
  var rng = random.new(number)
  album = blank_album(level, Names(level, number, level.visits), edit rng)
  litter = give_birth(album, 0, level, Names(level, number, 0), edit rng).litter
  looks = litter.flat_map(kit => Gene.all.filter_map(gene => words.look(kit.clues.at(gene))))
  expect looks.has("spotted") and looks.has("horned") and looks.has("curly")
  expect looks.size == 4 * level.gene_count
}

test "the founders' genes are all on their papers" (level: Level, number: u16) {
  var rng = random.new(number)
  founders = blank_album(level, Names(level, number, level.visits), edit rng)[level.visits].parents
    else panic("no founders")
  for gene in level.genes() {
    expect founders.mother.clues.at(gene) is :both(_, _)
    expect founders.father.clues.at(gene) is :both(_, _)
  }
}
