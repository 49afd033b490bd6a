fn pair(from_mother: Allele, from_father: Allele) -> Pair { Pair { from_mother, from_father } }

test "two carriers have one horned kit in four" {
  carrier = pair(:hornless, :horned)
  square = Couple { mother: carrier, father: carrier }.square()
  expect square.count(kit => kit.stronger() == :horned) == 1
  expect square.count(kit => kit.stronger() == :hornless) == 3
}

test "a darker coat hides a paler one, whichever parent gave it" {
  expect pair(:snow, :rust).stronger() == :rust and pair(:snow, :rust).weaker() == :snow
  expect pair(:ink, :honey).stronger() == :ink and pair(:ink, :honey).weaker() == :honey
}

test "a buck has one ear gene, and a doe has two" {
  expect Gene.ears.pairs(:buck) == [pair(:perky, :y), pair(:lop, :y)]
  expect Gene.ears.pairs(:doe).size == 4
  expect Gene.coat.pairs(:buck).size == 16
}
