import ./samples { buck, doe }

test "a look leaves the hidden copy open, and papers settle it" {
  expect doe("Ada", "hornless").pairs(:horns).size == 3
  expect doe("Ada", "horned").pairs(:horns) == [Pair { from_mother: :horned, from_father: :horned }]
  expect doe("Ada", "hornless/horned").pairs(:horns).all(pair => pair.has(:horned))
  expect not doe("Ada", "rust").pairs(:coat).any(pair => pair.has(:ink))
}

test "a wavy fleece shows both of its copies" {
  wavy = Pair { from_mother: :straight, from_father: :curly }
  expect Clue.of(:fleece, wavy, false) == :both(:curly, :straight)
}

test "a lop-eared mother's sons are all lop-eared, but her daughters needn't be" {
  couple = Couple {
    mother: Pair { from_mother: :lop, from_father: :lop },
    father: Pair { from_mother: :perky, from_father: :y },
  }

  expect buck("Bo", "lop").could_be_born_to(:ears, couple)
  expect not buck("Bo", "perky").could_be_born_to(:ears, couple)
  expect doe("Ada", "perky").could_be_born_to(:ears, couple)
  expect not doe("Ada", "lop").could_be_born_to(:ears, couple)
}
