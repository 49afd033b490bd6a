import ./samples { buck, doe, family }

test "each kind of look leaves its own kind of debt" {
  expect Copies.on(doe("Pip", "horned"), :horns).debt() == :from_both(:horned)
  expect Copies.on(doe("Pip", "spotted"), :spots).debt() == :from_either(:spotted)
  expect Copies.on(doe("Pip", "curly/straight"), :fleece).debt()
    == :one_from_each(:curly, [:straight])
  expect Copies.on(buck("Bo", "lop"), :ears).debt() == :from_mother(:lop)
  expect Copies.on(doe("Pip", "lop"), :ears).debt() == :from_both(:lop)
}

test "a parent owes what only it can have given" {
  album = [family(doe("Ada", "ink"), buck("Bo", "honey"), [doe("Pip", "honey")])]
  expect Copies.owed(album, :coat, 0, :doe) == Copies { stronger: :ink, weaker: [:honey, :snow] }
  expect Copies.owed(album, :coat, 0, :buck).is_open()
}

test "a debt that was never seen passes up to the grandparents" {
  parents = family(doe("Ada", "hornless"), buck("Bo", "horned"), [doe("Pip", "horned")])
  grandparents = family(doe("Cleo", "hornless"), buck("Dan", "hornless/hornless"), [])
  expect Copies.owed([parents, grandparents], :horns, 1, :doe).weaker == [:horned]
}

test "kits who are owed the same share a line" {
  kits = [doe("Pip", "horned"), doe("Quill", "hornless"), buck("Rue", "horned")]
  expect ledger(kits.map(kit => (kit.name, Copies.on(kit, :horns)))) == [
    Entry { debt: :from_both(:horned), kits: ["Pip", "Rue"] },
    Entry { debt: :from_either(:hornless), kits: ["Quill"] },
  ]
}
