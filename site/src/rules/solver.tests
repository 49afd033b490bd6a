import random
import ./cards { Card }
import ./samples { buck, doe, family, unmet }

fn is_explained(album: [Generation]) -> Bool {
  var rng = random.new(1)
  breed(album, edit rng) is not none
}

test "hornless parents can have a horned kit, unless papers say that one is pure" {
  litter = [doe("Pip", "horned")]
  expect is_explained([family(doe("Ada", "hornless"), buck("Bo", "hornless"), litter)])
  expect not is_explained([family(doe("Ada", "hornless"), buck("Bo", "hornless/hornless"), litter)])
}

test "a hidden debt binds the grandparents" {
  // Pip's honey can't be from snowy Bo, so Ada hides it.
  parents = family(doe("Ada", "ink"), buck("Bo", "snow"), [doe("Pip", "honey")])
  expect is_explained([parents, family(doe("Cleo", "ink"), buck("Dan", "rust"), [])])
  expect not is_explained([parents, family(doe("Cleo", "ink"), buck("Dan", "snow"), [])])
}

test "a parent has room for only two copies" {
  kits = [doe("Pip", "ink"), doe("Quill", "rust"), doe("Rue", "honey")]
  expect is_explained([family(doe("Ada", "ink"), buck("Bo", "honey"), kits[..2])])
  expect not is_explained([family(doe("Ada", "ink"), buck("Bo", "honey"), kits)])
}

test "the founders reach their grandchildren, but mates can bring in anything after that" {
  curly = family(doe("Ada", "curly/curly"), buck("Bo", "curly/curly"), [])
  founders = family(doe("Eve", "straight/straight"), buck("Adam", "straight/straight"), [])
  expect not is_explained([curly, founders])
  expect not is_explained([curly, unmet(:buck), founders])
  expect is_explained([curly, unmet(:buck), unmet(:doe), founders])
}

type Coat = Int where 0 <= it < 4

// The look of a coat, and what the papers say that it hides.
data Sketch { shown: Coat, hidden: Coat? }

fn sketched(sketch: Sketch, sex: Sex) -> Card {
  coats = ["ink", "rust", "honey", "snow"]
  hidden = if sketch.hidden is some(coat) { "/{coats[max(coat, sketch.shown)]}" } else { "" }
  samples.card("Any", sex, coats[sketch.shown] + hidden)
}

// The model numbers the coats from the darkest, and shares no code with the solver.
fn model_pairs(sketch: Sketch) -> List<(Int, Int)> {
  var pairs = List<(Int, Int)>()
  for other in sketch.shown..4 {
    if sketch.hidden is not some(coat) or max(coat, sketch.shown) == other {
      pairs.push((sketch.shown, other))
    }
  }

  pairs
}

fn model_kits(mother: (Int, Int), father: (Int, Int)) -> List<(Int, Int)> {
  [mother.0, mother.1].flat_map(a => [father.0, father.1].map(b => (min(a, b), max(a, b))))
}

fn model_heirs(mother: Sketch, father: Sketch, kits: [Sketch]) -> List<((Int, Int), (Int, Int))> {
  model_pairs(mother).flat_map(m => model_pairs(father).map(f => (m, f))).filter(((m, f)) => {
    kits.all(kit => model_pairs(kit).any(pair => model_kits(m, f).has(pair)))
  })
}

test "two generations agree with trying every coat" (
  adults: [Sketch; 4],
  kits: [Sketch; 3],
  line: Sex,
) {
  younger = model_heirs(adults[0], adults[1], kits[..2])
  older = model_heirs(adults[2], adults[3], kits[2..])
  expected = younger.any(((mother, father)) => {
    older.any(((m, f)) => model_kits(m, f).has(if line == :doe { mother } else { father }))
  })

  litter = kits.map(kit => sketched(kit, :buck))
  parents = family(sketched(adults[0], :doe), sketched(adults[1], :buck), litter[..2])
  grandparents = family(sketched(adults[2], :doe), sketched(adults[3], :buck), litter[2..])
  expect is_explained([Generation { ..parents, line }, grandparents]) == expected
}
