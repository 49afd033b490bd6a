import random
import ./album { Parents }
import ./cards { Card }
import ./debts { Copies }
import ./model { Beads }
import ./samples { buck, doe, family, unmet }

fn is_explained(album: [Generation]) -> Bool {
  var rng = random.new(1)
  breed(album, edit rng) is not none
}

test "hornless parents can have a horned kit, unless papers say that one is pure" {
  litter = [doe("Pip", "horned")]
  expect is_explained([family(doe("Ada", "hornless"), buck("Bo", "hornless"), litter)])
  expect not is_explained([family(doe("Ada", "hornless"), buck("Bo", "hornless/hornless"), litter)])
}

test "a hidden debt binds the grandparents" {
  // Pip's honey can't be from snowy Bo, so Ada hides it.
  parents = family(doe("Ada", "ink"), buck("Bo", "snow"), [doe("Pip", "honey")])
  expect is_explained([parents, family(doe("Cleo", "ink"), buck("Dan", "rust"), [])])
  expect not is_explained([parents, family(doe("Cleo", "ink"), buck("Dan", "snow"), [])])
}

test "a parent has room for only two copies" {
  kits = [doe("Pip", "ink"), doe("Quill", "rust"), doe("Rue", "honey")]
  expect is_explained([family(doe("Ada", "ink"), buck("Bo", "honey"), kits[..2])])
  expect not is_explained([family(doe("Ada", "ink"), buck("Bo", "honey"), kits)])
}

test "the founders reach their grandchildren, but mates can bring in anything after that" {
  curly = family(doe("Ada", "curly/curly"), buck("Bo", "curly/curly"), [])
  founders = family(doe("Eve", "straight/straight"), buck("Adam", "straight/straight"), [])
  expect not is_explained([curly, founders])
  expect not is_explained([curly, unmet(:buck), founders])
  expect is_explained([curly, unmet(:buck), unmet(:doe), founders])
}

type Coat = Int where 0 <= it < 4

// The look of a coat, and what the papers say that it hides.
data Sketch { shown: Coat, hidden: Coat? }

fn sketched(sketch: Sketch, sex: Sex) -> Card {
  coats = ["ink", "rust", "honey", "snow"]
  hidden = if sketch.hidden is some(coat) { "/{coats[max(coat, sketch.shown)]}" } else { "" }
  samples.card("Any", sex, coats[sketch.shown] + hidden)
}

// The model numbers the coats from the darkest, and shares no code with the solver.
fn model_pairs(sketch: Sketch) -> List<(Int, Int)> {
  var pairs = List<(Int, Int)>()
  for other in sketch.shown..4 {
    if sketch.hidden is not some(coat) or max(coat, sketch.shown) == other {
      pairs.push((sketch.shown, other))
    }
  }

  pairs
}

fn model_kits(mother: (Int, Int), father: (Int, Int)) -> List<(Int, Int)> {
  [mother.0, mother.1].flat_map(a => [father.0, father.1].map(b => (min(a, b), max(a, b))))
}

fn model_heirs(mother: Sketch, father: Sketch, kits: [Sketch]) -> List<((Int, Int), (Int, Int))> {
  model_pairs(mother).flat_map(m => model_pairs(father).map(f => (m, f))).filter(((m, f)) => {
    kits.all(kit => model_pairs(kit).any(pair => model_kits(m, f).has(pair)))
  })
}

test "two generations agree with trying every coat" (
  adults: [Sketch; 4],
  kits: [Sketch; 3],
  line: Sex,
) {
  younger = model_heirs(adults[0], adults[1], kits[..2])
  older = model_heirs(adults[2], adults[3], kits[2..])
  expected = younger.any(((mother, father)) => {
    older.any(((m, f)) => model_kits(m, f).has(if line == :doe { mother } else { father }))
  })

  litter = kits.map(kit => sketched(kit, :buck))
  parents = family(sketched(adults[0], :doe), sketched(adults[1], :buck), litter[..2])
  grandparents = family(sketched(adults[2], :doe), sketched(adults[3], :buck), litter[2..])
  expect is_explained([Generation { ..parents, line }, grandparents]) == expected
}

// Compares the verdict on an album with the model's, and the copies that it leaves to each parent.
fn agrees_with_the_model(album: [Generation], gene: Gene) -> Bool {
  pages = model.pages(album, gene)
  is_sound = model.is_explained(pages)
  expect is_explained(album) == is_sound
  for at, generation in album {
    if not is_sound or generation.parents is none { continue }
    for sex in Sex.all {
      copies = Copies.possible(album, gene, at, sex)
      expect copies.weaker.map(second => Beads { top: copies.stronger.name, second: second.name })
        == model.possible(pages, at, sex)
    }
  }

  is_sound
}

fn card_of(beads: Beads, sex: Sex, has_papers: Bool) -> Card {
  samples.card("Any", sex, if has_papers { "{beads.top}/{beads.second}" } else { beads.top })
}

// Every card that shows just this gene.
fn all_cards(gene: Gene, sex: Sex) -> List<Card> {
  all = model.all_beads(gene, sex)
  looks = model.ranking(gene).map(top => samples.card("Any", sex, top))
  all.map(beads => card_of(beads, sex, true)) + looks
}

fn all_parents(gene: Gene) -> List<Parents> {
  all_cards(gene, :doe).flat_map(mother => {
    all_cards(gene, :buck).map(father => Parents { mother, father })
  })
}

test "every pair's ears agree with the model, under any founders up to four generations away" {
  set_time_limit(2m)
  distance = each(1..=4)
  all_founders = all_parents(:ears)
    .filter(founders => Sex.all.all(sex => founders.of(sex).clues.ears is :both(_, _)))
  var refusals = 0

  // Each bit of `sides` says whether the line goes through a son in one generation.
  for sides in 0..1 << distance {
    lines = List.filled_by(distance + 1, at => Sex.all[(sides >> at) & 1])
    for founders in all_founders {
      for parents in all_parents(:ears) {
        var album = lines.map(line => unmet(line))
        album[0].parents = parents
        album[distance].parents = founders
        if not agrees_with_the_model(album, :ears) { refusals += 1 }
      }
    }
  }

  // The X reaches furthest from a daughter to her son to his daughter. After that a mate can bring
  // in either ear.
  expect (refusals > 0) == (distance <= 3)
}

// Up to five generations of random animals. Those between the founders and the rest may be unmet.
fn random_album(gene: Gene, edit rng: Rng) -> List<Generation> {
  size = 2 + rng.below(4)
  met = 1 + rng.below(size - 1)
  List.filled_by(size, at => {
    line = pick(Sex.all, edit rng)
    if met <= at < size - 1 { return unmet(line) }

    parents = pick(all_parents(gene), edit rng)
    litter =
      List.filled_by(rng.below(3), _ => pick(all_cards(gene, pick(Sex.all, edit rng)), edit rng))
    Generation { parents, litter, line }
  })
}

test "every gene agrees with the model, in albums of up to five generations" {
  set_time_limit(2m)
  gene = each(Gene.all)
  var rng = random.new(Int(gene)), explained = 0
  for _ in 0..1000 {
    if agrees_with_the_model(random_album(gene, edit rng), gene) { explained += 1 }
  }

  // Both verdicts have to be common, or this would show little.
  expect 50 <= explained <= 950
}
