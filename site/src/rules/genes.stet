// The five genes of a yesterling, and how they pass from parents to a kit.
import random { Rng }
import ./lists { combine }

pub type Sex = doe | buck

// The genes are inherited independently, so each can be reasoned about by itself.
pub table Gene | label: Str {
  spots        | "Spots"
  horns        | "Horns"
  fleece       | "Fleece"
  coat         | "Coat"
  ears         | "Ears"
}

// Within a gene, an allele hides those below it, except that the two fleeces blend into a wave.
// The ear gene is on the X chromosome, and `y` stands for the Y that a buck has in place of a
// second.
pub table Allele | gene: Gene {
  spotted        | :spots
  plain          | :spots
  hornless       | :horns
  horned         | :horns
  curly          | :fleece
  straight       | :fleece
  ink            | :coat
  rust           | :coat
  honey          | :coat
  snow           | :coat
  perky          | :ears
  lop            | :ears
  y              | :ears
}

// One animal's two copies of one gene.
pub data Pair { from_mother: Allele, from_father: Allele }

// A mother's and a father's copies of one gene.
pub data Couple { mother: Pair, father: Pair }

// A value for each gene.
pub data PerGene<T> { spots: T, horns: T, fleece: T, coat: T, ears: T }

pub fn per_gene<T>(make: fn(Gene) -> T) -> PerGene<T> {
  PerGene {
    spots: make(:spots),
    horns: make(:horns),
    fleece: make(:fleece),
    coat: make(:coat),
    ears: make(:ears),
  }
}

pub fn PerGene.at(self, gene: Gene) -> read T {
  match gene {
    :spots => @spots
    :horns => @horns
    :fleece => @fleece
    :coat => @coat
    :ears => @ears
  }
}

// Whether both copies of this gene show, so that it can hide nothing.
pub fn Gene.blends(self) -> Bool { self == :fleece }

// Every pair of this gene that an animal of this sex can have.
pub fn Gene.pairs(self, sex: Sex) -> List<Pair> {
  claim every pair: Pair { result.has(pair) == pair.suits(self, sex) }

  alleles = Allele.all.filter(allele => allele.gene == self)
  pairs = combine(alleles, alleles, (from_mother, from_father) => Pair { from_mother, from_father })
  prove every pair: Pair {
    if pair.suits(self, sex) { pairs.has(pair) }
  }

  pairs.filter(pair => pair.suits(self, sex))
}

// A buck has his father's Y in place of a second ear gene, and there is no Y anywhere else.
pub fn Pair.suits(self, gene: Gene, sex: Sex) -> Bool {
  @from_mother.gene == gene
    and @from_father.gene == gene
    and @from_mother != :y
    and (@from_father == :y) == (gene == :ears and sex == :buck)
}

pub fn Pair.has(self, allele: Allele) -> Bool { @from_mother == allele or @from_father == allele }

pub fn Pair.copy_from(self, parent: Sex) -> Allele {
  if parent == :doe { @from_mother } else { @from_father }
}

pub fn Pair.stronger(self) -> Allele {
  if Int(@from_mother) <= Int(@from_father) { @from_mother } else { @from_father }
}

pub fn Pair.weaker(self) -> Allele {
  claim Int(@stronger()) <= Int(result)
  claim (@stronger(), result) == (@from_mother, @from_father)
    or (result, @stronger()) == (@from_mother, @from_father)

  if Int(@from_mother) <= Int(@from_father) { @from_father } else { @from_mother }
}

pub fn Couple.parent(self, sex: Sex) -> Pair {
  if sex == :doe { @mother } else { @father }
}

// Mendel's law: a kit has one of its mother's two copies, and one of its father's.
pub fn Couple.can_have(self, kit: Pair) -> Bool {
  @mother.has(kit.from_mother) and @father.has(kit.from_father)
}

// The four cells of the Punnett square.
pub fn Couple.square(self) -> List<Pair> {
  claim every kit: Pair { result.has(kit) == @can_have(kit) }

  [
    Pair { from_mother: @mother.from_mother, from_father: @father.from_mother },
    Pair { from_mother: @mother.from_mother, from_father: @father.from_father },
    Pair { from_mother: @mother.from_father, from_father: @father.from_mother },
    Pair { from_mother: @mother.from_father, from_father: @father.from_father },
  ]
}

// The pair of a kit of this sex, by a toss of a coin for each parent.
pub fn Couple.conceive(self, gene: Gene, sex: Sex, edit rng: Rng) -> Pair {
  proved require @mother.suits(gene, :doe) and @father.suits(gene, :buck)
  claim @can_have(result) and result.suits(gene, sex)

  // The X or the Y that a father gives is what makes the kit's sex.
  gives_first = if gene == :ears { sex == :doe } else { rng.chance(0.5) }
  Pair {
    from_mother: if rng.chance(0.5) { @mother.from_mother } else { @mother.from_father },
    from_father: if gives_first { @father.from_mother } else { @father.from_father },
  }
}

// A son's ears come from his mother alone, and a daughter always has her father's ear gene.
pub proof fn ears_follow_the_x(couple: Couple, kit: Pair) {
  require couple.father.suits(:ears, :buck) and couple.can_have(kit)

  claim if kit.suits(:ears, :buck) { couple.mother.has(kit.stronger()) }
  claim if kit.suits(:ears, :doe) { kit.has(couple.father.stronger()) }
}
