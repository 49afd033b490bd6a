// Names for the animals. No two in a puzzle share one.
import random
import ./genes { Sex }
import ./levels { Level }

// This is enough for a litter of four and a pen of four.
const per_generation = 8

const doe_names = """
  Ada Bess Clover Daisy Effie Fern Gwen Hazel Ivy Juno Kitty Lark Mabel Nettle Olive Poppy Quince Rue
  Sorrel Tansy Una Violet Wren Yarrow Zinnia Agnes Bryony Cicely Dot Edie Flora Greta Holly Iris Maud
  Nell Opal Pearl Rosa Thea
  """

const buck_names = """
  Alder Bram Cob Dill Elm Finn Gus Hob Ivo Jasper Kip Linus Moss Ned Otto Pip Quill Rowan Sage Tam
  Ulric Vetch Wick Yew Zeb Ash Basil Colt Digby Ezra Flint Giles Hugo Jory Monty Noll Osric Perry Rufus Teasel
  """

// The names that one generation draws on, with its own share of them first.
pub data Names { does: List<Text>, bucks: List<Text> }

// Each level shuffles the names its own way, so that its answers tell nothing about another's. The
// two lists are shuffled differently too. A pen is sorted by name, so otherwise the right doe and
// the right buck would tend to stand one above the other.
//
// A saved game may have been named some other way so far, so those that it has `taken` are skipped.
pub fn Names.new(level: Level, puzzle_number: Int, at: Size, taken: [Text] = []) -> Names {
  claim every name in taken { not result.does.has(name) and not result.bucks.has(name) }

  // The streams above 0 deal the genes, which the Moor's and the Mountain's names mustn't follow.
  var rng = random.stream(puzzle_number, -Int(level))
  Names {
    does: shuffled(doe_names, at, edit rng).filter(name => not taken.has(name)),
    bucks: shuffled(buck_names, at, edit rng).filter(name => not taken.has(name)),
  }
}

// Kits are named from the front of the share, and grown animals from the back.
pub fn Names.kit(self, sex: Sex, place: Size) -> Text { @of(sex)[place] }
pub fn Names.adult(self, sex: Sex, place: Size) -> Text { @of(sex)[per_generation - 1 - place] }

fn Names.of(self, sex: Sex) -> [Text] {
  if sex == :doe { @does } else { @bucks }
}

fn shuffled(all: Str, at: Size, edit rng: random.Rng) -> List<Text> {
  var names = all.words().list()
  rng.shuffle(edit names)
  (names[at * per_generation..] + names[..at * per_generation]).map(name => "{name}")
}
