// Names for the animals. No two in a puzzle share one.
import random
import ./genes { Sex }

// This is enough for a litter of four and a pen of four.
const per_generation = 8

const doe_names = """
  Ada Bess Clover Daisy Effie Fern Gwen Hazel Ivy Juno Kitty Lark Mabel Nettle Olive Poppy Quince Rue
  Sorrel Tansy Una Violet Wren Yarrow Zinnia Agnes Bryony Cicely Dot Edie Flora Greta Holly Iris Maud
  Nell Opal Pearl Rosa Thea
  """

const buck_names = """
  Alder Bram Cob Dill Elm Finn Gus Hob Ivo Jasper Kip Linus Moss Ned Otto Pip Quill Rowan Sage Tam
  Ulric Vetch Wick Yew Zeb Ash Basil Colt Digby Ezra Flint Giles Hugo Jory Monty Noll Osric Perry Rufus Teasel
  """

// The names that one generation draws on.
pub data Names { does: List<Text>, bucks: List<Text> }

// The two lists are shuffled differently. A pen is sorted by name, so otherwise the right doe and
// the right buck would tend to stand one above the other.
pub fn Names.new(puzzle_number: Int, at: Size) -> Names {
  var rng = random.new(puzzle_number)
  Names { does: share(doe_names, at, edit rng), bucks: share(buck_names, at, edit rng) }
}

// Kits are named from the front of the list, and grown animals from the back.
pub fn Names.kit(self, sex: Sex, place: Size) -> Text { @of(sex)[place] }
pub fn Names.adult(self, sex: Sex, place: Size) -> Text { @of(sex)[per_generation - 1 - place] }

fn Names.of(self, sex: Sex) -> [Text] {
  if sex == :doe { @does } else { @bucks }
}

fn share(all: Str, at: Size, edit rng: random.Rng) -> List<Text> {
  var names = all.words().list()
  rng.shuffle(edit names)
  names[at * per_generation..(at + 1) * per_generation].map(name => "{name}")
}
