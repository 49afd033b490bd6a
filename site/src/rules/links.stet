// The link that sends a litter to a friend, and what an address asks for.
import url
import ./game { PuzzleNumber }
import ./levels { Level }

// All that a link holds, which is nothing of how the game has been played.
pub data Puzzle { level: Level, number: PuzzleNumber }

// What an address asks for. A `plain` one has neither a level nor a litter.
pub type Request = plain | mangled | litter(Puzzle)

// The address without its query or its fragment.
pub fn page_of(address: Str) -> Str {
  claim address.starts_with(result) and not result.has('?') and not result.has('#')
  claim result.size == address.size or address[result.size] is '?' | '#'

  address.cut('#').0.cut('?').0
}

pub fn link_to(puzzle: Puzzle, address: Str) -> Text {
  "{page_of(address)}?level={puzzle.level.name}&litter={puzzle.number}"
}

// A link tells nothing of what was in the address after its path.
pub proof fn a_link_drops_the_rest(puzzle: Puzzle, page: Str, address: Str) {
  require not page.has('?') and not page.has('#')
  require address.starts_with(page) and (address == page or address[page.size] is '?' | '#')

  claim link_to(puzzle, address) == "{page}?level={puzzle.level.name}&litter={puzzle.number}"
}

pub fn request_in(address: Str) -> Request {
  request_of(url.parse_query(address.cut('#').0.cut('?').1 else ""))
}

fn request_of(params: [url.Param]) -> Request {
  claim (result == :plain) == every param in params {
    param.name.lower_ascii() != "level" and param.name.lower_ascii() != "litter"
  }

  // Parameters name a litter just when they give its level once, and its number once. The
  // words can be in any capitals.
  claim every puzzle: Puzzle {
    (result == :litter(puzzle))
      == (params.count(param => param.name.lower_ascii() == "level") == 1
        and params.count(param => param.name.lower_ascii() == "litter") == 1
        and every param in params {
          (param.name.lower_ascii() != "level" or param.value.lower_ascii() == puzzle.level.name)
            and (param.name.lower_ascii() != "litter"
              or param.value.parse_digits(10) == puzzle.number)
        })
  }

  levels = params.filter(param => param.name.lower_ascii() == "level")
  numbers = params.filter(param => param.name.lower_ascii() == "litter")
  if levels.is_empty() and numbers.is_empty() { return :plain }
  if levels.size != 1 or numbers.size != 1 { return :mangled }
  :litter(puzzle_named(levels[0].value, numbers[0].value) else return :mangled)
}

fn puzzle_named(level: Str, digits: Str) -> Puzzle? {
  Puzzle {
    level: try Level.from_name(level.lower_ascii()),
    number: try PuzzleNumber.of(try digits.parse_digits(10)),
  }
}
