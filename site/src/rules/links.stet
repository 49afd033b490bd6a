// The link that sends a litter to a friend, and what an address asks for.
import url
import ./game { PuzzleNumber }
import ./levels { Level }

// All that a link holds, which is nothing of how the game has been played.
pub data Puzzle { level: Level, number: PuzzleNumber }

// What an address asks for. A `plain` one has neither a level nor a litter.
pub type Request = plain | mangled | litter(Puzzle)

// The address without its query or its fragment.
pub fn page_of(address: Str) -> Str { address.cut('#').0.cut('?').0 }

pub fn link_to(puzzle: Puzzle, address: Str) -> Text {
  "{page_of(address)}?level={puzzle.level.name}&litter={puzzle.number}"
}

pub fn request_in(address: Str) -> Request {
  request_of(url.parse_query(address.cut('#').0.cut('?').1 else ""))
}

fn request_of(params: [url.Param]) -> Request {
  levels = params.filter(param => param.name == "level")
  numbers = params.filter(param => param.name == "litter")
  if levels.is_empty() and numbers.is_empty() { return :plain }
  if levels.size != 1 or numbers.size != 1 { return :mangled }
  :litter(puzzle_named(levels[0].value, numbers[0].value) else return :mangled)
}

fn puzzle_named(level: Str, digits: Str) -> Puzzle? {
  Puzzle {
    level: try Level.from_name(level.lower_ascii()),
    number: try PuzzleNumber.of(try digits.parse_digits(10)),
  }
}
