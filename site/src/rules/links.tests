const moor_54 = Puzzle { level: :moor, number: 54 }

test "a link is the page's address with a level and a number, and nothing more" {
  rest = each("", "?", "?from=mail", "?level=meadow&litter=1", "#top", "#a?b", "?a?b#c#d")
  expect link_to(moor_54, "https://example.com/games/kits.html{rest}")
    == "https://example.com/games/kits.html?level=moor&litter=54"
}

test "every litter's link leads back to it" {
  level = each(Level.all)
  for number in 1..=99_999 {
    puzzle = Puzzle { level, number }
    expect request_in(link_to(puzzle, "https://example.com/?litter=3#top")) == :litter(puzzle)
  }
}

test "a link survives capitals, another order, escapes and additions" {
  address = each(
    "/?level=MOOR&litter=54",
    "/?litter=54&level=mOoR",
    "/?from=mail&level=moor&from=chat&litter=54&",
    "/?level=moor&litter=54#litter=3",
    "/?sublevel=meadow&level=moor&litters=3&litter=54",
    "/?next=/a?level=meadow&level=moor&litter=54",
    "/?note=100%&bad=%ff&odd=|[]&level=moor&litter=54",
    "/?%6cevel=m%6for&litter=%35%34",
    "/?level=moor&litter=00000000000000000000000054",
  )
  expect request_in(address) == :litter(moor_54)
}

test "a litter's number is in digits alone, from 1 to 99999" {
  number = each(
    "",
    "0",
    "000",
    "100000",
    "18446744073709551670",
    "-54",
    "+54",
    "%2B54",
    "54%20",
    "54.",
    "5.4",
    "5e1",
    "0x36",
    "5_4",
    "1,000",
    "5x",
    "５４",
  )
  expect request_in("/?level=moor&litter={number}") == :mangled
}

test "a level or a number that's missing, wrong or given twice names no litter" {
  query = each(
    "level",
    "litter",
    "level=moor",
    "litter=54",
    "level&litter=54",
    "level=marsh&litter=54",
    "level=moo&litter=54",
    "level=moors&litter=54",
    "level=1&litter=54",
    "level=moor#&litter=54",
    "level=moor&litter=54&litter=54",
    "level=moor&litter=54&litter",
    "level=moor&level=moor",
    "level=moor&level=moor&litter=54",
    "level=marsh&litter=54&level=moor",
    "level=moor&litter=54&Level=marsh",
  )
  expect request_in("/?{query}") == :mangled
}

test "an address with neither asks for nothing" {
  address = each(
    "/",
    "/?",
    "/?from=mail",
    "/?levels=2&x=litter",
    "/#?level=moor&litter=54",
    "/?level%3Dmoor%26litter%3D54",
  )
  expect request_in(address) == :plain
}
