import random
import ./litters

fn first_order(level: Level, number: Int, edit rng: Rng) -> Order {
  var pages = litters.blank_album(level, Names(level, number, level.visits), edit rng)
  birth = litters.give_birth(pages, 0, level, Names(level, number, 0), edit rng)
  pages[0].litter = birth.litter
  Order { album: pages, at: 0, pedigree: birth.pedigree, level, names: Names(level, number, 0) }
}

fn right_picks(fair: Fair, order: Order) -> List<Pick> {
  places = List.filled_by(order.level.pen_size, place => place)
  places.flat_map(doe => places.map(buck => Pick { doe, buck })).filter(pick => {
    parents = fair.parents(pick) else panic("a pen is short")
    objections(album.with_parents(order.album, 0, parents), 0, Gene.all).is_empty()
  })
}

test "a fair has a right pair, but few, and they may be in any stall" {
  for level in Level.all {
    var right = List<Pick>()
    for number in 1..=30 {
      var rng = random.new(number)
      order = first_order(level, number, edit rng)
      picks = right_picks(stock(order, edit rng), order)
      expect not picks.is_empty()
      right.extend(picks)
    }

    expect right.size <= 45
    expect right.count(pick => pick.doe == pick.buck) < right.size / 2
    expect Set.of(right.map(pick => pick.doe)).size == level.pen_size
    expect Set.of(right.map(pick => pick.buck)).size == level.pen_size
  }
}
