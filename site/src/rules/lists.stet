// Two things that the rules do with lists.
import random { Rng }

// Joins each of the first items with each of the second.
pub fn combine<T, U: Equal>(firsts: [T], seconds: [T], join: pure fn(T, T) -> U) -> List<U> {
  claim every joined in result {
    any first in firsts {
      any second in seconds { joined == join(first, second) }
    }
  }

  claim every first in firsts {
    every second in seconds { result.has(join(first, second)) }
  }

  var all = List<U>()
  for first in firsts { all.append(seconds.map(second => join(first, second))) }
  all
}

pub fn pick<T: Copy + Equal>(items: [T], edit rng: Rng) -> T {
  proved require not items.is_empty()
  claim items.has(result)

  items[rng.below(items.size)]
}
