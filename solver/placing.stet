// Finds the best place for one node, while all the others stay where they are.
import ./lineup { Lineup }
import ./puzzle { Item }

// More than all the weights together, so that no saving makes up for cutting something protected.
const protected_price: i128 = 1 << 64

// A neighbor, and what it costs for the node to be on the wrong side of it.
pub data Pull { neighbor: Size, rank: Int, is_successor: Bool, price: i128 }

// The place just after `anchor`, and the total price of the pulls that it goes against.
pub data Place { anchor: Size, price: i128 }

pub fn price_of(item: Item) -> i128 {
  if item.is_protected { protected_price } else { item.weight }
}

// Whether a node with this rank is on the wrong side of the neighbor.
pub fn Pull.is_against(self, rank: Int) -> Bool { @is_successor == (@rank < rank) }

// `pulls` must be in order of rank. Only the gaps between neighbors have to be tried.
pub fn best_place(lineup: Lineup, pulls: [Pull]) -> Place {
  first = pulls.first() else return Place { anchor: lineup.front(), price: 0 }
  var price: i128 = 0
  for pull in pulls {
    if not pull.is_successor { price += pull.price }
  }

  var best = Place { anchor: lineup.before(first.neighbor), price }
  for at, pull in pulls {
    price += if pull.is_successor { pull.price } else { -pull.price }
    is_gap = pulls.get(at + 1)?.neighbor != pull.neighbor
    if is_gap and price < best.price { best = Place { anchor: pull.neighbor, price } }
  }

  best
}
