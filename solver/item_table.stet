// Finds the lightest cuts where few items may be removed, from a table with an entry for each set
// of them. A set is held as bits, with one for each position in the list of those items.
import ./draft { Draft }
import ./puzzle { Puzzle }

// For this many items the table takes 32 MB, and each further item would double that.
pub const max_items = 22

// What `solve` costs on a meter.
pub fn steps(puzzle: Puzzle) -> Int {
  count = puzzle.removable_items().size
  count * (1 << count) + 200 * puzzle.arcs.size
}

// Keeps the heaviest set of items that has no loop, and removes the rest. The protected items must
// have no loop.
pub fn solve(puzzle: Puzzle) -> Draft {
  items = puzzle.removable_items()
  if items.size > max_items { panic("the table would be too large") }
  followers = followers_of(puzzle, items)

  // For each set, its weight, or -1 if it has a loop. A set without one has a member that leads to
  // none of it, and any such member is on no loop there.
  var weights: List<Int> = [0], heaviest = 0
  weights.reserve(1 << items.size)
  for set in 1..1 << items.size {
    var weight = -1
    if dead_end(followers, set) is some(last) and weights[set - (1 << last)] >= 0 {
      weight = weights[set - (1 << last)] + puzzle.items[items[last]].weight
    }

    weights.push(weight)
    if weight > weights[heaviest] { heaviest = set }
  }

  var is_removed = List.filled(puzzle.items.size, false)
  for at, item in items { is_removed[item] = (heaviest & (1 << at)) == 0 }
  Draft.without(puzzle, is_removed)
}

// A member of the set that none of it follows.
inline fn dead_end(followers: [Int], set: Int) -> Size? {
  var untried = set
  while untried != 0 {
    member = untried.trailing_zeros()
    if (followers[member] & set) == 0 { return member }
    untried &= untried - 1
  }

  none
}

// For each of `items`, the set of those that it leads to with only protected ones in between.
fn followers_of(puzzle: Puzzle, items: [Size]) -> List<Int> {
  // For each node, the set that it leads to in that way. Protected arcs point forward in this
  // lineup, so going backward finishes a node before any of them reads it.
  lineup = Draft.without(puzzle, puzzle.items.map(item => not item.is_protected)).lineup
  edges = List.filled_by(puzzle.arcs.size, edge => Size(edge))
  var ahead = List.filled(puzzle.node_count, 0)
  for edge in edges.sorted_by(edge => -lineup.rank(puzzle.arcs[edge].from)) {
    arc = puzzle.arcs[edge]
    ahead[arc.from] |= if items.find(puzzle.item_of(edge)) is some(at) {
      1 << at
    } else {
      ahead[arc.to]
    }
  }

  var followers = List.filled(items.size, 0)
  for edge, arc in puzzle.arcs {
    if items.find(puzzle.item_of(edge)) is some(at) { followers[at] |= ahead[arc.to] }
  }

  followers
}
