// Finds the lightest edges to cut among few nodes, from a table with an entry for each set of them.
// Sets of nodes are held as bits.
import ./draft { Draft }
import ./puzzle { Puzzle }

// For this many nodes the table takes 32 MB, and each further node would double that.
pub const max_nodes = 22

// A node's arcs to each set of nodes. The weights are split between two lists, one for each half of
// the bits, since a list for all sets would be as large as the table.
type Outgoing { protected: Int, low: List<Int>, high: List<Int> }

// What `solve` costs on a meter.
pub fn steps(puzzle: Puzzle) -> Int { 2 * puzzle.node_count * (1 << puzzle.node_count) }

// Returns an order in which as little weight as possible points backward, with those arcs removed.
// The protected arcs must have no loop.
pub fn solve(puzzle: Puzzle) -> Draft {
  require puzzle.mode is :edges, puzzle.node_count <= max_nodes

  half = puzzle.node_count / 2
  rows = List.filled_by(puzzle.node_count, node => Outgoing(puzzle, node, half))

  // For each set, the least weight that points backward in any order of it.
  var least: List<Int> = [0]
  least.reserve(1 << puzzle.node_count)
  for set in 1..1 << puzzle.node_count { least.push(best_last(rows, half, least, set).weight) }

  var order = List<Size>(), left = least.size - 1
  while left != 0 {
    last = best_last(rows, half, least, left).node
    order.push(last)
    left -= 1 << last
  }

  var draft = Draft(puzzle, order.reversed())
  for index, arc in puzzle.arcs {
    draft.is_removed[index] = draft.lineup.rank(arc.to) <= draft.lineup.rank(arc.from)
  }

  draft
}

type Last { node: Size, weight: Int }

// The node to put last in a set, so that all its arcs within the set point backward. `least` has to
// cover the smaller sets.
inline fn best_last(rows: [Outgoing], half: Int, least: [Int], set: Int) -> Last {
  var best: Last? = none, untried = set
  while untried != 0 {
    node = untried.trailing_zeros()
    untried &= untried - 1
    row = rows[node]
    if (row.protected & set) != 0 { continue }

    weight = least[set - (1 << node)] + row.low[set & ((1 << half) - 1)] + row.high[set >> half]
    if best is not some(found) or weight < found.weight { best = Last { node, weight } }
  }

  best else panic("the protected arcs have no loop")
}

fn Outgoing.new(puzzle: Puzzle, node: Size, half: Int) -> Outgoing {
  var protected = 0, weights = List.filled(puzzle.node_count, 0)
  for index, arc in puzzle.arcs {
    if arc.from != node { continue }
    weights[arc.to] += puzzle.items[index].stake()
    if puzzle.items[index].is_protected { protected |= 1 << arc.to }
  }

  Outgoing { protected, low: sums_by_set(weights[..half]), high: sums_by_set(weights[half..]) }
}

fn sums_by_set(weights: [Int]) -> List<Int> {
  var sums: List<Int> = [0]
  for weight in weights { sums += sums.map(sum => sum + weight) }
  sums
}
