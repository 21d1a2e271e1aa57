import random
import ./bundles { Bundled }
import ./draft { Snapshot }
import ./item_table
import ./links { Links }
import ./order_table
import ./puzzle { Arc, Item, Mode }
import ./search

// A ring of up to 14 nodes with more edges at random. Some items are protected or weigh nothing.
fn drawn(seed: u64, mode: Mode) -> Puzzle {
  var rng = random.new(seed)
  node_count = 1 + rng.below(14)
  ring = List.filled_by(node_count, from => Arc { from, to: (from + 1) % node_count })
  arcs = ring + List.filled_by(rng.below(4 * node_count), _ => Arc {
    from: rng.below(node_count),
    to: rng.below(node_count),
  })

  bits = 1 + rng.below(55)
  items = List.filled_by(if mode is :edges { arcs.size } else { node_count }, _ => Item {
    weight: rng.below((1 << bits) + 1),
    is_protected: rng.below(10) == 0,
  })

  Puzzle { mode, node_count, arcs, items }
}

// The tables are compared with the model, and share no reasoning with the branching.
test "from the heaviest start and with pauses, branching finds what a table does" (
  seed: u64,
  mode: Mode,
) {
  input = drawn(seed, mode)
  if search.any_loop(input, edge => input.items[input.item_of(edge)].is_protected) is not none {
    return
  }

  bundled = Bundled(input)
  nodes = List.filled_by(input.node_count, node => Size(node))
  piece = Piece(bundled, Links(bundled.whole, _ => true), nodes)
  var loop_lengths: List<Size?> = List.filled(bundled.whole.items.size, none)
  for item in piece.puzzle.removable_items() { loop_lengths[piece.first_whole_item(item)] = 1 }

  var best = Best(piece, Snapshot { loop_lengths }), meter = Meter(Int.max_value())
  var branching = Branching(piece), steps = 100
  while not branching.explore(piece, steps, edit best, edit meter) { steps *= 2 }

  table = if mode is :edges {
    order_table.solve(piece.puzzle)
  } else {
    item_table.solve(piece.puzzle)
  }

  expect best.cost == table.cost(piece.puzzle)
}
