// Spends the caller's effort on each tangle whose cuts aren't known to be the lightest. A tangle is
// settled once they are.
import ./annealing { anneal }
import ./best { Best }
import ./branching { Branching }
import ./bundles { Bundled }
import ./draft { Draft, Snapshot }
import ./item_table
import ./links { Links }
import ./meter { Effort, Meter, OutOfEffort }
import ./order_table
import ./piece { Piece }
import ./puzzle { Puzzle, Tangle }

// Changes the draft in each tangle where a search finds strictly lighter cuts. Returns for each
// whether its cuts are then known to be the lightest. `unpacked` has the cuts from before the
// packing.
pub fn search_tangles(
  bundled: Bundled,
  links: Links,
  tangles: [Tangle<Size>],
  unpacked: Snapshot,
  effort: Effort,
  edit draft: Draft,
) -> List<Bool> {
  packed = draft.snapshot()
  tangles.map(tangle => {
    if tangle.is_lightest { return true }

    // A packing limit of 0 would only search from the unpacked cuts. Always doing that too is what
    // keeps any other limit from giving a heavier plan.
    piece = Piece(bundled, links, tangle.nodes)
    from_unpacked = Best(piece, unpacked)
    starts: List<Best> = if tangle.cost < from_unpacked.cost {
      [Best(piece, packed), from_unpacked]
    } else {
      [from_unpacked]
    }

    (best, is_settled) = search(piece, starts, tangle.lower_bound, effort)
    if best.cost < tangle.cost and best.draft is some(found) { piece.copy_back(found, edit draft) }
    is_settled
  })
}

// Searches from each start in turn, and each gets the whole effort unless an earlier one has
// settled the tangle. Returns the lightest cuts, and whether there are known to be none lighter.
fn search(piece: Piece, take starts: List<Best>, lower_bound: Int, effort: Effort) -> (Best, Bool) {
  var allowed = effort, is_settled = false
  for edit best in starts {
    var meter = Meter(allowed)
    is_lightest = settle(piece, lower_bound, edit best, edit meter) catch OutOfEffort(_) { false }
    if is_lightest {
      is_settled = true

      // A later start can now only tie, and a tie only wins below if it's found in fewer steps.
      allowed = meter.spent
    }
  }

  // Of equally light cuts, the ones that less effort would have found too are the ones that stay.
  winner = starts.find_min_by(best => (best.cost, best.found_at)) else panic("there's a start")
  (starts.swap_remove(winner), is_settled)
}

// Returns whether `best` has become the lightest there is. Annealing finds light cuts sooner, but
// only branching can show that they're the lightest, and nobody can tell beforehand how long either
// needs. So they take turns, in rounds that each last twice as long, until a table is due.
fn settle(piece: Piece, lower_bound: Int, edit best: Best, edit meter: Meter) -> Bool {
  table = cheapest_table(piece.puzzle)
  var branching = Branching(piece), steps = 1_000 * piece.puzzle.arcs.size, round = 0
  while best.cost > lower_bound {
    if table is some(due) and due.steps <= 8 * steps {
      meter.spend(due.steps)
      lightest = due.solve(piece.puzzle)
      least = lightest.cost(piece.puzzle)
      best.offer(piece, lightest, edit meter)
      return best.cost == least  // It isn't if the lightest cuts' loops were too long.
    }

    anneal(piece, round, steps, edit best, edit meter)
    if best.cost == lower_bound or branching.explore(piece, steps, edit best, edit meter) { break }
    steps *= 2
    round += 1
  }

  true
}

// A way of finding the lightest cuts whose cost is known beforehand.
type Table { kind: Kind, steps: Int }
type Kind = orders | items

fn cheapest_table(puzzle: Puzzle) -> Table? {
  var tables = List<Table>()
  if puzzle.mode is :edges and puzzle.node_count <= order_table.max_nodes {
    tables.push(Table { kind: :orders, steps: order_table.steps(puzzle) })
  }

  if puzzle.removable_items().size <= item_table.max_items {
    tables.push(Table { kind: :items, steps: item_table.steps(puzzle) })
  }

  tables.min_by(table => table.steps)
}

fn Table.solve(self, puzzle: Puzzle) -> Draft {
  match @kind {
    :orders => order_table.solve(puzzle)
    :items => item_table.solve(puzzle)
  }
}
