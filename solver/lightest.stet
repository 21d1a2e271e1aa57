// Spends the caller's effort on each tangle whose cuts aren't known to be the lightest.
import ./annealing { anneal }
import ./best { Best }
import ./branching { Branching }
import ./bundles { Bundled }
import ./draft { Draft }
import ./item_table
import ./links { Links }
import ./meter { Effort, Meter, OutOfEffort }
import ./order_table
import ./piece { Piece }
import ./puzzle { PackedLoop, Puzzle, Tangle }
import ./tangles { list_tangles }

// Changes the draft in each tangle where a search finds strictly lighter cuts, and returns the
// tangles as they then are. `first_lengths` is the draft's `loop_lengths` from before the packing.
pub fn search_tangles(
  bundled: Bundled,
  links: Links,
  packing: [PackedLoop],
  first_lengths: [Size],
  effort: Effort,
  edit draft: Draft,
) -> List<Tangle<Size>> {
  before = list_tangles(bundled.input, links, bundled.removed_input_items(draft), packing)
  if effort == 0 { return before }

  lengths = draft.loop_lengths()
  marks = before.map(tangle => {
    if tangle.is_lightest { return true }

    // A limit of 0 would have left the first cuts as they were. Searching from those as well is
    // what keeps any other packing limit from giving a heavier plan.
    piece = Piece(bundled, links, tangle.nodes)
    first = Best(piece, first_lengths)
    starts: List<Best> = if first.cost > tangle.cost {
      [Best(piece, lengths), first]
    } else {
      [first]
    }

    (best, is_settled) = search(piece, starts, tangle.lower_bound, effort)
    if best.cost < tangle.cost and best.draft is some(found) { piece.copy_back(found, edit draft) }
    is_settled
  })

  var tangles = list_tangles(bundled.input, links, bundled.removed_input_items(draft), packing)
  for index, is_settled in marks {
    if is_settled { tangles[index].is_lightest = true }
  }

  tangles
}

// Searches from each start with the whole effort. Returns the lightest cuts, and whether there are
// known to be none lighter.
fn search(piece: Piece, take starts: List<Best>, lower_bound: Int, effort: Effort) -> (Best, Bool) {
  var allowed = effort, is_settled = false
  for edit best in starts {
    var meter = Meter(allowed)
    is_lightest = settle(piece, lower_bound, edit best, edit meter) catch OutOfEffort(_) { false }
    if is_lightest {
      is_settled = true
      allowed = meter.spent
    }
  }

  // Of equally light cuts, the ones that less effort would have found too are the ones that stay.
  winner = starts.find_min_by(best => (best.cost, best.found_at)) else panic("there's a start")
  (starts.swap_remove(winner), is_settled)
}

// Returns whether `best` has become the lightest there is. Annealing finds light cuts sooner, but
// only branching can show that they're the lightest, and nobody can tell beforehand how long either
// needs. So they take turns, in rounds that each last twice as long, until a table is due.
fn settle(piece: Piece, lower_bound: Int, edit best: Best, edit meter: Meter) -> Bool {
  table = cheapest_table(piece.puzzle)
  var branching = Branching(piece), steps = 1_000 * piece.puzzle.arcs.size, round = 0
  while best.cost > lower_bound {
    if table is some(due) and due.steps <= 8 * steps {
      meter.spend(due.steps)
      lightest = due.solve(piece.puzzle)
      least = lightest.cost(piece.puzzle)
      best.offer(piece, lightest, edit meter)
      return best.cost == least  // It isn't if the lightest cuts' loops were too long.
    }

    anneal(piece, round, steps, edit best, edit meter)
    if best.cost == lower_bound or branching.explore(piece, steps, edit best, edit meter) { break }
    steps *= 2
    round += 1
  }

  true
}

// A way of finding the lightest cuts whose cost is known beforehand.
type Table { kind: Kind, steps: Int }
type Kind = orders | items

fn cheapest_table(puzzle: Puzzle) -> Table? {
  var tables = List<Table>()
  if puzzle.mode is :edges and puzzle.node_count <= order_table.max_nodes {
    tables.push(Table { kind: :orders, steps: order_table.steps(puzzle) })
  }

  if puzzle.removable_items().size <= item_table.max_items {
    tables.push(Table { kind: :items, steps: item_table.steps(puzzle) })
  }

  tables.min_by(table => table.steps)
}

fn Table.solve(self, puzzle: Puzzle) -> Draft {
  match @kind {
    :orders => order_table.solve(puzzle)
    :items => item_table.solve(puzzle)
  }
}
