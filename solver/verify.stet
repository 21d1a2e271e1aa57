// Checks the solver's cuts, in time proportional to the graph and the plan. Each check is proved to
// pass only if its rule holds.
import ./puzzle { Cut, Plan, Puzzle }

pub spec fn is_loop(puzzle: Puzzle, steps: [Size]) -> Bool {
  steps.size > 0
    and (every step in steps { step < puzzle.arcs.size })
    and (every at in 1..steps.size { puzzle.arcs[steps[at - 1]].to == puzzle.arcs[steps[at]].from })
    and puzzle.arcs[steps[steps.size - 1]].to == puzzle.arcs[steps[0]].from
}

// What `Puzzle.item_of` has to return. A claim that called it would share its mistakes.
pub spec fn item_for(puzzle: Puzzle, edge: Size) -> Size {
  if puzzle.mode is :nodes and edge < puzzle.arcs.size { puzzle.arcs[edge].from } else { edge }
}

pub spec fn takes_out(puzzle: Puzzle, removed: [Size], edge: Size) -> Bool {
  edge < puzzle.arcs.size and removed.has(item_for(puzzle, edge))
}

pub spec fn breaks_every_loop(puzzle: Puzzle, removed: [Size]) -> Bool {
  every steps: List<Size> {
    if is_loop(puzzle, steps) {
      any step in steps { takes_out(puzzle, removed, step) }
    }
  }
}

pub spec fn may_remove(puzzle: Puzzle, removed: [Size]) -> Bool {
  every item in removed {
    item < puzzle.items.size and not puzzle.items[item].is_protected
  }
}

// Nothing on this loop may be removed.
pub spec fn is_stuck(puzzle: Puzzle, steps: [Size]) -> Bool {
  is_loop(puzzle, steps)
    and (every step in steps { puzzle.items[item_for(puzzle, step)].is_protected })
}

pub spec fn weight_of(puzzle: Puzzle, removed: [Size]) -> Int {
  removed.sum(item => if item < puzzle.items.size { puzzle.items[item].weight } else { 0 })
}

// The cut's loop starts at its item, and no other removal breaks that loop.
pub spec fn is_needed(puzzle: Puzzle, removed: [Size], cut: Cut) -> Bool {
  is_loop(puzzle, cut.restores)
    and item_for(puzzle, cut.restores[0]) == cut.index
    and (every at in 1..cut.restores.size { not takes_out(puzzle, removed, cut.restores[at]) })
}

pub spec fn indexes(cuts: [Cut]) -> [Size] { cuts.map(cut => cut.index) }

pub spec fn are_right_cuts(puzzle: Puzzle, cuts: [Cut], cost: Int) -> Bool {
  breaks_every_loop(puzzle, indexes(cuts))
    and (every cut in cuts { is_needed(puzzle, indexes(cuts), cut) })
    and may_remove(puzzle, indexes(cuts))
    and (every at in 1..cuts.size { cuts[at - 1].index < cuts[at].index })
    and cost == weight_of(puzzle, indexes(cuts))
}

pub spec fn remains(puzzle: Puzzle, removed: [Size], node: Size) -> Bool {
  puzzle.mode is :edges or not removed.has(node)
}

// Each node that remains is listed once, and an edge between two of them points forward unless it's
// removed.
pub spec fn is_right_order(puzzle: Puzzle, removed: [Size], order: [Size]) -> Bool {
  (every node in order { node < puzzle.node_count })
    and (every later in 0..order.size {
      every earlier in 0..later { order[earlier] != order[later] }
    })
    and (every node in 0..puzzle.node_count { order.has(node) == remains(puzzle, removed, node) })
    and (every edge, arc in puzzle.arcs {
      every from in 0..order.size {
        every to in 0..order.size {
          if order[from] == arc.from and order[to] == arc.to {
            (from < to) == not takes_out(puzzle, removed, edge)
          }
        }
      }
    })
}

pub fn check_cuts(puzzle: Puzzle, plan: Plan<Size>) -> Bool {
  claim if result { are_right_cuts(puzzle, plan.cuts, plan.cost) }
  claim if result { is_right_order(puzzle, indexes(plan.cuts), plan.order) }

  removed = plan.cuts.map(cut => cut.index)
  if not removed.all(item => item < puzzle.items.size and not puzzle.items[item].is_protected) {
    return false
  }

  for at in 1..removed.size {
    if removed[at - 1] >= removed[at] { return false }
  }

  is_removed = flags_for(removed, puzzle.items.size)
  plan.cost == removed.sum(item => puzzle.items[item].weight)
    and check_order(puzzle, removed, is_removed, plan.order)
    and plan.cuts.all(cut => check_reason(puzzle, removed, is_removed, cut))
}

pub fn check_loop(puzzle: Puzzle, steps: [Size]) -> Bool {
  claim result == is_loop(puzzle, steps)

  if steps.is_empty() or steps.any(step => step >= puzzle.arcs.size) { return false }
  for at in 1..steps.size {
    if puzzle.arcs[steps[at - 1]].to != puzzle.arcs[steps[at]].from { return false }
  }

  puzzle.arcs[steps[steps.size - 1]].to == puzzle.arcs[steps[0]].from
}

pub fn check_stuck(puzzle: Puzzle, steps: [Size]) -> Bool {
  claim result == is_stuck(puzzle, steps)

  check_loop(puzzle, steps) and steps.all(step => puzzle.items[puzzle.item_of(step)].is_protected)
}

spec fn are_flags_for(puzzle: Puzzle, removed: [Size], flags: [Bool]) -> Bool {
  flags.size == puzzle.items.size
    and (every item in 0..flags.size { flags[item] == removed.has(item) })
}

fn flags_for(items: [Size], count: Size) -> List<Bool> {
  claim result.size == count and (every item in 0..count { result[item] == items.has(item) })

  var flags = List.filled(count, false)
  for item in items { flags[item] = true }

  flags
}

fn check_reason(puzzle: Puzzle, removed: [Size], is_removed: [Bool], cut: Cut) -> Bool {
  proved require are_flags_for(puzzle, removed, is_removed)
  claim if result { is_needed(puzzle, removed, cut) }

  check_loop(puzzle, cut.restores)
    and puzzle.item_of(cut.restores[0]) == cut.index
    and cut.restores[1..].all(step => not is_removed[puzzle.item_of(step)])
}

spec fn rises_along_what_is_left(puzzle: Puzzle, removed: [Size], ranks: [Int]) -> Bool {
  ranks.size == puzzle.node_count
    and (every edge, arc in puzzle.arcs {
      takes_out(puzzle, removed, edge) or ranks[arc.from] < ranks[arc.to]
    })
}

fn check_order(puzzle: Puzzle, removed: [Size], is_removed: [Bool], order: [Size]) -> Bool {
  proved require are_flags_for(puzzle, removed, is_removed)
  claim if result {
    is_right_order(puzzle, removed, order) and breaks_every_loop(puzzle, removed)
  }

  ranks = ranks_in(order, puzzle.node_count) else return false
  for node, rank in ranks {
    is_gone = puzzle.mode is :nodes and is_removed[node]
    if is_gone != (rank == order.size) { return false }
  }

  // A removed node ranks last, so the edges that go with it point backward too.
  for edge, arc in puzzle.arcs {
    if is_removed[puzzle.item_of(edge)] != (ranks[arc.from] >= ranks[arc.to]) { return false }
  }

  prove breaks_every_loop(puzzle, removed) by { rising_leaves_no_loop(puzzle, removed, ranks) }
  true
}

spec fn are_ranks_in(order: [Size], ranks: [Int]) -> Bool {
  (every rank, node in order { node < ranks.size and ranks[node] == rank })
    and (every node, rank in ranks {
      rank == order.size or (0 <= rank < order.size and order[rank] == node)
    })
}

// Each node's position in `order`, or `order.size` if it's missing. Returns none if a node is
// repeated or doesn't exist.
fn ranks_in(order: [Size], node_count: Size) -> List<Int>? {
  claim if result is some(found) { found.size == node_count and are_ranks_in(order, found) }

  var ranks = List.filled(node_count, Int(order.size))
  for rank, node in order {
    if node >= node_count or ranks[node] != order.size { return none }
    ranks[node] = rank
  }

  ranks
}

// Ranks can't rise all the way round a loop.
proof fn rising_leaves_no_loop(puzzle: Puzzle, removed: [Size], ranks: [Int]) {
  require rises_along_what_is_left(puzzle, removed, ranks)
  claim breaks_every_loop(puzzle, removed)

  prove every steps: List<Size> {
    if is_loop(puzzle, steps) {
      any step in steps { takes_out(puzzle, removed, step) }
    }
  } by {
    if is_loop(puzzle, steps) {
      rises_until_cut(puzzle, removed, ranks, steps, steps.size - 1)
    }
  }
}

proof fn rises_until_cut(puzzle: Puzzle, removed: [Size], ranks: [Int], steps: [Size], last: Int) {
  require rises_along_what_is_left(puzzle, removed, ranks), is_loop(puzzle, steps)
  require 0 <= last < steps.size
  claim (any step in steps { takes_out(puzzle, removed, step) })
    or ranks[puzzle.arcs[steps[0]].from] < ranks[puzzle.arcs[steps[last]].to]

  if last > 0 { rises_until_cut(puzzle, removed, ranks, steps, last - 1) }
}
