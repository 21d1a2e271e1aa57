// Checks a packing of loops, and proves that one which fits is a lower bound on every solution.
import ./puzzle { PackedLoop, Puzzle }
import ./verify {
  breaks_every_loop, check_loop, is_loop, item_for, may_remove, takes_out, weight_of,
}

pub spec fn is_lower_bound(puzzle: Puzzle, bound: Int) -> Bool {
  every removed: List<Size> {
    if may_remove(puzzle, removed) and breaks_every_loop(puzzle, removed) {
      bound <= weight_of(puzzle, removed)
    }
  }
}

// What one loop asks of an item: its amount, for each time that it passes through.
pub spec fn share(puzzle: Puzzle, steps: [Size], amount: Int, item: Size) -> Int {
  steps.sum(step => if step < puzzle.arcs.size and item_for(puzzle, step) == item {
    amount
  } else {
    0
  })
}

pub spec fn load(puzzle: Puzzle, packing: [PackedLoop], item: Size) -> Int {
  packing.sum(packed => share(puzzle, packed.edges, packed.amount, item))
}

pub spec fn fits(puzzle: Puzzle, packing: [PackedLoop]) -> Bool {
  (every packed in packing { is_loop(puzzle, packed.edges) })
    and (every item in 0..puzzle.items.size {
      puzzle.items[item].is_protected or load(puzzle, packing, item) <= puzzle.items[item].weight
    })
}

pub fn check_packing(puzzle: Puzzle, packing: [PackedLoop], bound: Int) -> Bool {
  claim if result {
    fits(puzzle, packing) and bound == packing.sum(packed => packed.amount)
  }

  claim if result { is_lower_bound(puzzle, bound) }

  if not packing.all(packed => check_loop(puzzle, packed.edges)) { return false }
  if bound != packing.sum(packed => packed.amount) { return false }

  loads = loads_of(puzzle, packing)
  for index, item in puzzle.items {
    if not item.is_protected and loads[index] > item.weight { return false }
  }

  prove is_lower_bound(puzzle, bound) by { fitting_gives_a_bound(puzzle, packing) }
  true
}

fn loads_of(puzzle: Puzzle, packing: [PackedLoop]) -> List<Int> {
  claim result.size == puzzle.items.size
  claim every item in 0..result.size { result[item] == load(puzzle, packing, item) }

  var loads = List.filled(puzzle.items.size, 0)
  for packed in packing { add_shares(puzzle, packed, edit loads) }

  loads
}

fn add_shares(puzzle: Puzzle, packed: PackedLoop, edit loads: [Int]) {
  claim every item in 0..loads.size {
    loads[item] == (old loads)[item] + share(puzzle, packed.edges, packed.amount, item)
  }

  for step in packed.edges {
    if step >= puzzle.arcs.size { panic("a loop's edges are in the graph") }
    loads[puzzle.item_of(step)] += packed.amount
  }
}

proof fn fitting_gives_a_bound(puzzle: Puzzle, packing: [PackedLoop]) {
  require fits(puzzle, packing)
  claim is_lower_bound(puzzle, packing.sum(packed => packed.amount))

  prove every removed: List<Size> {
    if may_remove(puzzle, removed) and breaks_every_loop(puzzle, removed) {
      packing.sum(packed => packed.amount) <= weight_of(puzzle, removed)
    }
  } by {
    solution_pays_for_packing(puzzle, packing, removed)
  }
}

// What the removed items give to one loop between them.
spec fn paid(puzzle: Puzzle, removed: [Size], packed: PackedLoop) -> Int {
  removed.sum(item => share(puzzle, packed.edges, packed.amount, item))
}

// Picture a table of shares, with a row for each loop and a column for each removed item. Each row
// adds up to at least its loop's amount, and each column to at most its item's weight.
proof fn solution_pays_for_packing(puzzle: Puzzle, packing: [PackedLoop], removed: [Size]) {
  require fits(puzzle, packing), may_remove(puzzle, removed), breaks_every_loop(puzzle, removed)
  claim packing.sum(packed => packed.amount) <= weight_of(puzzle, removed)

  // The rows: every loop loses an item, whose share is at least the loop's amount.
  prove every packed in packing { packed.amount <= paid(puzzle, removed, packed) }

  // The columns: no removed item is protected, so each one's load fits its weight.
  prove removed.sum(item => load(puzzle, packing, item)) <= weight_of(puzzle, removed)

  sum_by_rows_or_columns(
    packing,
    removed,
    (packed, item) => share(puzzle, packed.edges, packed.amount, item),
    packed => paid(puzzle, removed, packed),
    item => load(puzzle, packing, item),
  )
}
