import ./helpers { unweighted }

// Two loops, 0 1 and 0 2 3, which share their first edge.
fn two_loops() -> Puzzle { unweighted(3, [(0, 1), (1, 0), (1, 2), (2, 0)]) }

fn plan_of(cuts: [(Size, List<Size>)], order: [Size]) -> Plan<Size> {
  Plan {
    cuts: cuts.map(((index, restores)) => Cut { index, restores }),
    cost: cuts.size,
    lower_bound: 0,
    packing: [],
    order,
    tangles: [],
    is_lightest: false,
  }
}

test "right cuts pass, even if they aren't the lightest" {
  expect check_cuts(two_loops(), plan_of([(0, [0, 1])], [1, 2, 0]))
  expect check_cuts(two_loops(), plan_of([(1, [1, 0]), (3, [3, 0, 2])], [0, 1, 2]))
}

test "a loop that's left, a needless cut and a false reason are each caught" {
  expect not check_cuts(two_loops(), plan_of([(1, [1, 0])], [0, 1, 2]))
  expect not check_cuts(two_loops(), plan_of([(0, [0, 2, 3]), (1, [1, 0])], [1, 2, 0]))
  expect not check_cuts(
    two_loops(),
    plan_of([(0, each([], [0], [0, 2], [1, 0], [0, 9]))], [1, 2, 0]),
  )
}

test "a wrong cost and a protected cut are caught" {
  var puzzle = two_loops()
  plan = plan_of([(0, [0, 1])], [1, 2, 0])
  expect not check_cuts(puzzle, Plan { ..plan, cost: 0 })
  puzzle.items[0].is_protected = true
  expect not check_cuts(puzzle, plan)
}

test "an order that leaves out a node, repeats one or invents one is caught" {
  // Node 3 has no edges, and nothing that's left leaves node 0.
  puzzle = Puzzle { ..two_loops(), node_count: 4 }
  expect check_cuts(puzzle, plan_of([(0, [0, 1])], [1, 2, 0, 3]))
  order: List<Size> = each([1, 2, 0], [1, 2, 3], [1, 1, 2, 0, 3], [3, 1, 2, 0, 3], [1, 2, 0, 3, 4])
  expect not check_cuts(puzzle, plan_of([(0, [0, 1])], order))
}

test "an order lists just the nodes that aren't removed" {
  puzzle = Puzzle { ..two_loops(), mode: :nodes, items: two_loops().items[..3] }
  expect check_cuts(puzzle, plan_of([(0, [0, 1])], [1, 2]))
  expect not check_cuts(puzzle, plan_of([(0, [0, 1])], each([1, 2, 0], [1], [2, 1])))
}

test "cuts that are repeated or out of order are caught" {
  puzzle = unweighted(2, [(0, 0), (1, 1)])
  expect check_cuts(puzzle, plan_of([(0, [0]), (1, [1])], [0, 1]))
  expect not check_cuts(puzzle, plan_of([(1, [1]), (0, [0])], [0, 1]))
  expect not check_cuts(puzzle, plan_of([(0, [0]), (1, [1]), (1, [1])], [0, 1]))
}
