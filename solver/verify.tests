import ./helpers { unweighted }

// Two loops, 0 1 and 0 2 3, which share their first edge.
fn two_loops() -> Puzzle { unweighted(3, [(0, 1), (1, 0), (1, 2), (2, 0)]) }

fn plan_of(cuts: [(Size, List<Size>)], order: [Size]) -> Plan<Size> {
  Plan {
    cuts: cuts.map(((index, restores)) => Cut { index, restores }),
    cost: cuts.size,
    lower_bound: 0,
    packing: [],
    order,
  }
}

test "right cuts pass, even if they aren't the lightest" {
  expect check_cuts(two_loops(), plan_of([(0, [0, 1])], [1, 2, 0]))
  expect check_cuts(two_loops(), plan_of([(1, [1, 0]), (3, [3, 0, 2])], [0, 1, 2]))
}

test "a loop that's left, a needless cut and a false reason are each caught" {
  expect not check_cuts(two_loops(), plan_of([(1, [1, 0])], [0, 1, 2]))
  expect not check_cuts(two_loops(), plan_of([(0, [0, 2, 3]), (1, [1, 0])], [1, 2, 0]))
  expect not check_cuts(
    two_loops(),
    plan_of([(0, each([], [0], [0, 2], [1, 0], [0, 9]))], [1, 2, 0]),
  )
}

test "a wrong cost and a protected cut are caught" {
  var puzzle = two_loops()
  plan = plan_of([(0, [0, 1])], [1, 2, 0])
  expect not check_cuts(puzzle, Plan { ..plan, cost: 0 })
  puzzle.items[0].is_protected = true
  expect not check_cuts(puzzle, plan)
}
