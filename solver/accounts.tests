import ./helpers { weighted }

fn self_loops() -> Puzzle { weighted(2, [(0, 0, 3), (1, 1, 3)]) }

// Only the first of its tangles has a cost that equals its bound.
fn right_plan() -> Plan<Size> {
  Plan {
    cuts: [Cut { index: 0, restores: [0] }, Cut { index: 1, restores: [1] }],
    cost: 6,
    lower_bound: 3,
    packing: [],
    order: [0, 1],
    tangles: [
      Tangle { nodes: [0], cut_positions: [0], cost: 3, lower_bound: 3, is_lightest: true },
      Tangle { nodes: [1], cut_positions: [1], cost: 3, lower_bound: 0, is_lightest: false },
    ],
    is_lightest: false,
  }
}

expect check_totals(self_loops(), right_plan()) and check_marks(right_plan(), was_searched: false)

test "a cut that's left out, listed twice or invented is caught" {
  var plan = right_plan()
  plan.tangles[1].cut_positions = each([], [0], [1, 1], [2])
  expect not check_totals(self_loops(), plan)
}

test "costs and bounds that don't add up are caught" {
  var plan = right_plan()
  expect not check_totals(self_loops(), Plan { ..plan, cost: 5 })
  expect not check_totals(self_loops(), Plan { ..plan, lower_bound: 4 })
  plan.tangles[0].cost = 2
  plan.tangles[1].cost = 4
  expect not check_totals(self_loops(), plan)
}

test "only a search can mark a tangle above its bound, and the plan's mark follows" {
  var plan = right_plan()
  plan.tangles[1].is_lightest = true
  expect not check_marks(plan, was_searched: true)
  plan.is_lightest = true
  expect check_marks(plan, was_searched: true) and not check_marks(plan, was_searched: false)
}
