// A plan lists each parallel edge by itself, whether or not the search took them as one. It does
// that for more than eight.
import cyclebreaker { Cut, Edge, PackedLoop, Plan, Tangle, cut_edges, thorough }
import ./helpers { edge, figures, protected, seven_edges }

// An edge from a to `to` for each weight from `first` to `last`.
fn rising_weights(to: Str, first: Size, last: Size) -> List<Edge<Text>> {
  List.filled_by(last - first + 1, at => edge("a", to, first + at))
}

test "each parallel edge that's cut restores a loop of its own" {
  count: Size = each(8, 9)
  plan = cut_edges(List.filled(count, edge("a", "b")) + [edge("b", "a", 10)])
  expect plan.cuts == List.filled_by(count, index => Cut { index, restores: [index, count] })
  expect figures(plan) == (count, count, true) and plan.order == ["b", "a"]
}

test "the packing limit can stop the packing partway through parallel edges" {
  edges = rising_weights("b", 1, 9) + [edge("b", "a", 100)]
  full = cut_edges(edges)
  expect full.cuts.map(cut => cut.index) == [0, 1, 2, 3, 4, 5, 6, 7, 8]
  expect figures(full) == (45, 45, true)

  plan = cut_edges(edges, packing_limit: 7)
  expect plan.packing.map(packed => (packed.edges, packed.amount))
    == [([0, 9], 1), ([1, 9], 2), ([2, 9], 3)]
  expect plan.cuts == full.cuts and figures(plan) == (45, 6, false)

  tangles = plan.tangles.map(tangle => Tangle { ..tangle, is_lightest: true })
  expect cut_edges(edges, packing_limit: 7, effort: thorough)
    == Plan { ..plan, tangles, is_lightest: true }
}

test "one protected edge keeps those beside it, and takes what they can't of the packing" {
  plan = cut_edges(List.filled(8, edge("a", "b")) + [protected("a", "b"), edge("b", "a", 100)])
  expect plan.cuts == [Cut { index: 9, restores: [9, 0] }] and figures(plan) == (100, 100, true)
  expect plan.packing
    == List.filled_by(8, index => PackedLoop { edges: [9, index], amount: 1 })
      + [PackedLoop { edges: [9, 8], amount: 92 }]
}

test "parallel self-loops are all cut, and those that weigh something are packed" {
  plan = cut_edges(rising_weights("a", 0, 8))
  expect plan.cuts == List.filled_by(9, index => Cut { index, restores: [index] })
  expect figures(plan) == (36, 36, true) and plan.packing.size == 8
}

test "thorough effort finds lighter parallel edges to cut" {
  edges = List.filled_by(63, at => seven_edges()[at % 7])
  expect figures(cut_edges(edges)) == (117, 99, false)

  plan = cut_edges(edges, effort: thorough)
  expect plan.cuts.size == 18 and plan.cuts.all(cut => cut.index % 7 is 1 | 2)
  expect figures(plan) == (99, 99, true) and plan.order == ["c", "d", "a", "b"]
}
