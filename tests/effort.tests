import cyclebreaker { Edge, Plan, cut_edges, thorough }
import ./graphs
import ./helpers { edge, protected }

fn figures<N: Owned>(plan: Plan<N>) -> (Int, Int, Bool) {
  (plan.cost, plan.lower_bound, plan.is_lightest)
}

test "at any effort, a graph without loops is marked and a protected loop is refused" {
  effort = each(0, 1, thorough, Int.max_value())
  plan = cut_edges([edge("a", "b"), edge("b", "c")], effort: effort)
  expect plan.tangles == [] and plan.is_lightest
  expect cut_edges(
    [protected("a", "b"), protected("b", "a")],
    effort: effort,
  ) fails :protected_loop([0, 1])
}

test "thorough effort finds lighter edges to cut" {
  edges = [
    edge("a", "b", 9),
    edge("a", "c", 7),
    edge("b", "c", 4),
    edge("c", "a", 7),
    edge("c", "d", 7),
    edge("d", "a", 3),
    edge("d", "b", 3),
  ]

  expect figures(cut_edges(edges)) == (13, 11, false)
  plan = cut_edges(edges, effort: thorough)
  expect figures(plan) == (11, 11, true) and plan.cuts.map(cut => cut.index) == [1, 2]
}

test "a league of 20 is settled above its bound" {
  expect figures(cut_edges(graphs.league(20))) == (115, 95, false)
  expect figures(cut_edges(graphs.league(20), effort: thorough)) == (113, 95, true)
}

test "a league of 20 is settled however many matches it has" {
  season = graphs.league(20)
  edges = List.filled_by(100 * season.size, at => season[at % season.size])
  plan = cut_edges(edges, packing_limit: 0, effort: thorough)
  expect figures(plan) == (11_300, 0, true)
}
