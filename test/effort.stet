// Holds effort to its limits on time and memory, on tangles that are too hard or too many. The
// limits on time are about three times what's needed, to allow for a slow or busy machine.
import cyclebreaker { Edge, Plan, cut_edges, cut_nodes, nodes_of, thorough }
import tasks { Limits }
import ../bench/shapes { knot, league, random_edges, ring }
import ./harness { Problem, check, check_finishes }

fn limits(cpu: Duration) -> Limits { Limits { cpu: :total(cpu), memory: 1_000_000_000 } }

// Each tangle's size, cost, bound and mark.
fn figures(plan: Plan<Int>) -> List<(Size, Int, Int, Bool)> {
  plan.tangles.map(each => (each.nodes.size, each.cost, each.lower_bound, each.is_lightest))
}

fn check_knot_and_league() {
  edges = knot(10_000) + league(20)
  check("a knot and a league", limits(10s), () => {
    figures(cut_edges(edges)) == [(10_000, 6_431, 2_056, false), (20, 115, 95, false)]
  })

  check("a knot and a league with effort", limits(10s), () => {
    plan = cut_edges(edges, effort: thorough)
    [(10_000, cost, 2_056, false), (20, 113, 95, true)] = figures(plan) else return false
    cost <= 4_909 and not plan.is_lightest
  })
}

fn check_large(shape: Str, edges: [Edge<Int>], cpu: Duration) {
  nodes = nodes_of(edges)
  check("{shape} by edge", limits(cpu), () => not cut_edges(edges, effort: thorough).is_lightest)
  check(
    "{shape} by node",
    limits(cpu),
    () => not cut_nodes(nodes, edges, effort: thorough).is_lightest,
  )
}

// The work for each mustn't depend on the size of the whole graph.
fn check_many_tiny() {
  edges = List.filled_by(600_000, at => Edge<Int> {
    from: at / 2,
    to: at / 6 * 3 + (at / 2 + 1 + at % 2) % 3,
  })

  check("100,000 tiny tangles", limits(10s), () => {
    plan = cut_edges(edges, packing_limit: 0, effort: thorough)
    plan.tangles.size == 100_000 and plan.is_lightest
  })
}

// It can only end by running out of time, or else of memory.
fn check_endless() {
  label = "the largest effort"
  check_finishes(label, Limits { cpu: :total(4s), memory: 20_000_000 }, () => {
    cut_edges(random_edges(60, 2_000, 100), effort: Int.max_value())
  }) catch Problem.stopped(_, :cpu) {
    return
  }

  fail Problem.wrong(label)
}

fn main() {
  check_knot_and_league()
  check_large("150,000 random edges", random_edges(90_000, 150_000, 100), 15s)
  check_large("a long ring with chords", ring(149_000) + random_edges(149_000, 1_000, 100_000), 15s)
  check("20 teams with a million matches", limits(15s), () => {
    cut_edges(random_edges(20, 1_000_000, 100), packing_limit: 0, effort: thorough).is_lightest
  })

  check_many_tiny()
  check_endless()
}
