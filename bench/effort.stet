// Measures what thorough effort buys, for the table in README.md.
import cyclebreaker { Edge, Effort, Plan, Refusal, cut_edges, cut_nodes, nodes_of, thorough }
import random
import ./shapes { knot, random_edges }

// Each pair of teams meets once, and either may win by 1 to 9.
fn season(seed: Int, team_count: Size) -> List<Edge<Int>> {
  var rng = random.new(seed), edges = List<Edge<Int>>()
  for a in 0..team_count {
    for b in a + 1..team_count {
      (from, to) = if rng.chance(0.5) { (a, b) } else { (b, a) }
      edges.push(Edge { from, to, weight: 1 + rng.below(9) })
    }
  }

  edges
}

// Prints the totals over `count` graphs, and the time for one.
fn compare(label: Str, count: Size, solve: fn(Int, Effort) -> Plan<Int> fails Refusal) {
  Console.print(label)
  for effort in [0, thorough] {
    var cost = 0, marked = 0
    start = Clock.monotonic()
    for seed in 0..count {
      plan = solve(seed, effort)
      cost += plan.cost
      if plan.is_lightest { marked += 1 }
    }

    taken = (Clock.monotonic() - start) / count
    Console.print("  effort {effort}: cost {cost}, {marked} of {count} marked, {taken} each")
  }

  _ = Stdout.flush()
}

fn run(shape: Str, edges: [Edge<Int>]) {
  nodes = nodes_of(edges)
  compare("{shape} by edge", 1, (_, effort) => cut_edges(edges, effort: effort))
  compare("{shape} by node", 1, (_, effort) => cut_nodes(nodes, edges, effort: effort))
}

fn main() {
  for (team_count, count) in [(10, 100), (20, 100), (30, 10)] {
    compare("seasons of {team_count} teams", count, (seed, effort) => {
      cut_edges(season(seed, team_count), effort: effort)
    })
  }

  run("100 nodes and 250 edges", random_edges(100, 250, 100))
  run("1,000 nodes and 4,000 edges", random_edges(1_000, 4_000, 100))
  run("a knot of 10,000 nodes", knot(10_000))
  run("50,000 nodes and 150,000 edges", random_edges(50_000, 150_000, 100))
}
