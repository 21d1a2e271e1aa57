// Runs the graphs of README.md's table of large ones, and fails if a plan is heavier than it was or
// a bound is lower. Each call also checks its own plan against the rules.
import cyclebreaker { Edge, Plan, cut_edges, cut_nodes, nodes_of }
import ../bench/shapes { layers, random_edges }

data Figures { cost: Int, bound: Int }

type GotWorse { label: Text, recorded: Figures, now: Figures }

GotWorse is Shown {
  fn text(self) -> Text { "{@label} had {@recorded}, and now has {@now}" }
}

fn compare(label: Str, plan: Plan<Int>, recorded: Figures) {
  now = Figures { cost: plan.cost, bound: plan.lower_bound }
  if now.cost > recorded.cost or now.bound < recorded.bound {
    fail GotWorse { label, recorded, now }
  }
}

fn check(shape: Str, edges: [Edge<Int>], by_edge: Figures, by_node: Figures) {
  compare("{shape} by edge", cut_edges(edges), by_edge)
  compare("{shape} by node", cut_nodes(nodes_of(edges), edges), by_node)
}

fn main() {
  check(
    "ranking",
    random_edges(500, 125_000, 100),
    Figures { cost: 2_766_162, bound: 2_188_027 },
    Figures { cost: 482, bound: 355 },
  )
  check(
    "layers",
    layers(200_000, 1_000_000),
    Figures { cost: 41_794, bound: 38_783 },
    Figures { cost: 5_454, bound: 4_982 },
  )
  check(
    "random graph",
    random_edges(10_000, 50_000, 100),
    Figures { cost: 315_455, bound: 142_234 },
    Figures { cost: 2_950, bound: 860 },
  )
  check(
    "large random graph",
    random_edges(100_000, 300_000, 100),
    Figures { cost: 829_664, bound: 294_026 },
    Figures { cost: 14_406, bound: 3_108 },
  )
}
