// Names 100,000 leaders on graphs of 300,000 edges, and fails if that adds a second. The graphs are
// quick to solve, so that noise in the search's time can't be mistaken for the leaders'.
import cyclebreaker { Edge, Plan, Refusal, cut_edges, cut_nodes, nodes_of }
import random
import ../bench/shapes { layers, random_edges, ring, two_way }

type Problem = too_slow(Text, Duration) | changed(Text)

Problem is Shown {
  fn text(self) -> Text {
    match self {
      :too_slow(label, added) => "leaders added {added} to {label}"
      :changed(label) => "leaders changed more than the order of {label}"
    }
  }
}

// Takes the best of three runs, to allow for a busy machine.
fn time_of(solve: fn() -> Plan<Text> fails Refusal) -> Duration {
  var best = 24h
  for _ in 0..3 {
    start = Clock.monotonic()
    _ = solve()
    best = min(best, Clock.monotonic() - start)
  }

  best
}

fn compare(label: Str, leaders: [Text], solve: fn([Text]) -> Plan<Text> fails Refusal) {
  plain = solve([])
  led = Plan { ..solve(leaders), order: plain.order }
  if led != plain { fail Problem.changed(label) }

  added = time_of(() => solve(leaders)) - time_of(() => solve([]))
  Console.print("{label}: leaders added {added.ms()} ms")
  if added >= 1s { fail Problem.too_slow(label, added) }
}

fn check(shape: Str, numbered: [Edge<Int>]) {
  edges = numbered.map(edge => Edge<Text> {
    from: "module {edge.from}",
    to: "module {edge.to}",
    weight: edge.weight,
  })

  nodes = nodes_of(edges)
  var rng = random.new(1), names = nodes.map(node => node.name)
  rng.shuffle(edit names)
  compare("{shape} by edge", names[..100_000], leaders => cut_edges(edges, leaders: leaders))
  compare("{shape} by node", names[..100_000], leaders => cut_nodes(nodes, edges, leaders: leaders))
}

fn main() {
  check("layers", layers(150_000, 300_000))
  check("scattered edges", random_edges(1_000_000, 300_000, 100))
  check("a ring", ring(300_000))
  check("a star", two_way(150_001, _ => 0))
}
