import cyclebreaker { Edge, Plan, cut_edges, cut_nodes, default_packing_limit, thorough }
import random
import ./graphs { Graph, Mode, Spread }
import ./helpers { edge, node, protected, seven_edges }
import ./model

fn names(words: Str) -> List<Text> { words.words().map(word => Text(word)) }

fn order_of(edges: [Edge<Text>], leaders: Str) -> Text {
  cut_edges(edges, leaders: names(leaders)).order.join(" ")
}

test "a leader moves to the front" {
  edges = [edge("a", "c"), edge("b", "c"), edge("c", "d")]
  expect cut_edges(edges).order == ["b", "a", "c", "d"]

  plan = cut_edges(edges, leaders: ["a"])
  expect plan.order == ["a", "b", "c", "d"] and plan.cuts == []
}

fn funnel() -> List<Edge<Text>> {
  [edge("a", "d"), edge("b", "d"), edge("c", "d"), edge("d", "e")]
}

test "leaders go in the sequence given, and the others keep theirs" {
  expect order_of(funnel(), each("", "c")) == "c b a d e"
  expect order_of(funnel(), "a") == "a c b d e"
  expect order_of(funnel(), "b a") == "b a c d e"
}

test "an unknown name is passed over, and a repeated one counts where it's first given" {
  expect order_of(funnel(), "a z b a") == "a b c d e"
  expect order_of([], "a z b a") == ""
}

test "a cut edge doesn't hold a leader back, and the tangles stay as they are" {
  edges = [edge("a", "b", 3), edge("b", "a", 7), edge("c", "d", 2), edge("d", "c", 5)]
  (leaders, order) = each(("", "d c b a"), ("b", "b d c a"), ("b a", "b a d c"))
  plan = cut_edges(edges, leaders: names(leaders))
  expect plan.order == names(order)
  expect plan.cuts.map(cut => cut.index) == [0, 2] and plan.cost == 5
  expect plan.tangles.map(tangle => tangle.nodes) == [["a", "b"], ["c", "d"]]
  expect plan.tangles.all(tangle => tangle.is_lightest)
}

test "leaders head the order that effort has found" {
  edges = seven_edges() + [edge("e", "f")]
  (leaders, order) = each(("", "e f c d a b"), ("c", "c e f d a b"))
  plan = cut_edges(edges, effort: thorough, leaders: names(leaders))
  expect plan.order == names(order)
  expect plan.cuts.map(cut => cut.index) == [1, 2] and plan.cost == 11 and plan.is_lightest
}

test "leaders head the nodes that remain, and a removed one is passed over" {
  nodes = [node("a", 5), node("b"), node("c"), node("d"), node("e")]
  edges = [edge("a", "b"), edge("b", "a"), edge("a", "c"), edge("d", "c")]
  (leaders, order) = each(("", "e d a c"), ("a d", "a d e c"), ("b", "e d a c"), ("b a", "a e d c"))
  plan = cut_nodes(nodes, edges, leaders: names(leaders))
  expect plan.order == names(order)
  expect plan.cuts.map(cut => cut.index) == [1] and plan.cost == 1
}

test "a refusal is the same with a leader" {
  edges = [protected("a", "b"), protected("b", "a"), edge("c", "a")]
  expect cut_edges(edges, leaders: names(each("", "c"))) fails :protected_loop([0, 1])
}

test "a leader waits for the nodes that lead into it, and no longer" {
  expect order_of([edge("a", "b")], each("b", "b a")) == "a b"
  expect order_of([edge("a", "b", 3), edge("b", "a", 7)], "a") == "b a"

  edges = [edge("a", "b"), edge("a", "c"), edge("a", "d")]
  expect order_of(edges, "") == "a d c b"
  expect order_of(edges, "b") == "a b d c"
}

test "a leader that waits holds up no later one, and doesn't reorder the others" {
  expect order_of(funnel(), "e d a") == "a c b d e"
  expect order_of([edge("a", "b"), edge("c", "d")], each("", "b")) == "c d a b"
}

test "a leader pulls nothing forward, unless what leads into it is named too" {
  edges = [edge("t", "a"), edge("x", "y"), edge("y", "z")]
  expect order_of(edges, "a") == "x y z t a"
  expect order_of(edges, "t a") == "t a x y z"
}

test "the cuts stay the same even if the leaders' order has a lighter move" {
  edges = [
    edge("e", "c", 9),
    edge("b", "e", 3),
    edge("b", "c", 4),
    edge("a", "b", 5),
    edge("d", "b", 7),
    edge("c", "a", 2),
    edge("b", "d", 6),
    edge("e", "d", 4),
  ]

  (leaders, order) = each(("", "e a d b c"), ("a", "a e d b c"))
  plan = cut_edges(edges, leaders: names(leaders))
  expect plan.order == names(order)
  expect plan.cuts.map(cut => cut.index) == [1, 5, 6] and plan.cost == 11 and plan.lower_bound == 9
}

// Up to 12 names for a graph of ten nodes, so some are repeated and some are unknown.
fn drawn_leaders(seed: u64) -> List<Int> {
  var rng = random.new(seed)
  count = rng.below(13)
  List.filled_by(count, _ => rng.below(12))
}

test "leaders change nothing but the order, at any effort and packing limit" (
  seed: u64,
  leaders_seed: u64,
  spread: Spread,
  mode: Mode,
  small_limit: u8?,
  small_effort: u16,
) {
  graph = graphs.clusters(seed, spread)
  leaders = drawn_leaders(leaders_seed)
  limit: Size = small_limit else default_packing_limit
  effort = each(0, Int(small_effort), thorough)
  plain = mode.plan(graph, limit, effort) catch refusal {
    _ = mode.plan(graph, limit, effort, leaders) catch led_refusal {
      expect led_refusal == refusal
      return
    }

    panic("leaders turned a refusal into a plan")
  }

  expect Plan { ..mode.plan(graph, limit, effort, leaders), order: plain.order } == plain
}

fn remaining_edges(mode: Mode, graph: Graph, plan: Plan<Int>) -> List<Edge<Int>> {
  removed = plan.cuts.map(cut => cut.index)
  match mode {
    :edges => model.without_edges(graph.edges, removed)
    :nodes => model.without_nodes(graph.edges, removed)
  }
}

// Few edges leave most leaders free, and many make most of them wait.
type EdgeCount = Int where 0 <= it <= 30

test "the order matches the model, and no remaining edge points backward" (
  seed: u64,
  leaders_seed: u64,
  edge_count: EdgeCount,
  mode: Mode,
) {
  var graph = graphs.clusters(seed, :even)
  graph.edges.truncate(edge_count)
  leaders = drawn_leaders(leaders_seed)
  plain = mode.plan(graph) catch :protected_loop(_) | :pinned_loop(_) { return }
  remaining = remaining_edges(mode, graph, plain)
  wanted = model.leaders_first(plain.order, leaders)

  order = mode.plan(graph, leaders: leaders).order
  expect order == model.first_free_order(wanted, remaining)
  expect remaining.all(edge => model.points_forward(edge, order))
  expect order.filter(name => not leaders.has(name))
    == plain.order.filter(name => not leaders.has(name))
  if remaining.all(edge => model.points_forward(edge, wanted)) { expect order == wanted }
}
