// Slow, obvious versions of the spec's words, which share no code with the package.
import cyclebreaker { Edge, Loop, Node, Plan, Weight }
import ./graphs { Graph, Mode }

// With so few nodes, generated graphs are full of loops, self-loops and parallel edges.
pub type Name = Int where 0 <= it < 5
pub data Sketch { from: Name, to: Name, weight: u8, die: Name }

// About one edge in five is protected. There are at most ten, so that every subset can be tried.
pub fn edges_from(sketches: [Sketch]) -> List<Edge<Int>> {
  sketches.first_items(10).map(sketch => Edge<Int> {
    from: sketch.from,
    to: sketch.to,
    weight: sketch.weight,
    is_protected: sketch.die == 3,
  })
}

// Scales the weights so that they add up to exactly the largest Int, unless there are none.
pub fn stretched(weights: [Weight]) -> List<Weight> {
  factor = Int.max_value() / max(1, weights.sum())
  var scaled: List<Weight> = weights.map(weight => weight * factor)
  if not scaled.is_empty() { scaled[0] += Int.max_value() - scaled.sum() }
  scaled
}

pub fn overflows(weights: [Weight]) -> Bool {
  var total: i128 = 0
  for weight in weights { total += weight }
  total > Int.max_value()
}

// Drops the edges that lead nowhere until none do. Any that are left go round in circles.
pub fn has_loop(edges: [Edge<Int>]) -> Bool {
  onward = edges.filter(edge => edges.any(next => next.from == edge.to))
  if onward.size == edges.size { not edges.is_empty() } else { has_loop(onward) }
}

// Whether these edges lead one to the next and back to the first, without repeating a node.
pub fn is_loop(edges: [Edge<Int>], steps: Loop) -> Bool {
  for at, step in steps {
    if edges[step].to != edges[steps[(at + 1) % steps.size]].from { return false }
  }

  not steps.is_empty() and Set.of(steps.map(step => edges[step].from)).size == steps.size
}

// The cost is at most the bound times the length of the longest packed loop, whatever the weights.
pub fn is_near_its_bound(plan: Plan<Int>) -> Bool {
  longest = plan.packing.map(packed => packed.edges.size).max() else 0
  plan.cost <= i128(plan.lower_bound) * longest
}

pub fn without_edges(edges: [Edge<Int>], removed: [Size]) -> List<Edge<Int>> {
  var left = List<Edge<Int>>()
  for index, edge in edges {
    if not removed.has(index) { left.push(edge) }
  }

  left
}

pub fn points_forward(edge: Edge<Int>, order: [Int]) -> Bool {
  order.find(edge.from) is some(from) and order.find(edge.to) is some(to) and from < to
}

// The weight that points backward in this order, or none if a protected edge does.
pub fn backward_weight(edges: [Edge<Int>], order: [Int]) -> Int? {
  backward = edges.filter(edge => not points_forward(edge, order))
  if backward.any(edge => edge.is_protected) { none } else { backward.sum(edge => edge.weight) }
}

// Whether moving a single node in the order would make the plan lighter.
pub fn has_lighter_move(edges: [Edge<Int>], plan: Plan<Int>) -> Bool {
  for from, name in plan.order {
    for to in 0..plan.order.size {
      var order = copy plan.order
      _ = order.remove(from)
      order.insert(to, name)
      if backward_weight(edges, order) is some(weight) and weight < plan.cost { return true }
    }
  }

  false
}

// Every subset of 0..count.
fn subsets(count: Size) -> List<List<Size>> {
  if count == 0 { return [[]] }
  smaller = subsets(count - 1)
  smaller + smaller.map(subset => subset + [count - 1])
}

// The true minimum, by trying every set of edges. It's none if no set will do.
pub fn least_edge_cost(edges: [Edge<Int>]) -> Int? {
  subsets(edges.size)
    .filter(removed => removed.all(index => not edges[index].is_protected))
    .filter(removed => not has_loop(without_edges(edges, removed)))
    .map(removed => removed.sum(index => edges[index].weight))
    .min()
}

// The same minimum for more edges than that can try, as the least weight that points backward in
// any order. The names have to be in 0..node_count.
pub fn least_backward_weight(node_count: Size, edges: [Edge<Int>]) -> Int? {
  // For each set of nodes, as bits, the least that points backward among them.
  var least: List<Int?> = [0]
  for set in 1..1 << node_count {
    var best: Int? = none
    for last in 0..node_count {
      if not has_bit(set, last) { continue }
      rest = least[set - (1 << last)] else continue
      backward = edges.filter(edge => edge.from == last and has_bit(set, edge.to))
      if backward.any(edge => edge.is_protected) { continue }
      weight = rest + backward.sum(edge => edge.weight)
      best = min(best else weight, weight)
    }

    least.push(best)
  }

  least[least.size - 1]
}

fn has_bit(set: Int, node: Int) -> Bool { (set >> node) % 2 == 1 }

test "both ways of finding the edges' minimum agree" (sketches: List<Sketch>) {
  edges = edges_from(sketches)
  expect least_backward_weight(5, edges) == least_edge_cost(edges)
}

// In the tests of the node mode, a node's name is its position.
pub fn without_nodes(edges: [Edge<Int>], removed: [Size]) -> List<Edge<Int>> {
  edges.filter(edge => removed.all(node => node != edge.from and node != edge.to))
}

pub fn must_stay(node: Node<Int>, edges: [Edge<Int>]) -> Bool {
  node.is_protected or edges.any(edge => edge.is_protected and [edge.from, edge.to].has(node.name))
}

// The true minimum, by trying every set of nodes. It's none if no set will do.
pub fn least_node_cost(nodes: [Node<Int>], edges: [Edge<Int>]) -> Int? {
  subsets(nodes.size)
    .filter(removed => removed.all(index => not must_stay(nodes[index], edges)))
    .filter(removed => not has_loop(without_nodes(edges, removed)))
    .map(removed => removed.sum(index => nodes[index].weight))
    .min()
}

// The true minimum in either mode. It's none if no set of cuts will do.
pub fn minimum(mode: Mode, graph: Graph) -> Int? {
  match mode {
    :edges => least_backward_weight(graph.nodes.size, graph.edges)
    :nodes => least_node_cost(graph.nodes, graph.edges)
  }
}

// Whether one or more edges lead from one node to the other.
fn reaches(edges: [Edge<Int>], from: Int, to: Int) -> Bool {
  var reached = Set<Int>()
  for _ in edges {
    for edge in edges {
      if edge.from == from or reached.has(edge.from) { reached.add(edge.to) }
    }
  }

  reached.has(to)
}

// The nodes of each tangle in the order of `names`, and the tangles in that of their first edges.
pub fn tangles(names: [Int], edges: [Edge<Int>]) -> List<List<Int>> {
  var groups = List<List<Int>>()
  for edge in edges {
    if groups.any(group => group.has(edge.from)) or not reaches(edges, edge.to, edge.from) {
      continue
    }

    groups.push(names.filter(name => {
      reaches(edges, edge.from, name) and reaches(edges, name, edge.from)
    }))
  }

  groups
}

pub fn edges_within(edges: [Edge<Int>], group: [Int]) -> List<Edge<Int>> {
  edges.filter(edge => group.has(edge.from) and group.has(edge.to))
}

// The leaders that are in the order, each where it's first given, and then the other nodes.
pub fn leaders_first(order: [Int], leaders: [Int]) -> List<Int> {
  var front = List<Int>()
  for name in leaders {
    if order.has(name) and not front.has(name) { front.push(name) }
  }

  front + order.filter(name => not leaders.has(name))
}

// Gives each place to the first of `wanted` that no unplaced node leads into.
pub fn first_free_order(wanted: [Int], edges: [Edge<Int>]) -> List<Int> {
  first = wanted.first_where(name => {
    not edges.any(edge => edge.to == name and wanted.has(edge.from))
  }) else return []

  [first] + first_free_order(wanted.filter(name => name != first), edges)
}
