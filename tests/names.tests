// The other drawn tests name their nodes by Ints. These show that no other name changes an answer,
// so what those find holds for any name.
import cyclebreaker { Edge, Node, Plan, Refusal, Tangle, cut_edges, cut_nodes }
import ./model { Sketch }

type Answer = plan(Plan<Int>) | refusal(Refusal)

// Equal names get the same number, so a name that's repeated makes one node of two.
fn number_of<N: Key + Owned>(name: N, names: [N]) -> Int {
  names.find(name) else panic("a plan only has the names that it was given")
}

fn answer<N: Key + Owned>(names: [N], solve: fn() -> Plan<N> fails Refusal) -> Answer {
  plan = solve() catch refusal { return :refusal(refusal) }
  :plan(Plan {
    cuts: plan.cuts,
    cost: plan.cost,
    lower_bound: plan.lower_bound,
    packing: plan.packing,
    order: plan.order.map(name => number_of(name, names)),
    tangles: plan.tangles.map(tangle => Tangle<Int> {
      nodes: tangle.nodes.map(name => number_of(name, names)),
      cut_positions: tangle.cut_positions,
      cost: tangle.cost,
      lower_bound: tangle.lower_bound,
      is_lightest: tangle.is_lightest,
    }),
    is_lightest: plan.is_lightest,
  })
}

// What each mode answers when node n is called `names[n]`.
fn answers<N: Key + Copy + Owned>(names: [N], sketches: [Sketch]) -> List<Answer> {
  nodes = List.filled_by(names.size, n => Node<N> { name: names[n], weight: n % 3 })
  edges = model.edges_from(sketches).map(edge => Edge<N> {
    from: names[edge.from],
    to: names[edge.to],
    weight: edge.weight,
    is_protected: edge.is_protected,
  })

  [
    answer(names, () => cut_edges(edges)),
    answer(names, () => cut_nodes(nodes, edges)),
    answer(names, () => cut_nodes(nodes[1..], edges)),
  ]
}

fn check_same_as_ints<N: Key + Copy + Owned>(names: [N], sketches: [Sketch]) {
  expect answers(names, sketches) == answers(names.map(name => number_of(name, names)), sketches)
}

test "any Texts give the same answers as Ints" (names: [Text; 5], sketches: List<Sketch>) {
  check_same_as_ints(names, sketches)
}

test "Texts that only look alike are different nodes" (sketches: List<Sketch>) {
  names: List<Text> = ["", "é", "É", "é ", "e\u{301}"]
  check_same_as_ints(names, sketches)
}

test "names with several parts give the same answers as Ints" (
  names: [(Text, Bool); 5],
  sketches: List<Sketch>,
) {
  check_same_as_ints(names, sketches)
}

test "any Ints give the same answers as small ones" (names: [Int; 5], sketches: List<Sketch>) {
  check_same_as_ints(names, sketches)
}
