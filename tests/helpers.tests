import cyclebreaker { Edge, Node, Plan, Weight }

pub fn edge(from: Str, to: Str, weight: Weight = 1) -> Edge<Text> { Edge { from, to, weight } }
pub fn protected(from: Str, to: Str) -> Edge<Text> { Edge { from, to, is_protected: true } }
pub fn node(name: Str, weight: Weight = 1) -> Node<Text> { Node { name, weight } }

pub fn figures<N: Owned>(plan: Plan<N>) -> (Int, Int, Bool) {
  (plan.cost, plan.lower_bound, plan.is_lightest)
}

// The ordinary search cuts 13 of this tangle, and the minimum is 11.
pub fn seven_edges() -> List<Edge<Text>> {
  [
    edge("a", "b", 9),
    edge("a", "c", 7),
    edge("b", "c", 4),
    edge("c", "a", 7),
    edge("c", "d", 7),
    edge("d", "a", 3),
    edge("d", "b", 3),
  ]
}
