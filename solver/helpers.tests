import ./puzzle { Arc, Item, Puzzle }

// A graph of (from, to, weight) triples, in which nothing is protected.
pub fn weighted(node_count: Size, edges: [(Size, Size, Size)]) -> Puzzle {
  Puzzle {
    mode: :edges,
    node_count,
    arcs: edges.map(((from, to, _)) => Arc { from, to }),
    items: edges.map(((_, _, weight)) => Item { weight, is_protected: false }),
  }
}

pub fn unweighted(node_count: Size, edges: [(Size, Size)]) -> Puzzle {
  weighted(node_count, edges.map(((from, to)) => (from, to, Size(1))))
}
