import cyclebreaker { Edge, Node, Weight }

pub fn edge(from: Str, to: Str, weight: Weight = 1) -> Edge<Text> { Edge { from, to, weight } }
pub fn protected(from: Str, to: Str) -> Edge<Text> { Edge { from, to, is_protected: true } }
pub fn node(name: Str, weight: Weight = 1) -> Node<Text> { Node { name, weight } }
