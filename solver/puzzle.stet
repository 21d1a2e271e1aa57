// A caller's graph in the form that the solver works on, where nodes and edges are numbers.

pub type Weight = Int where it >= 0

// The edges of a loop, by their positions, in the order that they're followed.
pub type Loop = List<Size>

pub data Arc { from: Size, to: Size }

// Something that could be removed.
pub data Item { weight: Weight, is_protected: Bool }

// There's an item for each arc.
pub data Puzzle { node_count: Size, arcs: List<Arc>, items: List<Item> }
