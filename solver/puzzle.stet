// A caller's graph in the form that the solver works on, where nodes and edges are numbers.

pub type Weight = Int where it >= 0

// The edges of a loop, by their positions, in the order that they're followed.
pub type Loop = List<Size>

pub data Arc { from: Size, to: Size }

// Something that could be removed.
pub data Item { weight: Weight, is_protected: Bool }

// Whether there's an item for each arc or for each node.
pub type Mode = edges | nodes

pub data Puzzle { mode: Mode, node_count: Size, arcs: List<Arc>, items: List<Item> }
  where items.size == if mode is :edges { arcs.size } else { node_count },
    every arc in arcs { arc.from < node_count and arc.to < node_count }

// The item that an edge goes with. A node is given the edges that leave it, since every loop
// through it has one of those.
pub fn Puzzle.item_of(self, edge: Size) -> Size {
  match @mode {
    :edges => edge
    :nodes => @arcs[edge].from
  }
}

// The node that an item's edges leave.
pub fn Puzzle.origin_of(self, item: Size) -> Size {
  match @mode {
    :edges => @arcs[item].from
    :nodes => item
  }
}

pub fn Puzzle.all_edges(self) -> List<Size> { List.filled_by(@arcs.size, edge => Size(edge)) }

pub fn Puzzle.removable_items(self) -> List<Size> {
  List.filled_by(@items.size, item => Size(item)).filter(item => not @items[item].is_protected)
}

// What an item counts for when choices are weighed. A protected one isn't a choice.
pub fn Item.stake(self) -> Weight {
  if @is_protected { 0 } else { @weight }
}

// An item to remove, and a loop that would be back if it alone were put back. The loop starts at
// the item.
pub data Cut { index: Size, restores: Loop }

// A loop, and the part of the lower bound that it accounts for.
pub data PackedLoop { edges: Loop, amount: Weight }

// A largest group of nodes that all reach each other, and that holds a loop. No loop leaves it, so
// it can be untangled by itself.
pub data Tangle<N: Owned> {
  // Removed ones too, in the order of the node list, or of first mention when cutting edges.
  nodes: List<N>,
  // Where its cuts are in the plan's `cuts`, in rising order.
  cut_positions: List<Size>,
  // The total weight of those cuts.
  cost: Int,
  // What the packing's loops in it add up to.
  lower_bound: Int,
  // Whether it's known that no way of breaking its loops costs less.
  is_lightest: Bool,
}

// What to remove, and what that leaves. Edges and cuts are given by their positions in the input.
pub data Plan<N: Owned> {
  // In the order of the input.
  cuts: List<Cut>,
  // The total weight of the cuts.
  cost: Int,
  // No way of breaking every loop costs less than this. If it equals `cost`, the plan is the best.
  lower_bound: Int,
  // The evidence for the bound, which is the sum of these amounts. The loops through anything that
  // could be removed have amounts that add up to at most its weight.
  packing: List<PackedLoop>,
  // The nodes that remain, ordered so that every remaining edge points forward.
  order: List<N>,
  // In the order of their first edges in the input.
  tangles: List<Tangle<N>>,
  // Whether every tangle's cuts are known to be the lightest.
  is_lightest: Bool,
}
