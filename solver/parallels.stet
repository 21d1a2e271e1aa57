// Merges parallel edges into one arc, since a plan that cuts nothing needlessly cuts all of them or
// none. That's done in two stages, so there are three graphs, and each numbers its own arcs:
//
// - The input is the caller's graph. A plan's cuts, loops and packing use its numbers.
// - The whole graph (bundles.stet) has the same nodes, and one arc for each bundle of many parallel
//   edges. The ordinary search and the packing work on it, and would otherwise go through a bundle
//   again for each loop. A few parallel edges slow them little, so those stay apart.
// - A piece (piece.stet) is one tangle of the whole graph with its nodes renumbered, which is only
//   made if it gets effort. There the remaining parallel arcs are merged too, because each item can
//   double the work of an exact search.
//
// An item has the number of its arc or its node in the same graph, depending on the mode.
import ./links { Link, Rows }
import ./puzzle { Item, Loop, Mode, Puzzle }

// One stage of merging. For each merged arc, it lists the parallel arcs that it stands for. Those
// are in the stage's source, which is the input or the whole graph.
pub data Parallels { rows: Rows }

pub fn Parallels.of(self, arc: Size) -> [Link] { @rows.of(arc) }

// The merged arcs' items, when cutting edges. One protected edge keeps all those beside it.
pub fn Parallels.items(self, source: Puzzle) -> List<Item> {
  List.filled_by(@rows.count(), arc => Item {
    weight: @of(arc).sum(link => source.items[link.edge].stake()),
    is_protected: @of(arc).any(link => source.items[link.edge].is_protected),
  })
}

// Turns a merged cut's loop into one for `cut`, an item of the source that it stands for. Any of
// the parallel arcs would do for a step, except that an edge's loop has to start with that edge.
pub fn Parallels.source_loop(self, mode: Mode, cut: Size, merged: [Size]) -> Loop {
  var steps: Loop = merged.map(arc => Size(@of(arc)[0].edge))
  if mode is :edges { steps[0] = cut }
  steps
}
