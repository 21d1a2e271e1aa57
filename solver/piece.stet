// One tangle as a puzzle of its own, so that searching it takes no time for the rest of the graph.
//
// Parallel edges become one arc, since a plan that cuts nothing needlessly cuts all of them or
// none. So a tangle of few nodes is a small puzzle, however many edges it has.
import ./bundles { Bundled }
import ./draft { Draft }
import ./links { Links }
import ./putting_back { find_all_loops }
import ./puzzle { Arc, Item, Puzzle }
import ./reasons { Reason }

pub data Piece {
  puzzle: Puzzle,
  links: Links,
  // For each node, its number in the whole graph.
  nodes: List<Size>,
  // For each arc, the edges of the whole graph that it stands for.
  edges: List<List<Size>>,
  // For each arc, how many of the caller's edges those come to, since some may be bundles.
  widths: List<Int>,
}

// `nodes` has to be a tangle's, in rising order.
pub fn Piece.new(bundled: Bundled, links: Links, nodes: [Size]) -> Piece {
  whole = bundled.puzzle
  var parallels = Map<Arc, List<Size>>()
  for from, node in nodes {
    for link in links.outgoing.of(node) {
      to = nodes.partition_point(other => other < link.node)
      parallels.get_or_insert(Arc { from, to }, []).push(link.edge)
    }
  }

  items = match whole.mode {
    :edges => parallels.map((_, edges) => Item {
      weight: edges.sum(edge => whole.items[edge].stake()),
      is_protected: edges.any(edge => whole.items[edge].is_protected),
    })
    :nodes => nodes.map(node => whole.items[node])
  }

  puzzle = Puzzle { mode: whole.mode, node_count: nodes.size, arcs: parallels.keys(), items }
  widths = parallels.map((_, edges) => edges.sum(edge => bundled.width(edge)))
  Piece { links: Links(puzzle, _ => true), puzzle, nodes, edges: parallels.values(), widths }
}

// How many cuts a plan lists if it removes this item.
pub fn Piece.cut_count(self, item: Size) -> Int {
  if @puzzle.mode is :edges { @widths[item] } else { 1 }
}

// The items of the whole graph that one of this piece's stands for.
pub fn Piece.originals(self, item: Size) -> [Size] {
  match @puzzle.mode {
    :edges => @edges[item]
    :nodes => @nodes[item..item + 1]
  }
}

// Gives the whole graph's draft this piece's order, cuts and reasons, for the plan.
pub fn Piece.copy_back(self, take draft: Draft, edit whole: Draft) {
  find_all_loops(@puzzle, @links, edit draft)
  var last = whole.lineup.front()
  for node in draft.lineup.nodes() {
    whole.lineup.move_after(@nodes[node], last)
    last = @nodes[node]
  }

  for item, is_removed in draft.is_removed {
    for original in @originals(item) {
      var reason: Reason = :unknown
      if is_removed {
        var steps = draft.loop_of(item).map(arc => @edges[arc][0])
        if @puzzle.mode is :edges { steps[0] = original }
        reason = :kept(steps)
      }

      whole.set_item(original, is_removed, reason)
    }
  }
}
