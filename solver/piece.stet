// One tangle as a puzzle of its own, so that searching it takes no time for the rest of the graph.
//
// All parallel edges become one arc, so a tangle of few nodes is a small puzzle, however many edges
// it has. parallels.stet says how a piece's numbers relate to the whole graph's and the input's.
import ./bundles { Bundled }
import ./draft { Draft }
import ./links { Link, Links, Rows }
import ./parallels { Parallels }
import ./putting_back { find_all_loops }
import ./puzzle { Arc, Puzzle }
import ./reasons { Reason }

pub data Piece {
  puzzle: Puzzle,
  links: Links,
  // For each node, its number in the whole graph.
  whole_nodes: List<Size>,
  // For each arc, the arcs of the whole graph that it stands for.
  whole_arcs: Parallels,
  // For each arc, how many edges of the input those come to, since some may be bundles.
  widths: List<Int>,
}

// `whole_nodes` has to be a tangle's, in rising order.
pub fn Piece.new(bundled: Bundled, links: Links, whole_nodes: [Size]) -> Piece {
  var groups = Map<Arc, List<Link>>()
  for from, node in whole_nodes {
    for link in links.outgoing.of(node) {
      to = whole_nodes.partition_point(other => other < link.node)
      groups.get_or_insert(Arc { from, to }, []).push(link)
    }
  }

  whole = bundled.whole
  whole_arcs = Parallels { rows: Rows.of_groups(groups) }
  items = match whole.mode {
    :edges => whole_arcs.items(whole)
    :nodes => whole_nodes.map(node => whole.items[node])
  }

  puzzle = Puzzle { mode: whole.mode, node_count: whole_nodes.size, arcs: groups.keys(), items }
  widths = groups.map((_, group) => group.sum(link => bundled.width(link.edge)))
  Piece { links: Links(puzzle, _ => true), puzzle, whole_nodes, whole_arcs, widths }
}

// How many cuts a plan lists if it removes this item.
pub fn Piece.cut_count(self, item: Size) -> Int {
  if @puzzle.mode is :edges { @widths[item] } else { 1 }
}

// The items of the whole graph that one of this piece's stands for.
pub fn Piece.whole_items(self, item: Size) -> List<Size> {
  match @puzzle.mode {
    :edges => @whole_arcs.of(item).map(link => Size(link.edge))
    :nodes => [@whole_nodes[item]]
  }
}

// The first of those. They're all cut or all kept, so it can speak for the rest.
pub fn Piece.first_whole_item(self, item: Size) -> Size {
  if @puzzle.mode is :edges { @whole_arcs.of(item)[0].edge } else { @whole_nodes[item] }
}

// Gives the whole graph's draft this piece's order, cuts and reasons, for the plan.
pub fn Piece.copy_back(self, take draft: Draft, edit whole: Draft) {
  find_all_loops(@puzzle, @links, edit draft)
  var last = whole.lineup.front()
  for node in draft.lineup.nodes() {
    whole.lineup.move_after(@whole_nodes[node], last)
    last = @whole_nodes[node]
  }

  for item, is_removed in draft.is_removed {
    for whole_item in @whole_items(item) {
      reason: Reason = if is_removed {
        :kept(@whole_arcs.source_loop(@puzzle.mode, whole_item, draft.loop_of(item)))
      } else {
        :unknown
      }

      whole.set_item(whole_item, is_removed, reason)
    }
  }
}
