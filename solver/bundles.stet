// The graph with each bundle of many parallel edges as one arc, so that a search follows it once. A
// plan that cuts nothing needlessly cuts all of a bundle or none of it.
import ./draft { Draft }
import ./links { Rows }
import ./puzzle { Arc, Cut, Item, Loop, PackedLoop, Puzzle }

// Up to this many parallel edges slow a search little, and stay arcs of their own.
const max_loose = 8

pub type Bundled {
  pub readonly original: read Puzzle,
  // It has the same nodes, and its arcs are in the order of their first edges.
  pub readonly puzzle: Puzzle,
  // For each original edge, the arc that stands for it.
  arc_of: List<u32>,
  // For each arc, the original edges that it stands for.
  edges: Rows,
}

pub fn Bundled.new(original: Puzzle) -> Bundled {
  var arc_of = List<u32>(), arcs = List<Arc>()
  for edge, first in first_edges(original) {
    arc_of.push(if first == edge { u32(arcs.size) } else { arc_of[first] })
    if first == edge { arcs.push(original.arcs[edge]) }
  }

  edges =
    Rows(arcs.size, original.all_edges(), edge => arc_of[edge], edge => original.arcs[edge].to)
  items = match original.mode {
    :edges => List.filled_by(arcs.size, arc => Item {
      weight: edges.of(arc).sum(link => original.items[link.edge].stake()),
      is_protected: edges.of(arc).any(link => original.items[link.edge].is_protected),
    })
    :nodes => original.items
  }

  puzzle = Puzzle { mode: original.mode, node_count: original.node_count, arcs, items }
  Bundled { original, puzzle, arc_of, edges }
}

// For each edge, the first in its bundle, which is itself if it's loose.
fn first_edges(puzzle: Puzzle) -> List<Size> {
  arcs = puzzle.arcs
  var firsts = puzzle.all_edges()
  outgoing = Rows(puzzle.node_count, firsts, edge => arcs[edge].from, edge => arcs[edge].to)

  // For each node, how many edges of one row lead to it, and the first of them.
  var counts = List.filled(puzzle.node_count, 0), earliest = List.filled(puzzle.node_count, u32(0))
  for node in 0..puzzle.node_count {
    row = outgoing.of(node)
    if row.size <= max_loose { continue }

    for link in row { counts[link.node] = 0 }
    for link in reverse row {
      counts[link.node] += 1
      earliest[link.node] = link.edge
    }

    for link in row {
      if counts[link.node] > max_loose { firsts[link.edge] = earliest[link.node] }
    }
  }

  firsts
}

// How many original edges an arc stands for.
pub fn Bundled.width(self, arc: Size) -> Size { @edges.of(arc).size }

// The item that stands for an original one.
pub fn Bundled.item_for(self, item: Size) -> Size {
  if @puzzle.mode is :edges { @arc_of[item] } else { item }
}

// The original items that a draft removes.
pub fn Bundled.removed_items(self, draft: Draft) -> List<Size> {
  items = List.filled_by(@original.items.size, item => Size(item))
  items.filter(item => draft.is_removed[@item_for(item)])
}

// The same with their loops, so this has to follow `putting_back.find_all_loops`.
pub fn Bundled.cuts(self, draft: Draft) -> List<Cut> {
  @removed_items(draft).map(index => {
    var restores: Loop = draft.loop_of(@item_for(index)).map(arc => Size(@edges.of(arc)[0].edge))
    if @puzzle.mode is :edges { restores[0] = index }
    Cut { index, restores }
  })
}

// Turns packed loops of arcs into ones of original edges, by using up each bundle's edges in turn.
pub type Splitter {
  // For each edge, how much of its weight no loop has taken yet. It's none if that's no limit.
  spare: List<Int?>,
  // For each arc, how many of its edges are used up.
  used_up: List<u32>,
}

pub fn Splitter.new(bundled: Bundled) -> Splitter {
  original = bundled.original
  Splitter {
    spare: match original.mode {
      :edges => original.items.map(item => if item.is_protected { none } else { Int(item.weight) })
      :nodes => List.filled(original.arcs.size, none)
    },
    used_up: List.filled(bundled.puzzle.arcs.size, u32(0)),
  }
}

// Moves as much as it can of a loop's amount to one loop of original edges. There has to be some
// left, and the arcs must have room for it.
pub fn Splitter.split_off(edit self, bundled: Bundled, edit packed: PackedLoop) -> PackedLoop {
  var edges = Loop(), amount = packed.amount
  edges.reserve(packed.edges.size)
  for arc in packed.edges {
    row = bundled.edges.of(arc)
    while @spare[row[@used_up[arc]].edge] == 0 { @used_up[arc] += 1 }
    edge = row[@used_up[arc]].edge
    edges.push(edge)
    if @spare[edge] is some(left) { amount = min(amount, left) }
  }

  for edge in edges {
    if edit @spare[edge] is some(left) { left -= amount }
  }

  packed.amount -= amount
  PackedLoop { edges, amount }
}
