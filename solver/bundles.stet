// The whole graph: the input with each bundle of many parallel edges as one arc, so that a search
// follows it once. parallels.stet says how that relates to the merging in a piece.
import ./draft { Draft }
import ./links { Rows }
import ./parallels { Parallels }
import ./puzzle { Arc, Cut, Loop, PackedLoop, Puzzle }

// Up to this many parallel edges slow a search little, and stay arcs of their own.
const max_loose = 8

pub type Bundled {
  pub readonly input: read Puzzle,
  // It has the same nodes, and its arcs are in the order of their first edges.
  pub readonly whole: Puzzle,
  // For each edge of the input, the arc that stands for it.
  arc_of: List<u32>,
  // For each arc, the edges of the input that it stands for.
  input_edges: Parallels,
}

pub fn Bundled.new(input: Puzzle) -> Bundled {
  var arc_of = List<u32>(), arcs = List<Arc>()
  for edge, first in first_edges(input) {
    arc_of.push(if first == edge { u32(arcs.size) } else { arc_of[first] })
    if first == edge { arcs.push(input.arcs[edge]) }
  }

  rows = Rows(arcs.size, input.all_edges(), edge => arc_of[edge], edge => input.arcs[edge].to)
  input_edges = Parallels { rows }
  items = match input.mode {
    :edges => input_edges.items(input)
    :nodes => input.items
  }

  whole = Puzzle { mode: input.mode, node_count: input.node_count, arcs, items }
  Bundled { input, whole, arc_of, input_edges }
}

// For each edge, the first in its bundle, which is itself if it's loose.
fn first_edges(puzzle: Puzzle) -> List<Size> {
  arcs = puzzle.arcs
  var firsts = puzzle.all_edges()
  outgoing = Rows(puzzle.node_count, firsts, edge => arcs[edge].from, edge => arcs[edge].to)

  // For each node, how many edges of one row lead to it, and the first of them.
  var counts = List.filled(puzzle.node_count, 0), earliest = List.filled(puzzle.node_count, u32(0))
  for node in 0..puzzle.node_count {
    row = outgoing.of(node)
    if row.size <= max_loose { continue }

    for link in row { counts[link.node] = 0 }
    for link in reverse row {
      counts[link.node] += 1
      earliest[link.node] = link.edge
    }

    for link in row {
      if counts[link.node] > max_loose { firsts[link.edge] = earliest[link.node] }
    }
  }

  firsts
}

// How many edges of the input an arc stands for.
pub fn Bundled.width(self, arc: Size) -> Size { @input_edges.of(arc).size }

// The item of the whole graph that stands for one of the input's.
pub fn Bundled.whole_item(self, input_item: Size) -> Size {
  if @whole.mode is :edges { @arc_of[input_item] } else { input_item }
}

// The items of the input that a draft of the whole graph removes.
pub fn Bundled.removed_input_items(self, draft: Draft) -> List<Size> {
  items = List.filled_by(@input.items.size, item => Size(item))
  items.filter(item => draft.is_removed[@whole_item(item)])
}

// The same with their loops, so this has to follow `putting_back.find_all_loops`.
pub fn Bundled.cuts(self, draft: Draft) -> List<Cut> {
  @removed_input_items(draft).map(index => Cut {
    index,
    restores: @input_edges.source_loop(@whole.mode, index, draft.loop_of(@whole_item(index))),
  })
}

// Turns packed loops of arcs into ones of the input, by using up each bundle's edges in turn.
pub type Splitter {
  // For each edge, how much of its weight no loop has taken yet. It's none if that's no limit.
  spare: List<Int?>,
  // For each arc, how many of its edges are used up.
  used_up: List<u32>,
}

pub fn Splitter.new(bundled: Bundled) -> Splitter {
  input = bundled.input
  Splitter {
    spare: match input.mode {
      :edges => input.items.map(item => if item.is_protected { none } else { Int(item.weight) })
      :nodes => List.filled(input.arcs.size, none)
    },
    used_up: List.filled(bundled.whole.arcs.size, u32(0)),
  }
}

// Moves as much as it can of a loop's amount to one loop of the input's edges. There has to be some
// left, and the arcs must have room for it.
pub fn Splitter.split_off(edit self, bundled: Bundled, edit packed: PackedLoop) -> PackedLoop {
  var edges = Loop(), amount = packed.amount
  edges.reserve(packed.edges.size)
  for arc in packed.edges {
    row = bundled.input_edges.of(arc)
    while @spare[row[@used_up[arc]].edge] == 0 { @used_up[arc] += 1 }
    edge = row[@used_up[arc]].edge
    edges.push(edge)
    if @spare[edge] is some(left) { amount = min(amount, left) }
  }

  for edge in edges {
    if edit @spare[edge] is some(left) { left -= amount }
  }

  packed.amount -= amount
  PackedLoop { edges, amount }
}
