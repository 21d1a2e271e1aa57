// The edges into and out of each node. Those that lie on no loop are left out, so that no later
// step spends time on them or is tempted to cut one.
import graph
import ./puzzle { Arc, Mode, Puzzle }

// The most nodes, and the most edges, that the graph package takes.
pub const max_count = 1 << 30

// An edge, and the node at its far end.
pub data Link { node: u32, edge: u32 }

// A list of links for each node, in the order of their edges, stored end to end.
pub type Rows { starts: List<u32>, links: List<Link> }

pub data Links {
  outgoing: Rows,
  incoming: Rows,
  // Nodes that reach each other share a component. Any other edge leads to a lower one.
  components: List<u32>,
}

// Links up the graph that has just the edges which pass `is_included`.
pub fn Links.new(puzzle: Puzzle, is_included: fn(Size) -> Bool) -> Links {
  arcs = puzzle.arcs
  var edges = puzzle.all_edges().filter(edge => is_included(edge))
  pairs = edges.map(edge => (Int(arcs[edge].from), Int(arcs[edge].to)))
  whole =
    graph.Graph.from_edges(puzzle.node_count, pairs) else panic("the graph is within max_count")
  components = whole.strongly_connected_components().labels
  edges.retain(edge => components[arcs[edge].from] == components[arcs[edge].to])

  Links {
    outgoing: Rows(puzzle.node_count, edges, edge => arcs[edge].from, edge => arcs[edge].to),
    incoming: Rows(puzzle.node_count, edges, edge => arcs[edge].to, edge => arcs[edge].from),
    components,
  }
}

// The item that a search passes through by following this link, in either direction.
pub fn Link.item(self, mode: Mode) -> Size {
  match mode {
    :edges => @edge
    :nodes => @node
  }
}

pub fn Rows.new(
  count: Size,
  edges: [Size],
  row_of: fn(Size) -> Size,
  far_end: fn(Size) -> Size,
) -> Rows {
  // Each row is filled from its end, so its entry here finishes at its start.
  var starts = List.filled(count + 1, u32(0))
  for edge in edges { starts[row_of(edge)] += 1 }
  for row in 0..count { starts[row + 1] += starts[row] }

  var links = List.filled(edges.size, Link { node: 0, edge: 0 })
  for edge in reverse edges {
    row = row_of(edge)
    starts[row] -= 1
    links[starts[row]] = Link { node: u32(far_end(edge)), edge: u32(edge) }
  }

  Rows { starts, links }
}

// A row for each of the map's entries, in their order.
pub fn Rows.of_groups(groups: Map<Arc, List<Link>>) -> Rows {
  var starts = List.filled(groups.size + 1, u32(0)), links = List<Link>(), row = 0
  links.reserve(groups.size)
  for _, group in groups {
    links.extend(group)
    row += 1
    starts[row] = u32(links.size)
  }

  Rows { starts, links }
}

pub fn Rows.count(self) -> Size { @starts.size - 1 }

pub fn Rows.of(self, row: Size) -> [Link] { @links[@starts[row]..@starts[row + 1]] }

pub fn Links.has_self_loop(self, node: Size) -> Bool {
  @outgoing.of(node).any(link => link.node == node)
}

pub fn Links.degree(self, node: Size) -> Int { @outgoing.of(node).size + @incoming.of(node).size }
