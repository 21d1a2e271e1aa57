// Shows for many cuts at once that they're needed, if each is on a loop through one node, a
// waypoint. Where the loops are long, many share a node, and a search for each would take quadratic
// time.
import ./links { Links, Rows }
import ./puzzle { Puzzle }

// What it has shown stays true as long as nothing more is removed.
pub type Waypoints {
  // For each item, the length of a loop that it's known to restore. There may be a shorter one.
  pub readonly lengths: List<Size?>,
}

pub fn Waypoints.new(puzzle: Puzzle) -> Waypoints {
  Waypoints { lengths: List.filled(puzzle.items.size, none) }
}

// This takes time for the whole graph. The node has to remain, and what remains must have no loop.
pub fn Waypoints.add(edit self, puzzle: Puzzle, links: Links, is_removed: [Bool], node: Size) {
  steps_to = distances(puzzle, links.incoming, is_removed, node)
  steps_from = distances(puzzle, links.outgoing, is_removed, node)
  for item, edit length in @lengths {
    if is_removed[item] and length is none {
      length = loop_length(puzzle, links, item, steps_to, steps_from)
    }
  }
}

// The length of the shortest loop that goes from this item to the waypoint and back.
fn loop_length(
  puzzle: Puzzle,
  links: Links,
  item: Size,
  steps_to: [Size?],
  steps_from: [Size?],
) -> Size? {
  if puzzle.mode is :edges {
    arc = puzzle.arcs[item]
    return 1 + (try steps_to[arc.to]) + (try steps_from[arc.from])
  }

  there = try links.outgoing.of(item).filter_map(link => steps_to[link.node]).min()
  back = try links.incoming.of(item).filter_map(link => steps_from[link.node]).min()
  2 + there + back
}

// For each node, the fewest links that lead there from `start` over what remains.
fn distances(puzzle: Puzzle, rows: Rows, is_removed: [Bool], start: Size) -> List<Size?> {
  var steps: List<Size?> = List.filled(puzzle.node_count, none), queue = Deque<(Size, Size)>()
  steps[start] = 0
  queue.push_back((start, 0))
  while queue.pop_front() is some((node, distance)) {
    for link in rows.of(node) {
      if steps[link.node] is not none or is_removed[link.item(puzzle.mode)] { continue }
      steps[link.node] = distance + 1
      queue.push_back((link.node, distance + 1))
    }
  }

  steps
}
