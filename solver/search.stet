// Finds short loops, by searching forward and backward from a node until the two sides meet.
import ./links { Link, Links, Rows }
import ./puzzle { Loop, Puzzle }

// If there's no loop, one side has run out of nodes, and the outcome says which those were.
pub type Outcome =
  | found(Loop)
  | dead_end(List<Size>)   // All that the first steps lead to.
  | no_way_in(List<Size>)  // The origin, and all that leads to it.

// Scratch space that's reused, so that a search takes time only for the nodes that it visits.
pub type Search { visits: List<Visit>, ahead: Side, behind: Side }

// Which side of which search last reached a node, and along which edge.
type Visit { mark: Int, edge: u32 }

// `nodes[..expanded]` have had their links followed, and `work` counts the links of all of `nodes`.
type Side { mark: Int, nodes: List<Size> = [], expanded: Size = 0, work: Int = 0 }

pub fn Search.new(node_count: Size) -> Search {
  Search {
    visits: List.filled(node_count, Visit { mark: 0, edge: 0 }),
    ahead: Side { mark: 1 },
    behind: Side { mark: 2 },
  }
}

// Finds a shortest loop that leaves `origin` by one of `first_steps`, and uses only links
// that pass `may_follow`. The side with less work goes next, so a search that finds nothing costs
// about as much as its smaller side.
pub fn Search.find_loop(
  edit self,
  puzzle: Puzzle,
  links: Links,
  origin: Size,
  first_steps: [Link],
  may_follow: fn(Link) -> Bool,
) -> Outcome {
  @ahead.restart()
  @behind.restart()
  @behind.reach(edit @visits, links.incoming, Link { node: u32(origin), edge: 0 })
  for step in first_steps {
    if not may_follow(step) { continue }
    if step.node == origin { return :found([step.edge]) }
    if @visits[step.node].mark != @ahead.mark { @ahead.reach(edit @visits, links.outgoing, step) }
  }

  loop {
    if @ahead.is_exhausted() { return :dead_end(@ahead.nodes) }
    if @behind.is_exhausted() { return :no_way_in(@behind.nodes) }

    bridge = if @ahead.work <= @behind.work {
      @ahead.advance(edit @visits, links.outgoing, @behind.mark, may_follow)
    } else {
      @behind.advance(edit @visits, links.incoming, @ahead.mark, may_follow)
    }

    if bridge is some(edge) { return :found(@loop_over(puzzle, origin, edge)) }
  }
}

// Returns a loop among the edges that pass `is_included`, if they have one.
pub fn any_loop(puzzle: Puzzle, is_included: fn(Size) -> Bool) -> Loop? {
  links = Links(puzzle, is_included)
  var search = Search(puzzle.node_count)
  for node in 0..puzzle.node_count {
    steps = links.outgoing.of(node)
    if search.find_loop(puzzle, links, node, steps, _ => true) is :found(found) { return found }
  }

  none
}

// Joins the two sides' paths by the edge on which they met.
fn Search.loop_over(self, puzzle: Puzzle, origin: Size, bridge: Size) -> Loop {
  var edges: Loop = [bridge], node = puzzle.arcs[bridge].from
  while node != origin {
    edges.push(@visits[node].edge)
    node = puzzle.arcs[@visits[node].edge].from
  }

  edges.reverse()
  node = puzzle.arcs[bridge].to
  while node != origin {
    edges.push(@visits[node].edge)
    node = puzzle.arcs[@visits[node].edge].to
  }

  edges
}

fn Side.restart(edit self) {
  @mark += 2
  @nodes.clear()
  @expanded = 0
  @work = 0
}

fn Side.is_exhausted(self) -> Bool { @expanded == @nodes.size }

inline fn Side.reach(edit self, edit visits: [Visit], rows: Rows, link: Link) {
  visits[link.node] = Visit { mark: @mark, edge: link.edge }
  @nodes.push(link.node)
  @work += rows.of(link.node).size
}

// Goes one step further in every direction. Returns an edge that leads to the other side, if any.
fn Side.advance(
  edit self,
  edit visits: [Visit],
  rows: Rows,
  other_mark: Int,
  may_follow: fn(Link) -> Bool,
) -> Size? {
  end = @nodes.size
  for at in @expanded..end {
    for link in rows.of(@nodes[at]) {
      mark = visits[link.node].mark
      if mark == @mark or not may_follow(link) { continue }
      if mark == other_mark { return link.edge }
      @reach(edit visits, rows, link)
    }
  }

  @expanded = end
  none
}
