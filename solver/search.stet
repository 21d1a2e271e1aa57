// Finds short loops, by searching forward and backward from a node until the two sides meet.
//
// Many searches may pass through one hub, so none can afford to follow all of its links first. It
// gives a portion of them at each step, starting from the one that the last loop used.
import ./links { Link, Links, Rows }
import ./puzzle { Loop, Puzzle }

// Where a loop has to begin.
pub type Start = edge(Size) | node(Size)

// If there's no loop, one side has run out of nodes, and the outcome says which those were.
pub type Outcome =
  | found(Loop)
  | dead_end(List<Size>)   // All that the start leads to.
  | no_way_in(List<Size>)  // The node that the start leaves, and all that leads to it.

// Scratch space that's reused, so that a search takes time only for the nodes that it visits.
pub type Search { visits: List<Visit>, ahead: Side, behind: Side }

// The most links that are followed from one node in one step. A node that has more is a hub.
pub type Portion = Int where it >= 1

// Which side of which search last reached a node, and along which edge.
type Visit { mark: Int, edge: u32 }

// A node that's due to give its next portion of links, after the `given` that it has already.
type Turn { node: u32, given: u32 }

type Side {
  mark: Int,
  portion: Portion,
  // For each node, its edge on this side in the last loop that passed through it.
  bookmarks: List<u32>,
  // `turns[..taken]` are over, and `work` counts the links of all of `turns`.
  turns: List<Turn> = [],
  taken: Size = 0,
  work: Int = 0,
  // The links of the turns that were begun, in all searches so far.
  followed: Int = 0,
}

pub fn Search.new(node_count: Size, portion: Portion = 512) -> Search {
  Search {
    visits: List.filled(node_count, Visit { mark: 0, edge: 0 }),
    ahead: Side { mark: 1, portion, bookmarks: List.filled(node_count, u32(0)) },
    behind: Side { mark: 2, portion, bookmarks: List.filled(node_count, u32(0)) },
  }
}

// The start of the loops that an item is on.
pub fn Start.at(puzzle: Puzzle, item: Size) -> Start {
  if puzzle.mode is :edges { :edge(item) } else { :node(item) }
}

// Finds a loop that uses only links that pass `may_follow`. It's a shortest one unless the search
// meets a hub. The side with less work goes next, so a search that finds nothing costs about as
// much as its smaller side. `may_follow` can stop it by failing.
pub fn Search.find_loop<E>(
  edit self,
  puzzle: Puzzle,
  links: Links,
  start: Start,
  may_follow: fn(Link) -> Bool fails E,
) -> Outcome fails E {
  origin = match start {
    :edge(edge) => puzzle.arcs[edge].from
    :node(node) => node
  }

  @ahead.restart()
  @behind.restart()
  @behind.reach(edit @visits, links.incoming, Link { node: u32(origin), edge: 0 })

  var bridge: Size? = none
  if start is :edge(edge) {
    step = Link { node: u32(puzzle.arcs[edge].to), edge: u32(edge) }
    if not may_follow(step) { return :dead_end([]) }
    if step.node == origin { return :found([edge]) }
    @ahead.reach(edit @visits, links.outgoing, step)
  } else {
    @ahead.turns.push(Turn { node: u32(origin), given: 0 })
    bridge = @ahead.advance(edit @visits, links.outgoing, @behind.mark, none, may_follow)
  }

  // If any edge may be the first, the way back can get to one before the way ahead has tried it.
  goal: Size? = if start is :node(_) { origin } else { none }
  loop {
    if bridge is some(edge) {
      edges = @loop_over(puzzle, origin, edge)
      @bookmark(puzzle, edges)
      return :found(edges)
    }

    if @ahead.is_exhausted() {
      return :dead_end(@ahead.nodes().filter(node => node != origin))
    }

    if @behind.is_exhausted() { return :no_way_in(@behind.nodes()) }

    bridge = if @ahead.work <= @behind.work {
      @ahead.advance(edit @visits, links.outgoing, @behind.mark, none, may_follow)
    } else {
      @behind.advance(edit @visits, links.incoming, @ahead.mark, goal, may_follow)
    }
  }
}

// A measure of the time that all searches so far have taken.
pub fn Search.links_followed(self) -> Int { @ahead.followed + @behind.followed }

// Returns a loop among the edges that pass `is_included`, if they have one.
pub fn any_loop(puzzle: Puzzle, is_included: fn(Size) -> Bool) -> Loop? {
  links = Links(puzzle, is_included)
  var search = Search(puzzle.node_count)
  for node in 0..puzzle.node_count {
    if search.find_loop(puzzle, links, :node(node), _ => true) is :found(found) { return found }
  }

  none
}

// Joins the two sides' paths by the edge on which they met.
fn Search.loop_over(self, puzzle: Puzzle, origin: Size, bridge: Size) -> Loop {
  var edges: Loop = [bridge], node = puzzle.arcs[bridge].from
  while node != origin {
    edges.push(@visits[node].edge)
    node = puzzle.arcs[@visits[node].edge].from
  }

  edges.reverse()
  node = puzzle.arcs[bridge].to
  while node != origin {
    edges.push(@visits[node].edge)
    node = puzzle.arcs[@visits[node].edge].to
  }

  edges
}

fn Search.bookmark(edit self, puzzle: Puzzle, edges: Loop) {
  for edge in edges {
    @ahead.bookmarks[puzzle.arcs[edge].from] = u32(edge)
    @behind.bookmarks[puzzle.arcs[edge].to] = u32(edge)
  }
}

fn Side.restart(edit self) {
  @mark += 2
  @turns.clear()
  @taken = 0
  @work = 0
}

fn Side.is_exhausted(self) -> Bool { @taken == @turns.size }

fn Side.nodes(self) -> List<Size> {
  @turns.filter(turn => turn.given == 0).map(turn => Size(turn.node))
}

inline fn Side.reach(edit self, edit visits: [Visit], rows: Rows, link: Link) {
  visits[link.node] = Visit { mark: @mark, edge: link.edge }
  @add_turn(rows, Turn { node: link.node, given: 0 })
}

inline fn Side.add_turn(edit self, rows: Rows, turn: Turn) {
  @turns.push(turn)
  @work += min(rows.of(turn.node).size - turn.given, @portion)
}

// Goes one step further in every direction. Returns an edge that leads to the other side or to
// `goal`, if any.
fn Side.advance<E>(
  edit self,
  edit visits: [Visit],
  rows: Rows,
  other_mark: Int,
  goal: Size?,
  may_follow: fn(Link) -> Bool fails E,
) -> Size? fails E {
  end = @turns.size
  for at in @taken..end {
    portion = @take_turn(rows, @turns[at])
    @followed += portion.size
    for link in portion {
      mark = visits[link.node].mark
      is_goal = goal == link.node
      if (mark == @mark and not is_goal) or not may_follow(link) { continue }
      if mark == other_mark or is_goal { return link.edge }
      @reach(edit visits, rows, link)
    }
  }

  @taken = end
  none
}

// Returns the links for this turn, and adds another turn if that leaves some. A hub's go round its
// row from the bookmark, which skips those that earlier loops used up or had no use for.
inline fn Side.take_turn(edit self, rows: Rows, turn: Turn) -> [Link] {
  from rows

  row = rows.of(turn.node)
  if row.size <= @portion { return row }

  first = (row.partition_point(link => link.edge < @bookmarks[turn.node]) + turn.given) % row.size
  part = row[first..].first_items(min(row.size - turn.given, @portion))
  given = turn.given + u32(part.size)
  if given < row.size { @add_turn(rows, Turn { ..turn, given }) }
  part
}
