import ./helpers { unweighted }
import ./puzzle { Arc }
import ./verify

fn search_from_0(puzzle: Puzzle, blocked_edge: Int) -> Outcome {
  links = Links(puzzle, _ => true)
  var search = Search(puzzle.node_count)
  search.find_loop(puzzle, links, :node(0), link => link.edge != blocked_edge)
}

expect any_loop(unweighted(0, []), _ => true) is none
expect any_loop(unweighted(3, [(0, 1), (1, 2), (0, 2)]), _ => true) is none
expect any_loop(unweighted(2, [(0, 1), (1, 1)]), _ => true) == [1]
expect any_loop(unweighted(3, [(2, 0), (1, 2), (0, 1)]), _ => true) == [2, 1, 0]
expect any_loop(unweighted(3, [(2, 0), (1, 2), (0, 1)]), edge => edge != 1) is none

test "the shortest loop that may be followed is found" {
  puzzle = unweighted(4, [(0, 1), (1, 2), (2, 3), (3, 0), (1, 3)])
  expect search_from_0(puzzle, -1) == :found([0, 4, 3])
  expect search_from_0(puzzle, 4) == :found([0, 1, 2, 3])
}

test "a search that fails returns its smaller side" {
  ring = unweighted(6, [(0, 1), (1, 2), (2, 3), (3, 4), (4, 5), (5, 0)])
  expect search_from_0(ring, 2) == :dead_end([1, 2])
  expect search_from_0(ring, 4) == :no_way_in([0, 5])
}

test "a hub's links are tried from the one that the last loop used" {
  star = unweighted(4, [(0, 1), (1, 0), (0, 2), (2, 0), (0, 3), (3, 0)])
  links = Links(star, _ => true)
  var search = Search(4, portion: 1)
  expect search.find_loop(star, links, :edge(2), _ => true) == :found([2, 3])
  expect search.find_loop(star, links, :node(0), _ => true) == :found([2, 3])
  expect search.find_loop(star, links, :node(0), link => link.node < 2) == :found([0, 1])
}

type Node = Int where 0 <= it < 6

// These nodes, and all that the arcs lead to from them, in order.
fn closure(nodes: [Size], arcs: [Arc]) -> List<Size> {
  var found = Set.of(nodes)
  for _ in 0..6 {
    found.extend(arcs.filter(arc => found.has(arc.from)).map(arc => arc.to))
  }

  found.keys().sorted()
}

// Most searches are kept off a third of the edges, and each leaves its bookmarks for the next.
test "hubs hide no loop, and a search that fails has seen the whole of one side" (
  pairs: List<(Node, Node)>,
  searches: List<(Bool, u8, u8)>,
) {
  // With this ring, every edge is on a loop, so the links have them all.
  ring = List.filled_by(6, node => (Size(node), Size((node + 1) % 6)))
  puzzle = unweighted(6, ring + pairs.map(((from, to)) => (Size(from), Size(to))))
  links = Links(puzzle, _ => true)
  edges = List.filled_by(puzzle.arcs.size, edge => Size(edge))
  var search = Search(6, portion: each(1, 2, 3, 512))

  for (is_edge, pick, blocked) in searches {
    chosen = pick % edges.size
    origin = puzzle.arcs[chosen].from
    open = edges.filter(edge => edge % 3 != blocked % 4)
    arcs = open.map(edge => puzzle.arcs[edge])
    firsts =
      open.filter(edge => if is_edge { edge == chosen } else { puzzle.arcs[edge].from == origin })
    ahead = closure(firsts.map(edge => puzzle.arcs[edge].to), arcs)

    start: Start = if is_edge { :edge(chosen) } else { :node(origin) }
    outcome = search.find_loop(puzzle, links, start, link => open.has(link.edge))
    expect (outcome is :found(_)) == ahead.has(origin)
    match outcome {
      :found(steps) => {
        expect verify.check_loop(puzzle, steps) and firsts.has(steps[0])
        expect steps.all(step => open.has(step))
        expect Set.of(steps.map(step => puzzle.arcs[step].from)).size == steps.size
      }
      :dead_end(nodes) => expect nodes.sorted() == ahead
      :no_way_in(nodes) => {
        reversed = arcs.map(arc => Arc { from: arc.to, to: arc.from })
        expect nodes.sorted() == closure([origin], reversed)
      }
    }
  }
}
