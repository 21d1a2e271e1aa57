import ./helpers { unweighted }

fn search_from_0(puzzle: Puzzle, blocked_edge: Int) -> Outcome {
  links = Links(puzzle, _ => true)
  var search = Search(puzzle.node_count)
  search.find_loop(puzzle, links, 0, links.outgoing.of(0), link => link.edge != blocked_edge)
}

expect any_loop(unweighted(0, []), _ => true) is none
expect any_loop(unweighted(3, [(0, 1), (1, 2), (0, 2)]), _ => true) is none
expect any_loop(unweighted(2, [(0, 1), (1, 1)]), _ => true) == [1]
expect any_loop(unweighted(3, [(2, 0), (1, 2), (0, 1)]), _ => true) == [2, 1, 0]
expect any_loop(unweighted(3, [(2, 0), (1, 2), (0, 1)]), edge => edge != 1) is none

test "the shortest loop that may be followed is found" {
  puzzle = unweighted(4, [(0, 1), (1, 2), (2, 3), (3, 0), (1, 3)])
  expect search_from_0(puzzle, -1) == :found([0, 4, 3])
  expect search_from_0(puzzle, 4) == :found([0, 1, 2, 3])
}

test "a search that fails returns its smaller side" {
  ring = unweighted(6, [(0, 1), (1, 2), (2, 3), (3, 4), (4, 5), (5, 0)])
  expect search_from_0(ring, 2) == :dead_end([1, 2])
  expect search_from_0(ring, 4) == :no_way_in([0, 5])
}
