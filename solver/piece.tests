import ./helpers { weighted }
import ./puzzle { Item }

// Nodes 1 and 3 are a tangle with parallel edges both ways, and 0 and 2 are another.
fn two_tangles() -> Puzzle {
  weighted(4, [(0, 2, 1), (3, 1, 2), (1, 3, 4), (2, 0, 1), (3, 1, 3), (1, 0, 9), (1, 3, 5)])
}

test "parallel edges are weighed together, and protected if one of them is" {
  var whole = two_tangles()
  whole.items[6].is_protected = true
  piece = Piece(Bundled(whole), Links(whole, _ => true), [1, 3])
  expect piece.puzzle.arcs == [Arc { from: 0, to: 1 }, Arc { from: 1, to: 0 }]
  expect piece.whole_items(0) == [2, 6] and piece.whole_items(1) == [1, 4]
  expect piece.puzzle.items[0].is_protected
  expect piece.puzzle.items[1] == Item { weight: 5, is_protected: false }
}

test "each parallel edge gets a loop of its own, and other tangles are left alone" {
  whole = two_tangles()
  piece = Piece(Bundled(whole), Links(whole, _ => true), [1, 3])
  var found = Draft(piece.puzzle, [0, 1])
  found.set_item(1, is_removed: true, reason: :kept([1, 0]))

  var draft = Draft(whole, [2, 3, 0, 1])
  for edge in [0, 2, 6] { draft.is_removed[edge] = true }
  piece.copy_back(found, edit draft)
  expect draft.removed_items() == [0, 1, 4] and draft.lineup.nodes() == [1, 3, 2, 0]
  expect draft.loop_of(1) == [1, 2] and draft.loop_of(4) == [4, 2]
}
