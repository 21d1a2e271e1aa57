import ./helpers { unweighted }
import ./puzzle { Item }

// Node 0 is on one loop with 1 and another with 2, and is the one that's removed at first.
fn removed_after_moves(weights: [Size], protected_node: Int = -1) -> List<Size> {
  items =
    List.filled_by(3, node => Item { weight: weights[node], is_protected: node == protected_node })
  puzzle = Puzzle { ..unweighted(3, [(0, 1), (0, 1), (1, 0), (0, 2), (2, 0)]), mode: :nodes, items }
  var draft = Draft(puzzle, [0, 1, 2])
  draft.is_removed[0] = true
  improve(puzzle, Links(puzzle, _ => true), edit draft)
  draft.removed_items()
}

test "a node comes back if the neighbors in its way weigh less" {
  expect removed_after_moves([5, 2, 2]) == [1, 2]
  expect removed_after_moves([3, 2, 2]) == [0]
}

test "a protected neighbor never makes way" {
  expect removed_after_moves([5, 2, 2], protected_node: 2) == [0]
}
