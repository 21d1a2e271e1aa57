import ./helpers { unweighted, weighted }

// Removes these edges, which have to be all that point backward in 0, 1, 2…, and then tidies up.
fn tidied(puzzle: Puzzle, removed: [Size]) -> Draft {
  var draft = Draft(puzzle, List.filled_by(puzzle.node_count, node => Size(node)))
  for edge in removed { draft.is_removed[edge] = true }
  _ = draft.put_back_needless(puzzle, Links(puzzle, _ => true))

  for edge, arc in puzzle.arcs {
    expect draft.is_removed[edge] or draft.lineup.rank(arc.from) < draft.lineup.rank(arc.to)
  }

  draft
}

test "of a ring that's cut three times, the heavier cuts are put back" {
  draft = tidied(weighted(4, [(3, 2, 7), (2, 1, 2), (1, 0, 5), (0, 3, 1)]), [0, 1, 2])
  expect draft.removed_items() == [1]
  expect draft.reasons[1] == [1, 2, 3, 0]
}

test "cuts that are all needed stay" {
  draft = tidied(unweighted(3, [(0, 1), (1, 2), (1, 0), (2, 0), (2, 2)]), [2, 3, 4])
  expect draft.removed_items() == [2, 3, 4]
  expect draft.reasons[2..] == [[2, 0], [3, 0, 1], [4]]
}
