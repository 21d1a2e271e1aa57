import ./helpers { unweighted, weighted }

// Removes these edges, which have to be all that point backward in 0, 1, 2…, and then tidies up.
fn tidied(puzzle: Puzzle, removed: [Size]) -> Draft {
  var draft = Draft(puzzle, List.filled_by(puzzle.node_count, node => Size(node)))
  for edge in removed { draft.is_removed[edge] = true }
  _ = put_back_needless(puzzle, Links(puzzle, _ => true), edit draft)

  for edge, arc in puzzle.arcs {
    expect draft.is_removed[edge] or draft.lineup.rank(arc.from) < draft.lineup.rank(arc.to)
  }

  draft
}

test "of a ring that's cut three times, the heavier cuts are put back" {
  draft = tidied(weighted(4, [(3, 2, 7), (2, 1, 2), (1, 0, 5), (0, 3, 1)]), [0, 1, 2])
  expect draft.removed_items() == [1]
  expect draft.loop_of(1) == [1, 2, 3, 0]
}

test "cuts that are all needed stay" {
  draft = tidied(unweighted(3, [(0, 1), (1, 2), (1, 0), (2, 0), (2, 2)]), [2, 3, 4])
  expect draft.removed_items() == [2, 3, 4]
  expect draft.removed_items().map(cut => copy draft.loop_of(cut)) == [[2, 0], [3, 0, 1], [4]]
}

test "loops that are too long to keep are counted, and found again for the plan" {
  // A chain whose nodes all lead back to the first.
  chain = List.filled_by(200, at => (Size(at), Size(at + 1)))
  puzzle = unweighted(201, chain + chain.map(((_, to)) => (to, Size(0))))
  cuts = List.filled_by(200, at => Size(200 + at))
  var draft = tidied(puzzle, cuts)
  expect draft.removed_items() == cuts and cuts.all(cut => draft.loop_length(cut) == cut - 198)
  expect cuts.sum(cut => if draft.reasons.of(cut) is :kept(steps) { steps.size } else { 0 })
    <= 16 * 400

  find_all_loops(puzzle, Links(puzzle, _ => true), edit draft)
  for cut in cuts {
    expect draft.loop_of(cut) == [cut] + List.filled_by(cut - 199, edge => Size(edge))
  }
}

test "a cut that has a short loop isn't given the length of one through a waypoint" {
  // The same chain, with a last cut that also has a loop of two edges.
  chain = List.filled_by(2_000, at => (Size(at), Size(at + 1)))
  puzzle = unweighted(
    2_002,
    chain + chain.map(((_, to)) => (to, Size(0))) + [(2_000, 2_001), (2_001, 0), (0, 2_001)],
  )
  draft = tidied(puzzle, List.filled_by(2_000, at => Size(2_000 + at)) + [4_001])
  expect draft.reasons.of(3_999) == :estimated(2_001) and draft.loop_of(4_001) == [4_001, 4_002]
}
