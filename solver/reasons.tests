import ./helpers { unweighted }

test "long loops are kept until the budget is used up, and short ones always are" {
  // The budget for a ring of 20 edges is 16 times round it.
  puzzle = unweighted(20, List.filled_by(20, node => (Size(node), Size((node + 1) % 20))))
  ring = puzzle.all_edges()
  var reasons = Reasons(puzzle)
  for item in 0..17 {
    expect reasons.is_crowded() == (item > 8)
    reasons.record(puzzle, item, ring)
  }

  expect reasons.of(15) == :kept(ring)
  expect reasons.of(16) == :dropped(Dropped { length: 20, halfway: 10 })

  // A loop can always take the place of one as long.
  reasons.record(puzzle, 15, ring)
  expect reasons.of(15) == :kept(ring)

  reasons.record(puzzle, 17, ring[..16])
  expect reasons.of(17) == :kept(ring[..16]) and reasons.kept_edges == 16 * 20 + 16
}
