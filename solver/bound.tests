import ./helpers { weighted }

// Two loops, 0 1 and 0 2 3, which share their first edge.
fn two_loops() -> Puzzle { weighted(3, [(0, 1, 5), (1, 0, 3), (1, 2, 4), (2, 0, 4)]) }

fn both(first: Size, second: Size) -> List<PackedLoop> {
  [PackedLoop { edges: [0, 1], amount: first }, PackedLoop { edges: [0, 2, 3], amount: second }]
}

expect check_packing(two_loops(), [], 0)
expect check_packing(two_loops(), both(3, 2), 5)
expect not check_packing(two_loops(), both(3, 2), 6)
expect not check_packing(two_loops(), [PackedLoop { edges: [0, 2], amount: 1 }], 1)

test "only a protected edge may carry more than its weight" {
  var puzzle = two_loops()
  expect not check_packing(puzzle, both(3, 3), 6)
  puzzle.items[0].is_protected = true
  expect check_packing(puzzle, both(3, 4), 7)
}
