import ./helpers { weighted }

fn improved(puzzle: Puzzle, order: [Size]) -> List<Size> {
  var lineup = Lineup(order)
  improve(puzzle, Links(puzzle, _ => true), edit lineup, _ => {})
  lineup.nodes()
}

test "a ring is turned until its lightest edge points backward" {
  expect improved(weighted(3, [(0, 1, 1), (1, 2, 5), (2, 0, 9)]), [0, 1, 2]) == [1, 2, 0]
}

test "no saving turns a protected edge backward" {
  var puzzle = weighted(2, [(0, 1, 1), (1, 0, 100)])
  expect improved(puzzle, [0, 1]) == [1, 0]
  puzzle.items[0].is_protected = true
  expect improved(puzzle, [0, 1]) == [0, 1]
}
