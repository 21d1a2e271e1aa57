type Node = Int where 0 <= it < 6

fn has_rising_ranks(lineup: Lineup) -> Bool {
  lineup.nodes().all(node => lineup.rank(lineup.before(node)) < lineup.rank(node))
}

expect Lineup([]).nodes() == []

test "moves agree with a plain list" (moves: List<(Node, Node?)>) {
  var model: List<Size> = [3, 1, 4, 0, 5, 2]
  var lineup = Lineup(model)
  for (node, anchor) in moves {
    lineup.move_after(node, anchor else lineup.front())
    if anchor != node {
      model.retain(other => other != node)
      model.insert((model.find_where(other => anchor == other) else -1) + 1, node)
    }

    expect lineup.nodes() == model and has_rising_ranks(lineup)
  }
}

test "ranks keep rising when one gap is split again and again" {
  var lineup = Lineup(List.filled_by(300, node => Size(node)))
  anchor = each(lineup.front(), 0, 150, 299)
  for step in 0..900 {
    lineup.move_after(step % 300, anchor)
    expect has_rising_ranks(lineup)
  }
}

test "nodes that move together keep their order" {
  var lineup = Lineup([0, 1, 2, 3, 4])
  lineup.move_all_after([2, 0], 3)
  expect lineup.nodes() == [1, 3, 0, 2, 4]
}
