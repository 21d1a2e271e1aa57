// A real graph of this size takes tens of gigabytes, but here a node needs no memory.
fn loose_nodes(node_count: Size) -> Puzzle {
  Puzzle { mode: :edges, node_count, arcs: [], items: [] }
}

test "a graph may have 2^30 nodes, and no more" {
  expect refuse_if_too_big(loose_nodes(1 << 30)) succeeds
  expect solve(loose_nodes((1 << 30) + 1), 0, 0, []) fails :too_large
}

fn message(refusal: Refusal) -> Text { "{refusal}" }

test message {
  :protected_loop([1, 2]) => "the edges at [1, 2] form a loop, and all of them are protected"
  :pinned_loop([0])       => "the edges at [0] form a loop on which no node may be removed"
  :duplicate_node(3)      => "the node at 3 has the same name as an earlier one"
  :unknown_node(4)        => "the edge at 4 names a node that isn't listed"
  :too_heavy              => "the weights add up to more than 9223372036854775807"
  :too_large              => "there are more than 1073741824 edges or nodes"
}
