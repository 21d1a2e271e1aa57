// No packing limit may give a heavier plan than a limit of 0 at the same effort.
import cyclebreaker { Edge, cut_edges, cut_nodes }
import ./helpers { edge, node }

fn link(ends: Str, weight: Size = 1) -> Edge<Text> { edge(ends[..1], ends[1..], weight) }

test "a node that weighs 0 doesn't let the packing make the plan heavier" {
  nodes = [
    node("a", 9),
    node("b", 4),
    node("c", 8),
    node("d", 0),
    node("e", 9),
    node("f", 4),
    node("g", 8),
    node("h", 8),
  ]

  edges = "cb ch ac ec fd da eh ga cf be hg he".words().map(ends => link(ends))
  expect cut_nodes(nodes, edges, packing_limit: 0).cost == 12
  expect cut_nodes(nodes, edges).cost == 12
}

test "nor does an edge that weighs 0" {
  edges = [
    link("eb", 4),
    link("ca", 8),
    link("eg", 5),
    link("df", 5),
    link("cg", 1),
    link("fc", 1),
    link("ab", 9),
    link("gd", 2),
    link("cf", 0),
    link("fb", 1),
    link("bd", 5),
    link("de", 8),
  ]

  expect cut_edges(edges, packing_limit: 0).cost == 7
  expect cut_edges(edges).cost == 7
}
