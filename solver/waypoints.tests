import random
import ./puzzle { Arc, Item, Mode }

// The fewest arcs that lead from one node to another, by trying every walk.
fn fewest_steps(arcs: [Arc], from: Size, to: Size) -> Int? {
  var reached: List<Size> = [from]
  for steps in 0..=12 {
    if reached.has(to) { return steps }
    reached = arcs.filter(arc => reached.has(arc.from)).map(arc => arc.to)
  }

  none
}

test "a waypoint gives the length of each cut's shortest loop through it" (seed: u64, mode: Mode) {
  // With this ring, every edge is on a loop, so the links have them all.
  var rng = random.new(seed)
  arcs = List.filled_by(12, from => Arc { from, to: (from + 1) % 12 })
    + List.filled_by(rng.below(15), _ => Arc { from: rng.below(12), to: rng.below(12) })
  items = List.filled(if mode is :edges { arcs.size } else { 12 }, Item {
    weight: 1,
    is_protected: false,
  })

  puzzle = Puzzle { mode, node_count: 12, arcs, items }

  // Whatever points backward is removed, and some more.
  var is_removed = items.map(_ => rng.below(8) == 0)
  for edge, arc in arcs {
    if arc.to <= arc.from { is_removed[puzzle.item_of(edge)] = true }
  }

  waypoint = rng.below(12)
  if mode is :nodes and is_removed[waypoint] { return }
  var waypoints = Waypoints(puzzle)
  waypoints.add(puzzle, Links(puzzle, _ => true), is_removed, waypoint)

  left = List
    .filled_by(arcs.size, edge => Size(edge))
    .filter(edge => not is_removed[puzzle.item_of(edge)])
    .map(edge => arcs[edge])
  for item, length in waypoints.lengths {
    var lengths = List<Int>()
    for edge, arc in arcs {
      if not is_removed[item] or puzzle.item_of(edge) != item { continue }
      there = fewest_steps(left, arc.to, waypoint) else continue
      back = fewest_steps(left, waypoint, arc.from) else continue
      lengths.push(1 + there + back)
    }

    expect length == lengths.min()
  }
}
