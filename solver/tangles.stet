// Splits a plan by tangle.
import ./links { Links }
import ./puzzle { PackedLoop, Puzzle, Tangle }

// `removed` has the items of the plan's cuts, in its order. A tangle is marked if its cost equals
// its bound.
pub fn list_tangles(
  puzzle: Puzzle,
  links: Links,
  removed: [Size],
  packing: [PackedLoop],
) -> List<Tangle<Size>> {
  // A component is a tangle if it has an edge of its own. This says where each is in the list.
  var places: List<Size?> = List.filled(puzzle.node_count, none), tangles = List<Tangle<Size>>()
  for arc in puzzle.arcs {
    component = links.components[arc.from]
    if component != links.components[arc.to] or places[component] is not none { continue }

    places[component] = tangles.size
    tangles.push(Tangle {
      nodes: [],
      cut_positions: [],
      cost: 0,
      lower_bound: 0,
      is_lightest: false,
    })
  }

  for node, component in links.components {
    if places[component] is some(place) { tangles[place].nodes.push(node) }
  }

  for position, item in removed {
    place = places[links.components[puzzle.origin_of(item)]] else panic("a cut is on a loop")
    tangles[place].cut_positions.push(position)
    tangles[place].cost += puzzle.items[item].weight
  }

  for packed in packing {
    node = puzzle.arcs[packed.edges[0]].from
    place = places[links.components[node]] else panic("a loop is in a tangle")
    tangles[place].lower_bound += packed.amount
  }

  for edit tangle in tangles { tangle.is_lightest = tangle.cost == tangle.lower_bound }
  tangles
}
