// A second try at the cuts, among the items whose whole weight the packing has used up.
//
// Moving single nodes can't trade a heavy cut for light ones that are far from it. But a full
// packing uses up an item on every loop, and all those items together weigh no more than the lower
// bound times the length of its longest loop.
import ./bundles { Bundled }
import ./draft { Draft }
import ./lineup { Lineup }
import ./links { Links }
import ./putting_back { put_back_in_turn }
import ./puzzle { PackedLoop }

// Changes the draft in each component where the second try is lighter, and returns whether it did.
pub fn lighten(bundled: Bundled, links: Links, packing: [PackedLoop], edit draft: Draft) -> Bool {
  puzzle = bundled.whole
  if draft.cost(puzzle) == packing.sum(packed => packed.amount) { return false }

  other = second_try(bundled, links, packing, draft) else return false
  var savings = List.filled(puzzle.node_count, 0)
  for index, item in puzzle.items {
    edit saving = savings[links.components[puzzle.origin_of(index)]]
    if draft.is_removed[index] { saving += item.weight }
    if other.is_removed[index] { saving -= item.weight }
  }

  is_lighter = links.components.map(component => savings[component] > 0)
  if not is_lighter.has(true) { return false }

  // No link joins two components, so each can have its order and its cuts from either draft.
  unchanged = draft.lineup.nodes().filter(node => not is_lighter[node])
  draft.lineup = Lineup(unchanged + other.lineup.nodes().filter(node => is_lighter[node]))
  for item in 0..puzzle.items.size {
    if not is_lighter[puzzle.origin_of(item)] { continue }
    draft.set_item(item, other.is_removed[item], other.reasons.of(item))
  }

  true
}

// Removes all that's used up as well, and then puts back what it can, starting with the cuts that
// aren't. None of those stays removed, unless the packing stopped early. Returns none if there's
// nothing more to remove.
fn second_try(bundled: Bundled, links: Links, packing: [PackedLoop], first: Draft) -> Draft? {
  puzzle = bundled.whole
  var spare = puzzle.items.map(item => Int(item.weight))
  for packed in packing {
    for edge in packed.edges {
      spare[bundled.whole_item(bundled.input.item_of(edge))] -= packed.amount
    }
  }

  // Going by the links leaves out whatever is on no loop.
  var is_removed = copy first.is_removed
  for node in 0..puzzle.node_count {
    for link in links.outgoing.of(node) {
      item = puzzle.item_of(link.edge)
      if spare[item] == 0 and not puzzle.items[item].is_protected { is_removed[item] = true }
    }
  }

  if is_removed == first.is_removed { return none }

  var draft = Draft { ..first, is_removed }
  items = draft.removed_items().sorted_by(item => (spare[item] == 0, -puzzle.items[item].weight))
  _ = put_back_in_turn(puzzle, links, edit draft, items)
  draft
}
