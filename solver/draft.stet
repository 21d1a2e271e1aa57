// A set of cuts that leaves no loop, with an order that shows it and a reason for each cut.
import ./lineup { Lineup }
import ./links { Links }
import ./puzzle { Puzzle }
import ./reasons { Reason, Reasons }

// Every link that's left after the removals points forward in the lineup.
// An item that isn't removed may still have a reason, which may serve if it's removed again.
pub data Draft { lineup: Lineup, is_removed: List<Bool>, reasons: Reasons }

// The cuts that a draft once had, for a search to start from.
pub data Snapshot {
  // For each item, the length of its loop, or none if it wasn't cut.
  loop_lengths: List<Size?>,
}

// Nothing is marked as removed yet, so that's up to the caller.
pub fn Draft.new(puzzle: Puzzle, order: [Size]) -> Draft {
  Draft {
    lineup: Lineup(order),
    is_removed: List.filled(puzzle.items.size, false),
    reasons: Reasons(puzzle),
  }
}

// Lines up the nodes to suit these removals, which have to leave no loop.
pub fn Draft.without(puzzle: Puzzle, is_removed: [Bool]) -> Draft {
  components = Links(puzzle, edge => not is_removed[puzzle.item_of(edge)]).components
  var order = List.filled(puzzle.node_count, Size(0))
  for node, component in components { order[order.size - 1 - component] = node }

  Draft { ..Draft(puzzle, order), is_removed }
}

pub fn Draft.removed_items(self) -> List<Size> {
  var items = List<Size>()
  for item, is_removed in @is_removed {
    if is_removed { items.push(item) }
  }

  items
}

pub fn Draft.heaviest_first(self, puzzle: Puzzle) -> List<Size> {
  @removed_items().sorted_by(item => -puzzle.items[item].weight)
}

// Every cut has one once the needless ones have been put back. It may be an estimate.
pub fn Draft.loop_length(self, cut: Size) -> Size {
  @reasons.of(cut).length() else panic("the cut is known to be needed")
}

// Every cut has one after `putting_back.find_all_loops`.
pub fn Draft.loop_of(self, cut: Size) -> [Size] {
  :kept(steps) = @reasons.of(cut) else panic("the cut's loop was kept")
  steps
}

// The removed items, by the lengths of their loops.
pub fn Draft.shortest_first(self) -> List<Size> {
  @removed_items().sorted_by(item => @loop_length(item))
}

// The cuts as they are now, each of which has to be needed.
pub fn Draft.snapshot(self) -> Snapshot {
  var loop_lengths: List<Size?> = List.filled(@is_removed.size, none)
  for cut in @removed_items() { loop_lengths[cut] = @loop_length(cut) }
  Snapshot { loop_lengths }
}

pub fn Draft.cost(self, puzzle: Puzzle) -> Int {
  @removed_items().sum(item => puzzle.items[item].weight)
}

// Sets both whether an item is removed, and why.
pub fn Draft.set_item(edit self, item: Size, is_removed: Bool, take reason: Reason) {
  @is_removed[item] = is_removed
  @reasons.set(item, reason)
}

// Forgets the reasons of the items that aren't removed.
pub fn Draft.forget_spare_reasons(edit self) {
  for item, is_removed in @is_removed {
    if not is_removed { @reasons.set(item, :unknown) }
  }
}
