// A set of cuts that leaves no loop, and the step that puts back the ones that aren't needed.
import ./lineup { Lineup }
import ./links { Links }
import ./meter { Meter, OutOfEffort }
import ./puzzle { Loop, Puzzle }
import ./reasons { Reason, Reasons }
import ./search { Search, Start }
import ./waypoints { Waypoints }

// The most links to try for a shorter loop, once a waypoint has shown that a cut is needed.
const brief_search = 500

// Every link that's left after the removals points forward in the lineup.
// An item that isn't removed may still have a reason, which may serve if it's removed again.
pub data Draft { lineup: Lineup, is_removed: List<Bool>, reasons: Reasons }

// Nothing is marked as removed yet, so that's up to the caller.
pub fn Draft.new(puzzle: Puzzle, order: [Size]) -> Draft {
  Draft {
    lineup: Lineup(order),
    is_removed: List.filled(puzzle.items.size, false),
    reasons: Reasons(puzzle),
  }
}

// Lines up the nodes to suit these removals, which have to leave no loop.
pub fn Draft.without(puzzle: Puzzle, is_removed: [Bool]) -> Draft {
  components = Links(puzzle, edge => not is_removed[puzzle.item_of(edge)]).components
  var order = List.filled(puzzle.node_count, Size(0))
  for node, component in components { order[order.size - 1 - component] = node }

  Draft { ..Draft(puzzle, order), is_removed }
}

pub fn Draft.removed_items(self) -> List<Size> {
  var items = List<Size>()
  for item, is_removed in @is_removed {
    if is_removed { items.push(item) }
  }

  items
}

pub fn Draft.heaviest_first(self, puzzle: Puzzle) -> List<Size> {
  @removed_items().sorted_by(item => -puzzle.items[item].weight)
}

// Every cut has one once the needless ones have been put back. It may be an estimate.
pub fn Draft.loop_length(self, cut: Size) -> Size {
  @reasons.of(cut).length() else panic("the cut is known to be needed")
}

// Every cut has one after `find_all_reasons`.
pub fn Draft.loop_of(self, cut: Size) -> [Size] {
  :kept(steps) = @reasons.of(cut) else panic("the cut's loop was kept")
  steps
}

// The removed items, by the lengths of their loops.
pub fn Draft.shortest_first(self) -> List<Size> {
  @removed_items().sorted_by(item => @loop_length(item))
}

// For each item, the length of its loop if it's removed, and else 0.
pub fn Draft.loop_lengths(self) -> List<Size> {
  List.filled_by(@is_removed.size, item => if @is_removed[item] { @loop_length(item) } else { 0 })
}

pub fn Draft.cost(self, puzzle: Puzzle) -> Int {
  @removed_items().sum(item => puzzle.items[item].weight)
}

// Sets both whether an item is removed, and why.
pub fn Draft.set_item(edit self, item: Size, is_removed: Bool, take reason: Reason) {
  @is_removed[item] = is_removed
  @reasons.set(item, reason)
}

// Forgets the reasons of the items that aren't removed.
pub fn Draft.forget_spare_reasons(edit self) {
  for item, is_removed in @is_removed {
    if not is_removed { @reasons.set(item, :unknown) }
  }
}

// Finds the loops that weren't kept, and keeps them all. So it's only for cuts that go into the
// plan, each of which has to be needed.
pub fn Draft.find_all_reasons(edit self, puzzle: Puzzle, links: Links) {
  var search = Search(puzzle.node_count)
  for item in @removed_items().filter(item => @reasons.of(item) is not :kept(_)) {
    @is_removed[item] = false
    steps = @make_room(puzzle, links, edit search, item) else panic("every cut is needed")
    @set_item(item, is_removed: true, reason: :kept(steps))
  }
}

// Puts back each item that brings no loop with it, heaviest first, and finds a reason for each of
// the rest. Putting one back breaks no other's reason, so one pass is enough. Returns whether any
// was put back.
pub fn Draft.put_back_needless(edit self, puzzle: Puzzle, links: Links) -> Bool {
  @put_back(puzzle, links, @heaviest_first(puzzle))
}

// The same, for just these removed items and in this order.
pub fn Draft.put_back(edit self, puzzle: Puzzle, links: Links, items: [Size]) -> Bool {
  if @reasons.is_crowded() { @forget_spare_reasons() }

  var search = Search(puzzle.node_count), waypoints = Waypoints(puzzle)
  var has_changed = false, followed_before = 0
  for item in items {
    if waypoints.lengths[item] is some(length) {
      @renew_reason(puzzle, links, edit search, item, length)
    } else if @try_put_back(puzzle, links, edit search, item) {
      has_changed = true
    } else if @reasons.of(item) is :dropped(dropped) {
      // A waypoint may show nothing, so it waits until the searches have taken as long as it will.
      followed = search.links_followed()
      if followed - followed_before >= puzzle.node_count + puzzle.arcs.size {
        waypoints.add(puzzle, links, @is_removed, dropped.halfway)
        followed_before = followed
      }
    }
  }

  has_changed
}

// Puts back one removed item and returns true, or else gives it a reason that's kept or dropped.
pub fn Draft.try_put_back(
  edit self,
  puzzle: Puzzle,
  links: Links,
  edit search: Search,
  item: Size,
) -> Bool {
  @is_removed[item] = false
  if not @has_intact_loop(puzzle, item) {
    steps = @make_room(puzzle, links, edit search, item) else {
      @reasons.set(item, :unknown)
      return true
    }

    @reasons.record(puzzle, item, steps)
  }

  @is_removed[item] = true
  false
}

// This is for a cut that's known to restore a loop of this length. The packing goes by the lengths,
// so it's still worth knowing if there's a short one too.
fn Draft.renew_reason(
  edit self,
  puzzle: Puzzle,
  links: Links,
  edit search: Search,
  item: Size,
  length: Size,
) {
  @is_removed[item] = false
  if not @has_intact_loop(puzzle, item) {
    match take @find_short_loop(puzzle, links, edit search, item) {
      some(steps) => @reasons.record(puzzle, item, steps)
      none => @reasons.set(item, :estimated(length))
    }
  }

  @is_removed[item] = true
}

fn Draft.find_short_loop(
  self,
  puzzle: Puzzle,
  links: Links,
  edit search: Search,
  item: Size,
) -> Loop? {
  var meter = Meter(brief_search)
  outcome = search.find_loop(puzzle, links, Start.at(puzzle, item), link => {
    meter.spend(1)
    not @is_removed[link.item(puzzle.mode)]
  }) catch OutOfEffort(_) {
    return none
  }

  :found(reason) = take outcome else panic("a waypoint has shown that there's a loop")
  reason
}

// Whether an item's loop was kept, and nothing on it is removed.
fn Draft.has_intact_loop(self, puzzle: Puzzle, item: Size) -> Bool {
  @reasons.of(item) is :kept(steps) and steps.all(edge => not @is_removed[puzzle.item_of(edge)])
}

// Reorders the lineup so that an item that has just been put back points forward, or else returns
// the loop that makes that impossible.
fn Draft.make_room(
  edit self,
  puzzle: Puzzle,
  links: Links,
  edit search: Search,
  item: Size,
) -> Loop? {
  origin = puzzle.origin_of(item)
  if puzzle.mode is :nodes { @move_behind_sources(links, origin) }

  earliest = try @earliest_target(puzzle, links, item)
  low = @lineup.rank(earliest)
  high = @lineup.rank(origin)
  if high < low { return none }

  // All the other edges point forward, so a way back to the origin stays between those two ranks.
  outcome = search.find_loop(puzzle, links, Start.at(puzzle, item), link => {
    low <= @lineup.rank(link.node) <= high and not @is_removed[link.item(puzzle.mode)]
  })

  match take outcome {
    :found(reason) => return reason
    :dead_end(nodes) => @lineup.move_all_after(nodes, origin)
    :no_way_in(nodes) => @lineup.move_all_after(nodes, @lineup.before(earliest))
  }

  none
}

// Of the nodes that remain and that an item leads to, the first in the lineup.
fn Draft.earliest_target(self, puzzle: Puzzle, links: Links, item: Size) -> Size? {
  if puzzle.mode is :edges { return puzzle.arcs[item].to }

  targets = links.outgoing.of(item).filter(link => not @is_removed[link.node])
  earliest = try targets.min_by(link => @lineup.rank(link.node))
  earliest.node
}

// Moves a node so that all the edges that still come into it point forward.
fn Draft.move_behind_sources(edit self, links: Links, node: Size) {
  sources = links.incoming.of(node).filter(link => link.node != node and not @is_removed[link.node])
  last = sources.max_by(link => @lineup.rank(link.node))
  @lineup.move_after(node, if last is some(link) { link.node } else { @lineup.front() })
}
