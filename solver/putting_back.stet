// Puts back the cuts of a draft that aren't needed, and finds a reason for each of the rest.
import ./draft { Draft }
import ./links { Links }
import ./puzzle { Loop, Puzzle }
import ./search { Search, Start }
import ./waypoints { Waypoints }

// The most links to try for a shorter loop, once a waypoint has shown that a cut is needed.
const brief_search = 500

type NoShortLoop {}

// Puts back each item that brings no loop with it, heaviest first. Putting one back breaks no
// other's reason, so one pass is enough. Returns whether any was put back.
pub fn put_back_needless(puzzle: Puzzle, links: Links, edit draft: Draft) -> Bool {
  put_back_in_turn(puzzle, links, edit draft, draft.heaviest_first(puzzle))
}

// The same, but in this order. `cuts` has each of the removed items.
pub fn put_back_in_turn(puzzle: Puzzle, links: Links, edit draft: Draft, cuts: [Size]) -> Bool {
  if draft.reasons.is_crowded() { draft.forget_spare_reasons() }

  var search = Search(puzzle.node_count), waypoints = Waypoints(puzzle)
  var has_changed = false, followed_before = 0
  for item in cuts {
    if waypoints.lengths[item] is some(length) {
      renew_reason(puzzle, links, edit draft, edit search, item, length)
    } else if try_put_back(puzzle, links, edit draft, edit search, item) {
      has_changed = true
    } else if draft.reasons.of(item) is :dropped(dropped) {
      // A waypoint may show nothing, so it waits until the searches have taken as long as it will.
      followed = search.links_followed()
      if followed - followed_before >= puzzle.node_count + puzzle.arcs.size {
        waypoints.add(puzzle, links, draft.is_removed, dropped.halfway)
        followed_before = followed
      }
    }
  }

  has_changed
}

// Puts back one removed item and returns true, or else gives it a reason that's kept or dropped.
pub fn try_put_back(
  puzzle: Puzzle,
  links: Links,
  edit draft: Draft,
  edit search: Search,
  item: Size,
) -> Bool {
  draft.is_removed[item] = false
  if not has_intact_loop(puzzle, draft, item) {
    steps = make_room(puzzle, links, edit draft, edit search, item) else {
      draft.reasons.set(item, :unknown)
      return true
    }

    draft.reasons.record(puzzle, item, steps)
  }

  draft.is_removed[item] = true
  false
}

// Finds the loops that weren't kept, and keeps them all. So it's only for cuts that go into the
// plan, each of which has to be needed.
pub fn find_all_loops(puzzle: Puzzle, links: Links, edit draft: Draft) {
  var search = Search(puzzle.node_count)
  for item in draft.removed_items().filter(item => draft.reasons.of(item) is not :kept(_)) {
    draft.is_removed[item] = false
    steps =
      make_room(puzzle, links, edit draft, edit search, item) else panic("every cut is needed")
    draft.set_item(item, is_removed: true, reason: :kept(steps))
  }
}

// This is for a cut that's known to restore a loop of this length. The packing goes by the lengths,
// so it's still worth knowing if there's a short one too.
fn renew_reason(
  puzzle: Puzzle,
  links: Links,
  edit draft: Draft,
  edit search: Search,
  item: Size,
  length: Size,
) {
  draft.is_removed[item] = false
  if not has_intact_loop(puzzle, draft, item) {
    match take find_short_loop(puzzle, links, draft, edit search, item) {
      some(steps) => draft.reasons.record(puzzle, item, steps)
      none => draft.reasons.set(item, :estimated(length))
    }
  }

  draft.is_removed[item] = true
}

// Returns none if a brief search doesn't find the loop.
fn find_short_loop(
  puzzle: Puzzle,
  links: Links,
  draft: Draft,
  edit search: Search,
  item: Size,
) -> Loop? {
  var links_tried = 0
  outcome = search.find_loop(puzzle, links, Start.at(puzzle, item), link => {
    links_tried += 1
    if links_tried > brief_search { fail NoShortLoop {} }
    not draft.is_removed[link.item(puzzle.mode)]
  }) catch NoShortLoop(_) {
    return none
  }

  :found(steps) = take outcome else panic("a waypoint has shown that there's a loop")
  steps
}

// Whether an item's loop was kept, and nothing on it is removed.
fn has_intact_loop(puzzle: Puzzle, draft: Draft, item: Size) -> Bool {
  draft.reasons.of(item) is :kept(steps)
    and steps.all(edge => not draft.is_removed[puzzle.item_of(edge)])
}

// Reorders the lineup so that an item that has just been put back points forward, or else returns
// the loop that makes that impossible.
fn make_room(
  puzzle: Puzzle,
  links: Links,
  edit draft: Draft,
  edit search: Search,
  item: Size,
) -> Loop? {
  origin = puzzle.origin_of(item)
  if puzzle.mode is :nodes { move_behind_sources(links, edit draft, origin) }

  earliest = try earliest_target(puzzle, links, draft, item)
  low = draft.lineup.rank(earliest)
  high = draft.lineup.rank(origin)
  if high < low { return none }

  // All the other edges point forward, so a way back to the origin stays between those two ranks.
  outcome = search.find_loop(puzzle, links, Start.at(puzzle, item), link => {
    low <= draft.lineup.rank(link.node) <= high and not draft.is_removed[link.item(puzzle.mode)]
  })

  match take outcome {
    :found(steps) => return steps
    :dead_end(nodes) => draft.lineup.move_all_after(nodes, origin)
    :no_way_in(nodes) => draft.lineup.move_all_after(nodes, draft.lineup.before(earliest))
  }

  none
}

// Of the nodes that remain and that an item leads to, the first in the lineup.
fn earliest_target(puzzle: Puzzle, links: Links, draft: Draft, item: Size) -> Size? {
  if puzzle.mode is :edges { return puzzle.arcs[item].to }

  targets = links.outgoing.of(item).filter(link => not draft.is_removed[link.node])
  earliest = try targets.min_by(link => draft.lineup.rank(link.node))
  earliest.node
}

// Moves a node so that all the edges that still come into it point forward.
fn move_behind_sources(links: Links, edit draft: Draft, node: Size) {
  sources =
    links.incoming.of(node).filter(link => link.node != node and not draft.is_removed[link.node])
  last = sources.max_by(link => draft.lineup.rank(link.node))
  draft.lineup.move_after(node, if last is some(link) { link.node } else { draft.lineup.front() })
}
