// Runs the solver's steps in turn.
import ./accounts
import ./bound
import ./bundles { Bundled }
import ./draft { Draft }
import ./edge_order
import ./leading
import ./lightest
import ./links { Links, max_count }
import ./meter { Effort }
import ./node_order
import ./packing { pack_loops }
import ./putting_back { find_all_loops }
import ./puzzle { Loop, PackedLoop, Plan, Puzzle }
import ./recut
import ./search
import ./tangles { list_tangles }
import ./verify

pub type Refusal =
  | protected_loop(Loop)  // Every edge of this loop is protected.
  | pinned_loop(Loop)     // Every node on this loop is protected, or has a protected edge.
  | duplicate_node(Size)  // The node at this position has the name of an earlier one.
  | unknown_node(Size)    // The edge at this position names a node that wasn't listed.
  | too_heavy             // The weights of what may be removed add up to more than an Int holds.
  | too_large             // There are more than 2^30 edges or nodes.

Refusal is Shown {
  fn text(self) -> Text {
    match self {
      :protected_loop(edges) => "the edges at {edges} form a loop, and all of them are protected"
      :pinned_loop(edges) => "the edges at {edges} form a loop on which no node may be removed"
      :duplicate_node(index) => "the node at {index} has the same name as an earlier one"
      :unknown_node(index) => "the edge at {index} names a node that isn't listed"
      :too_heavy => "the weights add up to more than {Int.max_value()}"
      :too_large => "there are more than {max_count} edges or nodes"
    }
  }
}

pub fn solve(puzzle: Puzzle, packing_limit: Size, effort: Effort, leaders: [Size]) -> Plan<Size>
    fails Refusal {
  claim if succeeds { verify.are_right_cuts(puzzle, result.cuts, result.cost) }
  claim if succeeds {
    verify.is_right_order(puzzle, verify.indexes(result.cuts), result.order)
  }

  claim if succeeds { bound.is_lower_bound(puzzle, result.lower_bound) }
  claim if succeeds {
    bound.fits(puzzle, result.packing)
      and result.lower_bound == result.packing.sum(packed => packed.amount)
      and result.packing.sum(packed => packed.edges.size) <= packing_limit
  }

  claim if succeeds {
    accounts.adds_up(puzzle, result) and accounts.are_right_marks(result, effort > 0)
  }

  // The leaders play no part in choosing the cuts.
  claim if succeeds { result.cuts == propose(puzzle, packing_limit, effort).cuts }

  claim if fails :protected_loop(steps) { puzzle.mode is :edges and verify.is_stuck(puzzle, steps) }
  claim if fails :pinned_loop(steps) { puzzle.mode is :nodes and verify.is_stuck(puzzle, steps) }
  claim (fails :too_large) == is_too_large(puzzle)
  claim (fails :too_heavy) == (not is_too_large(puzzle) and total_stake(puzzle) > Int.max_value())
  claim never fails :duplicate_node(_) | :unknown_node(_)

  refuse_if_too_big(puzzle)
  refuse_if_stuck(puzzle)
  var plan = propose(puzzle, packing_limit, effort)
  if not leaders.is_empty() { plan.order = leading.led_order(puzzle, plan, leaders) }
  if not verify.check_cuts(puzzle, plan) { panic("the solver's cuts or order break a rule") }
  if not bound.check_packing(puzzle, plan.packing, plan.lower_bound) {
    panic("the solver's packing doesn't fit")
  }

  if not accounts.check_totals(puzzle, plan) or not accounts.check_marks(plan, effort > 0) {
    panic("the solver's tangles don't match its plan")
  }

  plan
}

// Only the packing's length is proved of these steps, so they can otherwise be changed freely.
// It's public for claims to name. Code should call `solve`, which checks the answer.
pub fn propose(input: Puzzle, packing_limit: Size, effort: Effort) -> Plan<Size> {
  claim result.packing.sum(packed => packed.edges.size) <= packing_limit

  bundled = Bundled(input)
  puzzle = bundled.whole
  links = Links(puzzle, _ => true)
  var draft = match puzzle.mode {
    :edges => edge_order.choose_cuts(puzzle, links)
    :nodes => node_order.choose_cuts(puzzle, links)
  }

  // What weighs 0 is used up even without a packing. Every limit goes on from the draft that a
  // limit of 0 ends with, so none can end up heavier.
  if puzzle.items.any(item => item.weight == 0 and not item.is_protected) {
    try_again(bundled, links, [], edit draft)
  }

  unpacked = draft.snapshot()
  packing = pack_loops(bundled, links, draft.shortest_first(), packing_limit)
  if not packing.is_empty() { try_again(bundled, links, packing, edit draft) }

  var tangles = list_tangles(input, links, bundled.removed_input_items(draft), packing)
  if effort > 0 {
    marks = lightest.search_tangles(bundled, links, tangles, unpacked, effort, edit draft)

    // The search may have changed the cuts, so the tangles are listed again.
    tangles = list_tangles(input, links, bundled.removed_input_items(draft), packing)
    for index, is_settled in marks {
      if is_settled { tangles[index].is_lightest = true }
    }
  }

  // The lineup is only right within each component, since the links leave out the other edges.
  var order = draft.lineup.nodes().sorted_by(node => -Int(links.components[node]))
  if puzzle.mode is :nodes { order.retain(node => not draft.is_removed[node]) }

  find_all_loops(puzzle, links, edit draft)
  cuts = bundled.cuts(draft)
  is_lightest = tangles.all(tangle => tangle.is_lightest)
  lower_bound = packing.sum(packed => packed.amount)
  Plan { cuts, cost: draft.cost(puzzle), lower_bound, packing, order, tangles, is_lightest }
}

// Tries cutting what this packing has used up instead. That never makes a tangle heavier.
fn try_again(bundled: Bundled, links: Links, packing: [PackedLoop], edit draft: Draft) {
  if not recut.lighten(bundled, links, packing, edit draft) { return }

  puzzle = bundled.whole
  match puzzle.mode {
    :edges => edge_order.polish(puzzle, links, edit draft)
    :nodes => node_order.polish(puzzle, links, edit draft)
  }
}

// Fails if there's a loop on which nothing may be removed.
pub fn refuse_if_stuck(puzzle: Puzzle) fails Refusal {
  claim if fails :protected_loop(steps) { puzzle.mode is :edges and verify.is_stuck(puzzle, steps) }
  claim if fails :pinned_loop(steps) { puzzle.mode is :nodes and verify.is_stuck(puzzle, steps) }

  found =
    search.any_loop(puzzle, edge => puzzle.items[puzzle.item_of(edge)].is_protected) else return
  if not verify.check_stuck(puzzle, found) { panic("the solver's reason for refusing is false") }
  match puzzle.mode {
    :edges => fail :protected_loop(found)
    :nodes => fail :pinned_loop(found)
  }
}

pub spec fn is_too_large(puzzle: Puzzle) -> Bool {
  puzzle.node_count > max_count or puzzle.arcs.size > max_count
}

pub spec fn total_stake(puzzle: Puzzle) -> Int {
  puzzle.items.sum(item => if item.is_protected { 0 } else { item.weight })
}

// After this, no sum of stakes can overflow.
fn refuse_if_too_big(puzzle: Puzzle) fails Refusal {
  claim (fails :too_large) == is_too_large(puzzle)
  claim (fails :too_heavy) == (not is_too_large(puzzle) and total_stake(puzzle) > Int.max_value())

  if puzzle.node_count > max_count or puzzle.arcs.size > max_count { fail :too_large }

  var total = 0
  for item in puzzle.items { total = total.checked_add(item.stake()) else fail :too_heavy }
}
