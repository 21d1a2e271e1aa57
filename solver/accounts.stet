// Checks that a plan's tangles account for all of it. The check is proved to pass only if they do.
import ./puzzle { Cut, Plan, Puzzle, Tangle }
import ./verify { weight_of }

pub spec fn times_listed(tangles: [Tangle<Size>], position: Int) -> Int {
  tangles.sum(tangle => tangle.cut_positions.count(listed => listed == position))
}

pub spec fn items_at(cuts: [Cut], positions: [Size]) -> [Size] {
  positions.map(position => if position < cuts.size { cuts[position].index } else { 0 })
}

pub spec fn adds_up(puzzle: Puzzle, plan: Plan<Size>) -> Bool {
  (every position in 0..plan.cuts.size { times_listed(plan.tangles, position) == 1 })
    and (every tangle in plan.tangles {
      (every position in tangle.cut_positions { position < plan.cuts.size })
        and tangle.cost == weight_of(puzzle, items_at(plan.cuts, tangle.cut_positions))
    })
    and plan.cost == plan.tangles.sum(tangle => tangle.cost)
    and plan.lower_bound == plan.tangles.sum(tangle => tangle.lower_bound)
}

// A cost that equals the bound earns a mark, and without a search nothing else does.
pub spec fn are_right_marks(plan: Plan<Size>, was_searched: Bool) -> Bool {
  plan.is_lightest == plan.tangles.all(tangle => tangle.is_lightest)
    and (every tangle in plan.tangles {
      if tangle.cost == tangle.lower_bound {
        tangle.is_lightest
      } else {
        was_searched or not tangle.is_lightest
      }
    })
}

pub fn check_totals(puzzle: Puzzle, plan: Plan<Size>) -> Bool {
  claim if result { adds_up(puzzle, plan) }

  plan.tangles.all(tangle => check_cost(puzzle, plan.cuts, tangle))
    and tally(plan.tangles, plan.cuts.size).all(count => count == 1)
    and plan.cost == plan.tangles.sum(tangle => tangle.cost)
    and plan.lower_bound == plan.tangles.sum(tangle => tangle.lower_bound)
}

pub fn check_marks(plan: Plan<Size>, was_searched: Bool) -> Bool {
  claim result == are_right_marks(plan, was_searched)

  plan.is_lightest == plan.tangles.all(tangle => tangle.is_lightest)
    and plan.tangles.all(tangle => {
      if tangle.cost == tangle.lower_bound {
        tangle.is_lightest
      } else {
        was_searched or not tangle.is_lightest
      }
    })
}

fn check_cost(puzzle: Puzzle, cuts: [Cut], tangle: Tangle<Size>) -> Bool {
  claim if result {
    (every position in tangle.cut_positions { position < cuts.size })
      and tangle.cost == weight_of(puzzle, items_at(cuts, tangle.cut_positions))
  }

  if tangle.cut_positions.any(position => position >= cuts.size) { return false }
  items = tangle.cut_positions.map(position => cuts[position].index)
  items.all(item => item < puzzle.items.size)
    and tangle.cost == items.sum(item => puzzle.items[item].weight)
}

// How often each cut is listed.
fn tally(tangles: [Tangle<Size>], cut_count: Size) -> List<Int> {
  claim result.size == cut_count
  claim every position in 0..cut_count { result[position] == times_listed(tangles, position) }

  var counts = List.filled(cut_count, 0)
  for tangle in tangles { count_each(tangle.cut_positions, edit counts) }

  counts
}

fn count_each(positions: [Size], edit counts: [Int]) {
  claim every position in 0..counts.size {
    counts[position] == (old counts)[position] + positions.count(listed => listed == position)
  }

  for position in positions { counts[position] += 1 }
}
