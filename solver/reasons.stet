// What a draft knows of the loop that makes each of its cuts necessary.
//
// Those loops can grow with the square of the graph, even if the plan's turn out to be short. So
// long ones are only kept within a budget, and any other is found again when it's wanted.
import ./puzzle { Loop, Puzzle }

// A loop of up to this many edges is always kept. The budget is as many for each edge of the graph.
const kept_length = 16

pub type Reason =
  | unknown                  // No loop has been found, or it was forgotten.
  | kept(Loop)               // It starts at the item. A later removal may have broken it.
  | dropped(Dropped)         // A search found a loop, and there was no room to keep it.
  | estimated(length: Size)  // A waypoint showed a loop this long. There may be a much shorter one.

// The length of a loop that wasn't kept, and the node halfway round it.
pub data Dropped { length: Size, halfway: Size }

// A reason for each item.
pub type Reasons { by_item: List<Reason>, kept_edges: Int, budget: Int }

pub fn Reason.length(self) -> Size? {
  match self {
    :unknown => none
    :kept(steps) => steps.size
    :dropped(dropped) => dropped.length
    :estimated(length) => length
  }
}

pub fn Reasons.new(puzzle: Puzzle) -> Reasons {
  Reasons {
    by_item: List.filled(puzzle.items.size, :unknown),
    kept_edges: 0,
    budget: kept_length * puzzle.arcs.size,
  }
}

pub fn Reasons.of(self, item: Size) -> read Reason { @by_item[item] }

// Whether the loops that are kept take up over half of the budget.
pub fn Reasons.is_crowded(self) -> Bool { @kept_edges > @budget / 2 }

// Takes note of a loop that a search has found, and keeps it if it's short or there's room.
pub fn Reasons.record(edit self, puzzle: Puzzle, item: Size, take steps: Loop) {
  @set(item, :unknown)  // The loop that it replaces makes room.
  if steps.size <= max(kept_length, @budget - @kept_edges) {
    @set(item, :kept(steps))
  } else {
    halfway = puzzle.arcs[steps[steps.size / 2]].from
    @set(item, :dropped(Dropped { length: steps.size, halfway }))
  }
}

// Unlike `record`, this keeps a loop even if that goes over the budget.
pub fn Reasons.set(edit self, item: Size, take reason: Reason) {
  if @by_item[item] is :kept(steps) { @kept_edges -= steps.size }
  if reason is :kept(steps) { @kept_edges += steps.size }
  @by_item[item] = reason
}
