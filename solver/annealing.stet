// Simulated annealing: moves each node in turn to one of its better places, by chance. At first a
// move may make the cuts heavier, which gets out of orders that no single move improves.
//
// Its random numbers are the same on every call, so its answers are too.
import random
import ./best { Best }
import ./draft { Draft }
import ./lineup { top_rank }
import ./links { Link }
import ./meter { Meter }
import ./piece { Piece }
import ./placing { Pull }

// How much heavier a move may make the cuts at first, on average, as a share of an average cut. No
// one value suits every graph, so the rounds take turns.
const edge_heats = [0.15, 0.3, 0.0, 0.6]
const node_heats = [0.0, 0.1, 0.05, 0.25]

// A Lineup can only put a node right beside another. With plain ranks it can land anywhere between
// two neighbors, which leaves room for their own moves.
type Walk {
  ranks: List<Int>,
  // For each node, whether it's removed. None is when cutting edges.
  is_out: List<Bool>,
  rng: random.Rng,
  // Scratch space for the node that's being moved.
  pulls: List<Pull> = [],
  gaps: List<Gap> = [],
}

// The ranks between two neighbors, and the total price of the pulls that they go against.
type Gap { low: Int, high: Int, price: i128 }

// Starts from the best cuts, cools down over about this many steps, and keeps the outcome if it's
// lighter.
pub fn anneal(piece: Piece, round: Size, steps: Int, edit best: Best, edit meter: Meter) {
  puzzle = piece.puzzle
  meter.spend_on_sorting(puzzle.node_count + puzzle.arcs.size)
  var walk = Walk(piece, best.cuts, round)

  heats = if puzzle.mode is :edges { edge_heats } else { node_heats }
  first_heat = heats[round % heats.size] * F64(best.cost) / F64(best.cuts.size)
  start = meter.spent
  loop {
    progress = F64(meter.spent - start) / F64(steps)
    if progress >= 1.0 { break }

    // The last fifth is cold, so that it only moves downhill or on the level.
    heat = first_heat * max(0.0, 1.0 - progress / 0.8)
    for node in 0..puzzle.node_count {
      meter.spend_on_sorting(piece.links.degree(node))
      walk.move(piece, node, heat)
    }
  }

  // Finding the cuts' loops can take longer than all the moves, so it's only done for a sure gain.
  draft = walk.draft(piece)
  if draft.cost(puzzle) < best.cost { best.offer(piece, draft, edit meter) }
}

fn Walk.new(piece: Piece, cuts: [Size], seed: Size) -> Walk {
  count = piece.puzzle.node_count
  var is_removed = List.filled(piece.puzzle.items.size, false)
  for item in cuts { is_removed[item] = true }

  lineup = Draft.without(piece.puzzle, is_removed).lineup
  Walk {
    ranks: List.filled_by(count, node => lineup.rank(node)),
    is_out: if piece.puzzle.mode is :nodes { is_removed } else { List.filled(count, false) },
    rng: random.new(seed),
  }
}

fn Walk.draft(self, piece: Piece) -> Draft {
  nodes = List.filled_by(@ranks.size, node => Size(node))
  var draft = Draft(piece.puzzle, nodes.sorted_by(node => @ranks[node]))
  draft.is_removed = match piece.puzzle.mode {
    :edges => piece.puzzle.arcs.map(arc => @ranks[arc.to] <= @ranks[arc.from])
    :nodes => @is_out
  }

  draft
}

// When cutting edges, the node takes any place that's nearly its best. When cutting nodes, it takes
// a best one, and one that was removed only does so if it nearly outweighs what it pushes out.
fn Walk.move(edit self, piece: Piece, node: Size, heat: F64) {
  is_by_node = piece.puzzle.mode is :nodes
  if is_by_node and piece.links.has_self_loop(node) { return }

  @find_gaps(piece, node)
  least = @gaps.min_by(gap => gap.price)?.price else return

  // Two Ints add up to less than the price of anything protected, so no slack pays for that.
  slack = (-heat * (1.0 - @rng.float()).ln()).to_int_clamped(0, Int.max_value())
  if @is_out[node] and least - slack > piece.puzzle.items[node].weight { return }

  @gaps.retain(gap => gap.price <= if is_by_node { least } else { least + slack })
  gap = @gaps[@rng.below(@gaps.size)]
  @ranks[node] = @rng.between(gap.low + 1, gap.high - 1)
  if not is_by_node { return }

  @is_out[node] = false
  for pull in @pulls {
    if pull.is_against(@ranks[node]) { @is_out[pull.neighbor] = true }
  }
}

// Lists the gaps between a node's neighbors that have a rank to spare.
fn Walk.find_gaps(edit self, piece: Piece, node: Size) {
  @pulls.clear()
  @add_pulls(piece, node, piece.links.incoming.of(node), is_successor: false)
  var price: i128 = 0, low = 0
  for pull in @pulls { price += pull.price }
  @add_pulls(piece, node, piece.links.outgoing.of(node), is_successor: true)
  @pulls.sort_by(pull => pull.rank)

  @gaps.clear()
  for pull in @pulls {
    if pull.rank - low > 1 { @gaps.push(Gap { low, high: pull.rank, price }) }
    price += if pull.is_successor { pull.price } else { -pull.price }
    low = pull.rank
  }

  if top_rank - low > 1 { @gaps.push(Gap { low, high: top_rank, price }) }
}

fn Walk.add_pulls(edit self, piece: Piece, node: Size, row: [Link], is_successor: Bool) {
  for link in row {
    if link.node == node or @is_out[link.node] { continue }
    price = placing.price_of(piece.puzzle.items[link.item(piece.puzzle.mode)])
    @pulls.push(Pull { neighbor: link.node, rank: @ranks[link.node], is_successor, price })
  }
}
