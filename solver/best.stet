// The lightest cuts that a search of one tangle has found so far.
//
// Cuts only get here once they're fit for a plan, and the search has paid to find all their loops.
// So it can be stopped at any point, and leaves nothing to do that could change the cost, or take
// longer than it has already.
import ./draft { Draft, Snapshot }
import ./edge_order
import ./meter { Meter }
import ./piece { Piece }
import ./putting_back { try_put_back }
import ./search { Search }

// A plan lists every cut's loop, which can take memory that grows with the square of the graph. So
// a search may only lengthen a tangle's loops by this many edges in all, at 8 bytes each, and by 20
// more for each of its edges. No tangle that `thorough` promises to settle can need more.
const extra_length = 20_000_000

type TooLong {}

pub type Best {
  // Those with short loops come first.
  pub readonly cuts: List<Size>,
  pub readonly cost: Int,
  // The steps that had been spent by then.
  pub readonly found_at: Int,
  // This is none as long as the cuts are the ones that the search started with.
  pub readonly draft: Draft?,
  // The most edges that the cuts' loops may have between them, in the whole graph.
  max_length: Int,
}

// `start` has the cuts of the whole graph, and those in this piece are the best so far.
pub fn Best.new(piece: Piece, start: Snapshot) -> Best {
  var cuts = List<(Size, Size)>()
  for item in 0..piece.puzzle.items.size {
    if start.loop_lengths[piece.first_whole_item(item)] is some(length) {
      cuts.push((item, length))
    }
  }

  total_length = cuts.sum(((item, length)) => length * piece.cut_count(item))
  Best {
    cuts: cuts.sorted_by(((_, length)) => length).map(((item, _)) => item),
    cost: cuts.sum(((item, _)) => piece.puzzle.items[item].weight),
    found_at: 0,
    draft: none,
    max_length: total_length + extra_length + 20 * piece.widths.sum(),
  }
}

// Keeps a draft if it's strictly lighter once it's tidied, unless its loops are too long.
pub fn Best.offer(edit self, piece: Piece, take draft: Draft, edit meter: Meter) {
  @tidy(piece, edit draft, edit meter) catch TooLong(_) { return }
  cost = draft.cost(piece.puzzle)
  if cost >= @cost { return }

  @cuts = draft.shortest_first()
  @cost = cost
  @found_at = meter.spent
  @draft = draft
}

// Makes every cut needed, and leaves no node whose move would lighten the edges that are cut.
fn Best.tidy(self, piece: Piece, edit draft: Draft, edit meter: Meter) {
  _ = @put_back_and_pay(piece, edit draft, edit meter)
  if piece.puzzle.mode is :nodes { return }

  loop {
    edge_order.reorder(
      piece.puzzle,
      piece.links,
      edit draft,
      count => meter.spend_on_sorting(count),
    )
    if not @put_back_and_pay(piece, edit draft, edit meter) { return }
  }
}

// Puts back the cuts that aren't needed, heaviest first, and returns whether there were any.
//
// Unlike `putting_back.put_back_needless`, it uses no waypoints, but finds every cut's loop. A loop
// that a waypoint only vouched for would have to be found later without being paid for, and its
// estimated length might pass over cuts that are within `max_length`.
fn Best.put_back_and_pay(self, piece: Piece, edit draft: Draft, edit meter: Meter) -> Bool {
  meter.spend_on_sorting(piece.puzzle.arcs.size)
  draft.forget_spare_reasons()

  var search = Search(piece.puzzle.node_count), has_changed = false, length = 0
  for item in draft.heaviest_first(piece.puzzle) {
    before = search.links_followed()
    is_back = try_put_back(piece.puzzle, piece.links, edit draft, edit search, item)
    if is_back { has_changed = true }

    own_length = if is_back { 0 } else { draft.loop_length(item) }
    degree = if piece.puzzle.mode is :nodes { piece.links.degree(item) } else { 0 }
    meter.spend_on_links(search.links_followed() - before + degree + own_length)
    length += own_length * piece.cut_count(item)
    if length > @max_length { fail TooLong {} }
  }

  has_changed
}
