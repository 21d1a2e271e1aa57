// Orders the nodes so that little weight points backward, and no protected edge does.
import ./agenda { Agenda }
import ./draft { Draft }
import ./lineup { Lineup }
import ./links { Links, Link }
import ./placing { Pull }
import ./putting_back { put_back_needless }
import ./puzzle { Puzzle }

// A node's edges to and from the other nodes that aren't placed yet. `balance` is the weight that
// goes out less the weight that comes in.
type Tally { ins: Int = 0, outs: Int = 0, protected_ins: Int = 0, balance: Int = 0 }

type Candidate { is_free: Bool, balance: Int, node: Size }

// `best` has each node's best entry in the heap.
type Queue { heap: Heap<Candidate>, best: List<Candidate?> }

type OutOfPatience {}

// Chooses the edges to cut. The protected edges must have no loop.
pub fn choose_cuts(puzzle: Puzzle, links: Links) -> Draft {
  var draft = Draft(puzzle, greedy_order(puzzle, links))
  polish(puzzle, links, edit draft)
  draft
}

// Lightens a draft until no move helps and every cut is needed.
pub fn polish(puzzle: Puzzle, links: Links, edit draft: Draft) {
  // On a chain of rising weights, moves shift each cut one step at a time along the whole chain,
  // even if it's needless. So now and then they make way for putting cuts back. Most graphs never
  // wait that long, since each link is only looked at some tens of times.
  var patience = 100 * puzzle.arcs.size
  loop {
    var links_seen = 0, is_interrupted = false
    improve(puzzle, links, edit draft.lineup, count => {
      links_seen += count
      if links_seen > patience { fail OutOfPatience {} }
    }) catch OutOfPatience(_) {
      is_interrupted = true
      patience *= 2
    }

    // Putting an edge back reorders the nodes, which may open up more moves.
    remove_backward(puzzle, links, edit draft)
    if not put_back_needless(puzzle, links, edit draft) and not is_interrupted { return }
  }
}

// Moves nodes until no move helps, and removes just what then points backward. `pay` is told how
// many links each node has before it's looked at, and can stop the work by failing.
pub fn reorder<E>(puzzle: Puzzle, links: Links, edit draft: Draft, pay: fn(Int) fails E) fails E {
  improve(puzzle, links, edit draft.lineup, pay)
  remove_backward(puzzle, links, edit draft)
}

fn remove_backward(puzzle: Puzzle, links: Links, edit draft: Draft) {
  for node in 0..puzzle.node_count {
    for link in links.outgoing.of(node) {
      draft.is_removed[link.edge] = draft.lineup.rank(link.node) <= draft.lineup.rank(node)
    }
  }
}

// The greedy rule of Eades, Lin and Smyth, with weights. A node that nothing leaves goes to the
// back, and one that nothing enters goes to the front, both for free. Failing that, the node with
// the best balance goes to the front.
fn greedy_order(puzzle: Puzzle, links: Links) -> List<Size> {
  var tallies = List.filled(puzzle.node_count, Tally {})
  for node in 0..puzzle.node_count {
    for link in links.outgoing.of(node) { count_edge(edit tallies, puzzle, link.edge, 1) }
  }

  // A node is queued again when it gets better than its best entry. If it has got worse, that's
  // found out when the entry comes up.
  var queue = Queue { heap: Heap(), best: List.filled(puzzle.node_count, none) }
  for node, tally in tallies { queue.offer(node, tally) }

  var front = List<Size>(), back = List<Size>(), is_placed = List.filled(puzzle.node_count, false)
  while queue.heap.pop(is_better) is some(candidate) {
    node = candidate.node
    if is_placed[node] or queue.best[node] != candidate { continue }
    if tallies[node].candidate(node) != candidate {
      queue.best[node] = none
      queue.offer(node, tallies[node])
      continue
    }

    is_placed[node] = true
    if tallies[node].outs == 0 { back.push(node) } else { front.push(node) }
    for link in links.outgoing.of(node) + links.incoming.of(node) {
      if is_placed[link.node] { continue }
      count_edge(edit tallies, puzzle, link.edge, -1)
      queue.offer(link.node, tallies[link.node])
    }
  }

  front + back.reversed()
}

// Adds an edge to the tallies of both its ends, or takes it off them if `sign` is -1.
fn count_edge(edit tallies: [Tally], puzzle: Puzzle, edge: Size, sign: Int) {
  arc = puzzle.arcs[edge]
  item = puzzle.items[edge]
  if arc.from == arc.to { return }  // No order helps this edge.

  tallies[arc.from].outs += sign
  tallies[arc.from].balance += sign * item.stake()
  tallies[arc.to].ins += sign
  tallies[arc.to].balance -= sign * item.stake()
  if item.is_protected { tallies[arc.to].protected_ins += sign }
}

// Returns none while the node has to wait for the source of a protected edge.
fn Tally.candidate(self, node: Size) -> Candidate? {
  is_free = @ins == 0 or @outs == 0
  if is_free or @protected_ins == 0 { Candidate { is_free, balance: @balance, node } } else { none }
}

fn Queue.offer(edit self, node: Size, tally: Tally) {
  candidate = tally.candidate(node) else return
  if @best[node] is some(queued) and not is_better(candidate, queued) { return }
  @best[node] = candidate
  @heap.push(candidate, is_better)
}

fn is_better(a: Candidate, b: Candidate) -> Bool {
  (a.is_free, a.balance, b.node) > (b.is_free, b.balance, a.node)
}

// Moves one node at a time to its best place, until no such move lightens what points backward.
fn improve<E>(puzzle: Puzzle, links: Links, edit lineup: Lineup, pay: fn(Int) fails E) fails E {
  // A node's best place can only change when one of its neighbors moves.
  var agenda = Agenda(puzzle.node_count)
  for node in 0..puzzle.node_count { agenda.add(links, node) }

  var pulls = List<Pull>()
  while agenda.next(links) is some(node) {
    pay(links.degree(node))
    pulls.clear()
    add_pulls(edit pulls, puzzle, lineup, links.outgoing.of(node), is_successor: true)
    add_pulls(edit pulls, puzzle, lineup, links.incoming.of(node), is_successor: false)
    pulls.retain(pull => pull.neighbor != node)
    pulls.sort_by_int(pull => pull.rank)

    var price: i128 = 0
    for pull in pulls {
      if pull.is_against(lineup.rank(node)) { price += pull.price }
    }

    place = placing.best_place(lineup, pulls)
    if place.price >= price { continue }

    lineup.move_after(node, place.anchor)
    for pull in pulls { agenda.add(links, pull.neighbor) }
  }
}

fn add_pulls(
  edit pulls: List<Pull>,
  puzzle: Puzzle,
  lineup: Lineup,
  row: [Link],
  is_successor: Bool,
) {
  for link in row {
    price = placing.price_of(puzzle.items[link.edge])
    pulls.push(Pull { neighbor: link.node, rank: lineup.rank(link.node), is_successor, price })
  }
}
