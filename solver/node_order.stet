// Orders as heavy a set of nodes as it can with no edge pointing backward. The rest are removed.
import ./agenda { Agenda }
import ./draft { Draft }
import ./links { Link, Links }
import ./placing { Pull }
import ./putting_back { put_back_needless }
import ./puzzle { Puzzle }

// A node's edges to and from the nodes that aren't placed yet.
type Tally { ins: Int, outs: Int, has_self_loop: Bool }

// In order of preference.
type Fate = remove_now | keep | remove

type Candidate { fate: Fate, score: F64, node: Size }

// Chooses the nodes to remove. The protected nodes must have no loop.
pub fn choose_cuts(puzzle: Puzzle, links: Links) -> Draft {
  var draft = greedy_draft(puzzle, links)
  _ = put_back_needless(puzzle, links, edit draft)
  polish(puzzle, links, edit draft)
  draft
}

// Lightens a draft until a round of moves gains nothing. Every cut is then needed.
pub fn polish(puzzle: Puzzle, links: Links, edit draft: Draft) {
  loop {
    before = draft.cost(puzzle)
    improve(puzzle, links, edit draft)
    _ = put_back_needless(puzzle, links, edit draft)
    if draft.cost(puzzle) >= before { return }
  }
}

// A node that nothing leaves goes to the back, and one that nothing enters goes to the front. When
// there's neither, the node with the most ways through it for its weight is removed.
fn greedy_draft(puzzle: Puzzle, links: Links) -> Draft {
  var tallies = List.filled_by(puzzle.node_count, node => Tally {
    ins: links.incoming.of(node).size,
    outs: links.outgoing.of(node).size,
    has_self_loop: links.has_self_loop(node),
  })

  // A node's score only gets worse as its tally falls. So it's only queued again once it can be
  // kept, or when an entry of its that's stale comes up.
  var queue = Heap<Candidate>()
  for node, tally in tallies { offer(edit queue, puzzle, node, tally) }

  var front = List<Size>(), back = List<Size>(), removed = List<Size>()
  var is_placed = List.filled(puzzle.node_count, false)
  while queue.pop(is_better) is some(candidate) {
    node = candidate.node
    if is_placed[node] { continue }
    if tallies[node].candidate(puzzle, node) != candidate {
      offer(edit queue, puzzle, node, tallies[node])
      continue
    }

    is_placed[node] = true
    match candidate.fate {
      :keep if tallies[node].outs == 0 => back.push(node)
      :keep => front.push(node)
      :remove | :remove_now => removed.push(node)
    }

    for link in links.outgoing.of(node) { tallies[link.node].ins -= 1 }
    for link in links.incoming.of(node) { tallies[link.node].outs -= 1 }
    for link in links.outgoing.of(node) + links.incoming.of(node) {
      tally = tallies[link.node]
      if tally.is_free() and not is_placed[link.node] {
        offer(edit queue, puzzle, link.node, tally)
      }
    }
  }

  var draft = Draft(puzzle, front + back.reversed() + removed)
  for node in removed { draft.is_removed[node] = true }
  draft
}

fn Tally.is_free(self) -> Bool { @ins == 0 or @outs == 0 }

// Returns none while a protected node has to wait for its neighbors.
fn Tally.candidate(self, puzzle: Puzzle, node: Size) -> Candidate? {
  item = puzzle.items[node]
  if @has_self_loop { return Candidate { fate: :remove_now, score: 0.0, node } }
  if @is_free() { return Candidate { fate: :keep, score: 0.0, node } }
  if item.is_protected { return none }
  Candidate { fate: :remove, score: F64(item.weight) / F64(@ins * @outs), node }
}

fn offer(edit queue: Heap<Candidate>, puzzle: Puzzle, node: Size, tally: Tally) {
  if tally.candidate(puzzle, node) is some(candidate) { queue.push(candidate, is_better) }
}

fn is_better(a: Candidate, b: Candidate) -> Bool {
  (Int(a.fate), a.score, a.node) < (Int(b.fate), b.score, b.node)
}

// Moves one removed node at a time into its best place, and removes the neighbors that are then on
// the wrong side of it, if they weigh less. Each node is first offered an even trade too: when
// weights are equal, that's the only way to reach a draft where some node can be put back for free.
fn improve(puzzle: Puzzle, links: Links, edit draft: Draft) {
  var agenda = Agenda(puzzle.node_count)
  for node in draft.removed_items() {
    trade(puzzle, links, edit draft, edit agenda, node, min_gain: 0)
  }

  while agenda.next(links) is some(node) {
    trade(puzzle, links, edit draft, edit agenda, node, min_gain: 1)
  }
}

// Brings a removed node back if that gains enough, and lists the nodes that may now fit in turn.
fn trade(
  puzzle: Puzzle,
  links: Links,
  edit draft: Draft,
  edit agenda: Agenda,
  node: Size,
  min_gain: Int,
) {
  if not draft.is_removed[node] or links.has_self_loop(node) { return }

  var pulls = List<Pull>()
  add_pulls(edit pulls, puzzle, draft, links.outgoing.of(node), is_successor: true)
  add_pulls(edit pulls, puzzle, draft, links.incoming.of(node), is_successor: false)
  pulls.sort_by(pull => pull.rank)
  pulls.dedup()  // However many edges lead to a neighbor, it's only removed once.

  place = placing.best_place(draft.lineup, pulls)
  if place.price > puzzle.items[node].weight - min_gain { return }

  // The pulls hold the ranks from before the move, so this has to come first.
  pulls.retain(pull => pull.is_against(draft.lineup.rank(place.anchor) + 1))
  draft.lineup.move_after(node, place.anchor)
  draft.is_removed[node] = false
  for pull in pulls {
    draft.is_removed[pull.neighbor] = true
    for link in links.outgoing.of(pull.neighbor) + links.incoming.of(pull.neighbor) {
      if draft.is_removed[link.node] { agenda.add(links, link.node) }
    }
  }
}

fn add_pulls(
  edit pulls: List<Pull>,
  puzzle: Puzzle,
  draft: Draft,
  row: [Link],
  is_successor: Bool,
) {
  for link in row {
    if draft.is_removed[link.node] { continue }
    price = placing.price_of(puzzle.items[link.node])
    pulls.push(Pull {
      neighbor: link.node,
      rank: draft.lineup.rank(link.node),
      is_successor,
      price,
    })
  }
}
