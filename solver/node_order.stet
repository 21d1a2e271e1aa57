// Orders as heavy a set of nodes as it can with no edge pointing backward. The rest are removed.
import ./draft { Draft }
import ./links { Links }
import ./puzzle { Puzzle }

// A node's edges to and from the nodes that aren't settled yet.
type Tally { ins: Int, outs: Int, has_self_loop: Bool }

// In order of preference.
type Fate = remove_now | keep | remove

type Candidate { fate: Fate, score: F64, node: Size }

// Chooses the nodes to remove. The protected nodes must have no loop.
pub fn choose_cuts(puzzle: Puzzle, links: Links) -> Draft {
  var draft = greedy_draft(puzzle, links)
  _ = draft.put_back_needless(puzzle, links)
  draft
}

// A node that nothing leaves goes to the back, and one that nothing enters goes to the front. When
// there's neither, the node with the most ways through it for its weight is removed.
fn greedy_draft(puzzle: Puzzle, links: Links) -> Draft {
  var tallies = List.filled_by(puzzle.node_count, node => Tally {
    ins: links.incoming.of(node).size,
    outs: links.outgoing.of(node).size,
    has_self_loop: links.has_self_loop(node),
  })

  // A node is queued again whenever its tally changes, which makes its earlier entries stale.
  var queue = Heap<Candidate>()
  for node, tally in tallies { offer(edit queue, puzzle, node, tally) }

  var front = List<Size>(), back = List<Size>(), removed = List<Size>()
  var is_settled = List.filled(puzzle.node_count, false)
  while queue.pop(is_better) is some(candidate) {
    node = candidate.node
    if is_settled[node] or tallies[node].candidate(puzzle, node) != candidate { continue }

    is_settled[node] = true
    match candidate.fate {
      :keep if tallies[node].outs == 0 => back.push(node)
      :keep => front.push(node)
      :remove | :remove_now => removed.push(node)
    }

    for link in links.outgoing.of(node) { tallies[link.node].ins -= 1 }
    for link in links.incoming.of(node) { tallies[link.node].outs -= 1 }
    for link in links.outgoing.of(node) + links.incoming.of(node) {
      if not is_settled[link.node] { offer(edit queue, puzzle, link.node, tallies[link.node]) }
    }
  }

  var draft = Draft(puzzle, front + back.reversed() + removed)
  for node in removed { draft.is_removed[node] = true }
  draft
}

// Returns none while a protected node has to wait for its neighbors.
fn Tally.candidate(self, puzzle: Puzzle, node: Size) -> Candidate? {
  item = puzzle.items[node]
  if @has_self_loop { return Candidate { fate: :remove_now, score: 0.0, node } }
  if @ins == 0 or @outs == 0 { return Candidate { fate: :keep, score: 0.0, node } }
  if item.is_protected { return none }
  Candidate { fate: :remove, score: F64(item.weight) / F64(@ins * @outs), node }
}

fn offer(edit queue: Heap<Candidate>, puzzle: Puzzle, node: Size, tally: Tally) {
  if tally.candidate(puzzle, node) is some(candidate) { queue.push(candidate, is_better) }
}

fn is_better(a: Candidate, b: Candidate) -> Bool {
  (Int(a.fate), a.score, a.node) < (Int(b.fate), b.score, b.node)
}
