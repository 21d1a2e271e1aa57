// Proves that what holds of the numbered graph holds of the caller's own.
import ./cyclebreaker { Cut, Edge }
import ./promises
import ./solver/puzzle { Arc, Puzzle }
import ./solver/verify

// One arc leads to another exactly when their edges do.
pub spec fn join_alike<N: Key + Owned>(edges: [Edge<N>], arcs: [Arc]) -> Bool {
  arcs.size == edges.size
    and (every i in 0..edges.size {
      every j in 0..edges.size {
        (arcs[i].to == arcs[j].from) == (edges[i].to == edges[j].from)
      }
    })
}

pub spec fn stands_for_edges<N: Key + Owned>(edges: [Edge<N>], puzzle: Puzzle) -> Bool {
  puzzle.mode is :edges
    and join_alike(edges, puzzle.arcs)
    and (every i, edge in edges {
      puzzle.items[i].weight == edge.weight and puzzle.items[i].is_protected == edge.is_protected
    })
}

proof fn loops_agree<N: Key + Owned>(edges: [Edge<N>], puzzle: Puzzle) {
  require join_alike(edges, puzzle.arcs)
  claim every steps: List<Size> {
    promises.is_loop(edges, steps) == verify.is_loop(puzzle, steps)
  }
}

pub proof fn edge_terms_agree<N: Key + Owned>(edges: [Edge<N>], puzzle: Puzzle) {
  require stands_for_edges(edges, puzzle)
  claim every steps: List<Size> {
    promises.is_protected_loop(edges, steps) == verify.is_stuck(puzzle, steps)
  }

  claim every removed: List<Size> {
    promises.edge_cost(edges, removed) == verify.weight_of(puzzle, removed)
  }

  claim every removed: List<Size> {
    promises.is_edge_solution(edges, removed)
      == (verify.may_remove(puzzle, removed) and verify.breaks_every_loop(puzzle, removed))
  }

  claim every removed: List<Size> {
    every cut: Cut {
      if verify.is_needed(puzzle, removed, cut) { promises.is_needed_edge(edges, removed, cut) }
    }
  }

  loops_agree(edges, puzzle)
}
