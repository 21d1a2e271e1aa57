# Notes

## Open questions about the spec
- **May a node be removed if a protected edge touches it?** The spec says that protected edges are
  never cut, and removing a node takes its edges along. So both ends of a protected edge stay. The
  node mode therefore has a second reason to refuse: a loop on which every node has to stay, though
  not all of its own edges are protected. That holds even if the protected edge is on no loop. The
  alternative is that only a node's own `is_protected` keeps it.
- **Must every cut's loop be listed in the plan?** The spec says so, and it is. But many cuts with
  long loops then take memory that grows with the square of the graph: 1 GB for a protected chain of
  8,000 tasks that each lead back to the first. The alternative is to find a cut's loop on request.
- **May the search stop early to save time?** The spec sets no limit, so it goes on while it gains
  anything, and some graphs take over a minute (README.md). The alternative is a limit on effort,
  which would give heavier plans or lower bounds on those.

## Rules that must always hold
1. Once I remove what the plan says, no loop is left.
2. I never give up anything needlessly: putting back any one cut brings back the loop shown with it.
3. Nothing that I protected is cut.
4. I'm refused only for a reason that's true. If it's a loop, that loop is real and nothing on it may
   be removed.
5. No way of breaking the loops costs less than the lower bound.
6. The cost that I'm told is the weight of what is removed.
7. The order has each remaining node once, and every remaining edge points forward in it.
8. The packing's loops are real, add up to the lower bound, and load nothing removable beyond its
   weight.

## Other rules
- The same input always gives the same plan.
- A different `packing_limit` may give different cuts, but never heavier ones than a limit of 0.
- Self-loops and parallel edges are allowed. Each parallel edge is cut or kept by itself.
- Something that weighs 0 is still only cut if it has to be.
- The weight of anything protected is ignored, and so is that of a node with a protected edge.
- If several refusals apply, a repeated node comes first, then an unknown one, `:too_large`,
  `:too_heavy`, and last a loop.
- If there's a loop of protected edges, `cut_nodes` gives that as its reason, even if there's also a
  loop of nodes that have to stay.
- A cut's loop repeats no node, and is short but not always the shortest.
