# Notes

## Rules that must always hold
They hold at any effort and packing limit, and with any leaders.

1. Once I remove what the plan says, no loop is left. The order has each remaining node once, and
   every remaining edge points forward in it.
2. I never give up anything needlessly, even if it weighs 0: putting back any one cut brings back the
   loop shown with it.
3. Nothing that I protected is cut.
4. I'm refused only for a reason that's true. If it's a loop, that loop is real and nothing on it may
   be removed.
5. No way of breaking the loops costs less than the lower bound. The packing's loops are real, add up
   to that bound, and load nothing removable beyond its weight.
6. The cost that I'm told is the weight of what is removed. Every cut is in exactly one tangle, and the
   tangles' costs and bounds add up to the plan's.
7. If a tangle or a plan is marked as the lightest, no way of breaking its loops that respects my
   protections costs less.
8. Asking for more effort never gives me a heavier plan.
9. No packing limit gives me a heavier plan than a limit of 0 at the same effort, whatever the weights.
10. Naming leaders never changes what I give up, or what it costs.
11. The memory that a call takes is in proportion to my graph and the plan that I get back, apart from
    the fixed limits that README.md gives.

## Other rules
- Self-loops and parallel edges are allowed. Each parallel edge is cut or kept by itself.
- The weight of anything protected is ignored, and so is that of a node with a protected edge.
- If several refusals apply, a repeated node comes first, then an unknown one, `:too_large`,
  `:too_heavy`, a loop of protected edges, and last a loop of nodes that have to stay.
- A cut's loop repeats no node, and is short but not always the shortest.
