# Notes

## Open questions about the spec
None.

## Rules that must always hold
They hold at any effort, and with any leaders.

1. Once I remove what the plan says, no loop is left.
2. I never give up anything needlessly: putting back any one cut brings back the loop shown with it.
3. Nothing that I protected is cut.
4. I'm refused only for a reason that's true. If it's a loop, that loop is real and nothing on it may
   be removed.
5. No way of breaking the loops costs less than the lower bound.
6. The cost that I'm told is the weight of what is removed.
7. The order has each remaining node once, and every remaining edge points forward in it.
8. The packing's loops are real, add up to the lower bound, and load nothing removable beyond its
   weight.
9. If a tangle or a plan is marked as the lightest, no way of breaking its loops that respects my
   protections costs less.
10. Every cut is in exactly one tangle, and the tangles' costs and bounds add up to the plan's.
11. Asking for more effort never gives me a heavier plan.
12. Naming leaders never changes what I give up, or what it costs.
13. If I name no leaders, they cost me nothing: the plan and its speed are as if there were no such
    setting.
14. No packing limit gives me a heavier plan than a limit of 0 at the same effort, whatever the
    weights.
15. The memory that a call takes is in proportion to my graph and the plan that I get back, apart
    from the fixed limits that README.md gives.

## Other rules
- The same input and settings always give the same plan.
- A different `packing_limit` may give different cuts.
- Self-loops and parallel edges are allowed. Each parallel edge is cut or kept by itself.
- Something that weighs 0 is still only cut if it has to be.
- A protected edge keeps both its ends in `cut_nodes`, whether it's on a loop or not.
- The weight of anything protected is ignored, and so is that of a node with a protected edge.
- If several refusals apply, a repeated node comes first, then an unknown one, `:too_large`,
  `:too_heavy`, and last a loop.
- If there's a loop of protected edges, `cut_nodes` gives that as its reason, even if there's also a
  loop of nodes that have to stay.
- A cut's loop repeats no node, and is short but not always the shortest.
- Lighter cuts are passed over, and the tangle stays unmarked, if they'd lengthen its listed loops by
  more than 20 million edges plus 20 for each edge that it has. That never applies to a tangle that
  `thorough` promises to settle. Their length beforehand is that of the cuts the search started from,
  and where those loops were too long to keep, it's an estimate that may be too high.
- Each place in the order goes to the first leader that's free to take it, or else to the next of the
  other nodes. A node is free once every remaining edge into it comes from a node that's placed.
- So the leaders come first and in the sequence given whenever rule 7 allows that. One that has to
  wait doesn't hold up those named after it, and the other nodes always keep their sequence.
