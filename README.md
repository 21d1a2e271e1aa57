# cyclebreaker
Chooses a light set of edges or nodes whose removal leaves a directed graph without loops. It never cuts what you protect, shows the loop that makes each cut necessary, and says how far from the best its answer can be. It splits its answer by tangle, and searches for the lightest one on request.

Add it to a Stet program with `stet add PATH/TO/THIS/FOLDER local/cyclebreaker`.

```stet
import local/cyclebreaker { Edge, cut_edges, names_along }

fn main() {
  imports: List<Edge<Text>> = [
    Edge { from: "orders", to: "billing", weight: 12 },
    Edge { from: "billing", to: "users", weight: 9 },
    Edge { from: "users", to: "orders", is_protected: true },
  ]

  plan = cut_edges(imports) catch :protected_loop(steps) {
    Console.print("all of {names_along(imports, steps).join(" -> ")} is protected")
    return
  }

  for cut in plan.cuts {
    edge = imports[cut.index]
    route = names_along(imports, cut.restores).join(" -> ")
    Console.print("drop {edge.from} -> {edge.to}, because of {route}")
  }

  Console.print("that costs {plan.cost}, and nothing costs less than {plan.lower_bound}")
}
```
```text
drop billing -> users, because of billing -> users -> orders -> billing
that costs 9, and nothing costs less than 9
```
demo/main.stet uses both modes, and prints each plan by tangle.

## Calls
| Call | What it does |
|-|-|
| `cut_edges(edges)` | Returns a plan that removes edges. |
| `cut_nodes(nodes, edges)` | Returns a plan that removes nodes, by the nodes' weights. Both ends of a protected edge stay, and so does a protected node. |
| `nodes_of(edges)` | Lists the nodes that the edges mention, each with a weight of 1, for `cut_nodes`. |
| `names_along(edges, steps)` | Lists the nodes on a loop, with the first one again at the end. |

An `Edge` has `from` and `to`, and a `Node` has a `name`. Names can be of any type that can be a Map's key. Both have a `weight`, which is a whole number from 0 and defaults to 1, and `is_protected`. A negative weight panics where the record is built, so test a number from outside with `Weight.of(n)`. A `Loop` is a list of positions in `edges`.

| A plan's field | What it holds |
|-|-|
| `cuts` | What to remove, in the order of the input. Each has an `index` into `edges` or `nodes`, and `restores`, a loop that starts there and would be back if that item alone were put back. |
| `cost` | The total weight of the cuts. |
| `order` | The nodes that remain, once each, ordered so that every remaining edge points forward. In `cut_edges`, the cuts are exactly the edges that don't. You can name the nodes that lead it (see below). |
| `lower_bound` | No way of breaking the loops costs less. If it equals `cost`, the plan is the best there is. |
| `packing` | The evidence for that: loops with amounts that add up to the bound, and load nothing removable beyond its weight. |
| `tangles` | The graph's tangles, in the order of their first edges in the input. |
| `is_lightest` | Whether every tangle is marked, so that no way of breaking the loops costs less. |

A tangle is a largest group of nodes that all reach each other along the edges, protected or not, and that holds a loop. One node with a self-loop counts. No loop leaves a tangle, so each is a separate job.

| A tangle's field | What it holds |
|-|-|
| `nodes` | Its nodes, removed ones too, in the order of `nodes`, or of first mention in `cut_edges`. |
| `cut_positions` | Where its cuts are in the plan's `cuts`, in that order: `plan.cuts[position]`. |
| `cost` | The total weight of those cuts. |
| `lower_bound` | What the packing's loops in it add up to. |
| `is_lightest` | The mark that its cuts are known to be the lightest possible. Without it, they still may be. |

| A `Refusal` | When |
|-|-|
| `:protected_loop(steps)` | Every edge of this loop is protected. |
| `:pinned_loop(steps)` | In `cut_nodes`, every node on this loop has to stay. |
| `:duplicate_node(index)`, `:unknown_node(index)` | In `cut_nodes`, this node repeats a name, or this edge names a node that isn't listed. |
| `:too_heavy` | The weights of what may be removed add up to more than an Int holds. |
| `:too_large` | There are more than 2^30 edges or nodes. |

## How good, and how fast
Finding the lightest set is NP-hard, so a plan may not be the lightest. The package builds a greedy ordering, improves it by moving single nodes, and puts back whatever isn't needed. It then tries cutting what the packing has used up instead, and keeps that wherever it's lighter.

If the packing isn't stopped by its limit, the cost is at most `lower_bound` times the length of the longest loop in `packing`, whatever the weights. That's loose where loops are long, so compare `cost` with `lower_bound` itself.

Each row here is 1,000 random graphs of 6 to 10 nodes, set against their true minimums by tests/quality.tests. Other graphs may do worse.

| Call | Weights | Plans that are the lightest | Total cost | Worst plan ÷ its minimum | Total bound |
|-|-|-:|-:|-:|-:|
| `cut_edges` | All 1 | 99.4% | 0.3% over | 1.34 | 0.4% under |
| `cut_edges` | 1 to 1,000, spread evenly | 99.4% | 0.06% over | 1.09 | 0.4% under |
| `cut_edges` | 1 to 1,000, evenly by logarithm | 99.8% | 0.01% over | 1.04 | 0.2% under |
| `cut_nodes` | All 1 | 100% | Equal | 1.00 | 6.9% under |
| `cut_nodes` | 1 to 1,000, spread evenly | 98.1% | 0.6% over | 1.40 | 2.9% under |
| `cut_nodes` | 1 to 1,000, evenly by logarithm | 99.9% | 0.3% over | 1.43 | 0.7% under |

For larger graphs the minimum isn't known, so nor is how much of the gap is the plan's and how much the bound's. With those same weights on 4,000 random edges and 100 or 1,000 nodes, the cost is 1.2 to 2.3 times the bound. These are from bench/main.stet, on one core:

| Graph | Nodes | Edges | `cut_edges` | Cost ÷ bound | `cut_nodes` | Cost ÷ bound |
|-|-:|-:|-:|-:|-:|-:|
| A dense ranking | 500 | 125,000 | 1.3 s | 1.3 | 0.07 s | 1.4 |
| Layers, with 2% of the edges backward | 200,000 | 1,000,000 | 3 s | 1.1 | 1.7 s | 1.1 |
| Random | 10,000 | 50,000 | 0.7 s | 2.2 | 0.4 s | 3.4 |
| Random | 100,000 | 300,000 | 14 s | 2.8 | 8 s | 4.6 |

Some graphs of that size take over a minute. `cut_nodes` takes 80 s on a grid of 100,000 nodes whose rows and columns are rings, since each round of moves gains little. `cut_edges` takes 70 s on 300,000 random edges with weights up to 2^39, mostly to pack loops. Packing is slow too where long loops pass through many wide stages: a ring of 100 nodes with 1,500 two-edge paths of different weights at each step takes minutes. The ordinary search doesn't stop early, and `effort` only limits the search that follows it.

A node with more than 512 edges in or out is searched a part at a time, which keeps it fast but can miss a shorter loop and so lower the bound. More than 8 parallel edges are searched as one, so you can pass an edge for each match or each import. The plan still lists each of them by itself.

A call's memory is in proportion to your graph and the plan that you get back, apart from a table of up to 32 MB if you ask for effort. But every cut's loop is listed in full, and no setting avoids that. So many cuts with very long loops take time and memory to match: 8,000 cuts whose loops average 4,000 edges take 750 MB with their packing.

The packing stops once its loops have 20 million edges between them, which leaves the bound true but weaker, and may leave the plan heavier. Both calls take a `packing_limit` to change that. All tangles share that one limit, so a large one that uses it up can leave another heavier. A higher limit or more effort is the remedy. 0 skips the packing, and then nothing limits how far the plan can be from the lightest. No other limit gives a heavier plan than 0 does at the same effort.

## Asking for the lightest plan
Both calls take an `effort`, a whole number from 0, as in `cut_edges(edges, effort: thorough)`. At the default of 0, a tangle is marked just when its cost equals its bound. Above 0, each unmarked tangle is searched for lighter cuts, and gets the whole effort to itself. It's marked if that settles the matter, and otherwise keeps the lightest cuts found.

Effort counts steps and never the clock, so the same input and settings give the same plan. More of it never makes a tangle heavier or takes its mark away, and only changes its cuts for strictly lighter ones. It changes no refusal, packing or bound, so a marked tangle may cost more than its bound.

`thorough` is an effort of a billion. With any weights and any packing limit, it settles:
- every tangle of up to 20 nodes;
- every tangle of up to 1,000 edges in which at most 16 items may be removed.

It often settles larger ones that are sparse. It adds at most about 5 seconds for a tangle of up to 150,000 edges, settled or not: the slowest shape that was tried added 3 s. That's for each tangle, so hard ones add up: the layers above have 556 tangles, and took up to two minutes. These are from bench/effort.stet, on one core. Edges have drawn weights, except in the knot, and nodes weigh 1.

| Graph | Call | Cost saved | Marked at effort 0 | Marked at `thorough` | Time added to each |
|-|-|-:|-:|-:|-:|
| 100 seasons of 10 teams | `cut_edges` | 1.1% | 32 | 100 | 0.04 ms |
| 100 seasons of 20 teams | `cut_edges` | 2.4% | 0 | 100 | 70 ms |
| 10 seasons of 30 teams | `cut_edges` | 3.0% | 0 | 0 | 0.5 s |
| Random, 100 nodes and 250 edges | `cut_edges` | None | No | Yes | 6 ms |
| | `cut_nodes` | None | No | Yes | 0.3 s |
| Random, 1,000 nodes and 4,000 edges | `cut_edges` | 3.0% | No | No | 1.4 s |
| | `cut_nodes` | 7.4% | No | No | 0.7 s |
| A knot of 10,000 nodes and 30,000 edges | `cut_edges` | 24% | No | No | 0.6 s |
| | `cut_nodes` | 7.0% | No | No | 0.9 s |
| Random, 50,000 nodes and 150,000 edges | `cut_edges` | 1.3% | No | No | 2.6 s |
| | `cut_nodes` | 2.3% | No | No | 1.7 s |

A tangle with at most 22 removable items, or 22 nodes in `cut_edges`, is settled by a table of up to 32 MB. Any other gets simulated annealing and branch and bound in turns. On one that's too hard, the time grows with the effort, so `Int.max_value()` may never return, but the memory doesn't. To keep it so, lighter cuts are passed over if their loops would be far too long to list (NOTES.md has the limit). A tangle needs an effort of some thousands for each of its edges before it's likely to gain anything, so one of a million edges needs more than `thorough`.

## Naming the nodes that lead the order
Both calls take `leaders`, a list of names that's empty by default. They move to the front of the plan's `order` in the sequence given, and the other nodes follow in the sequence that they have without leaders. A name that isn't in the order, such as a removed node's, is passed over, and a repeated one counts where it's first given.

```stet
edges: List<Edge<Text>> = [
  Edge { from: "app", to: "core" },
  Edge { from: "cli", to: "core" },
  Edge { from: "tests", to: "core" },
]

cut_edges(edges).order                            // tests, cli, app, core
cut_edges(edges, leaders: ["app", "cli"]).order   // app, cli, tests, core
cut_edges(edges, leaders: ["core", "app"]).order  // app, tests, cli, core
```

**Every remaining edge still points forward,** so a leader waits for the nodes that lead into it, as `core` does here. It pulls nothing forward, so it can come late, even behind nodes that have nothing to do with it. Naming the nodes that lead into it as leaders too brings it forward. Each place goes to the first leader that's free to take it, or else to the next of the other nodes. So a league can pass all its teams in the order of its tiebreak, and the table is topped by the first of them that the cuts allow.

Only the order changes. The rest of the plan, and any refusal, is the same as without leaders. So leaders may give an order that moving one node would improve. 100,000 leaders add at most about 0.2 s on the graphs of 300,000 edges in test/leaders.stet.

## What's proved, and what's tested
The search itself isn't proved. Its answer is **checked on every call**, and a wrong one would panic. What's **proved** is that an answer which passes those checks keeps these rules, in both modes, at any effort, with any leaders and in terms of your own edges and nodes (promises.stet defines the terms):
- What remains has no loop.
- Each cut's loop is real, starts at that cut, and is broken by no other cut.
- No protected edge or node is removed, and nor is either end of a protected edge.
- The cost is the weight of the cuts, and none is listed twice.
- `order` has each remaining node once and nothing else, and every remaining edge points forward in it. In `cut_edges`, no cut edge does.
- No way of breaking every loop that respects the protections costs less than the plan's lower bound.
- The loops in `packing` are real, their amounts add up to the bound, and they load nothing removable beyond its weight.
- Every cut is listed in exactly one tangle, a tangle's cost is the weight of the cuts that it lists, and the tangles' costs and bounds add up to the plan's.
- The plan is marked exactly when all its tangles are. A tangle whose cost equals its bound is marked, and at effort 0 no other is.
- At effort 0, if the plan is marked, no way of breaking every loop that respects the protections costs less.
- A loop that's given as a reason for refusing is real, and nothing on it may be removed.

These are **proved of the code itself,** and rest on no check of the search:
- `:duplicate_node`, `:unknown_node`, `:too_heavy` and `:too_large` are only given when the table of refusals says so, and an index points at a node or an edge that's at fault. You never get a plan if a node is repeated or unlisted, or the weights are too heavy.
- The packing stays within `packing_limit`.
- Naming leaders never changes a plan's cuts or their loops. Its cost is checked to be their weight, so that stays the same too.
- `nodes_of` lists each node that the edges mention once, unprotected and with a weight of 1, and `names_along` lists a loop's nodes in order.

So if your input is well formed, within the limits and has any solution, you aren't refused.

**Where the proofs stop.** They cover calls that return, so they don't rule out a panic or a search that never ends. They're checked for names that are Ints, Texts, or records of a Text and an Int (proved.stet). For another type of name, put a claim on your own function that makes the call.

The rest is **only tested**:
- **That a marked tangle's cuts are the lightest,** unless the effort is 0 and the whole plan is marked. No check on the call would catch a false mark. Marks are compared with the model's minimum on drawn graphs of up to 10 nodes, and on those graphs with every edge split in two, which are mostly too large for the tables. Branch and bound is also compared with the tables on up to 14 nodes.
- That each tangle has the right nodes, cuts and lower bound, and that the tangles are in order, against a model.
- That more effort never makes a plan heavier, and the other rules about effort above, on drawn graphs at rising efforts. That `thorough` settles what it promises is tested on drawn tangles of 20 nodes and of 16 items. test/effort.stet holds large, tiny and endless searches to limits on time and memory, with room for a slower machine.
- Where the leaders and the other nodes go in the order, against a model, and that leaders change no bound, packing, tangle, mark or refusal. test/leaders.stet fails if 100,000 of them add a second.
- That a call returns, with no overflow and no check that panics. Drawn graphs of up to 10 nodes are compared with a model that finds the true minimum, and those of 5 nodes also get weights up to the largest Int. Fixed graphs go up to a million edges (test/large.stet).
- How light the plans are and how close the bounds, since a heavy plan and an empty packing would keep every rule above. Drawn graphs test the limit on the cost that's given above, and that loops which share nothing removable get the lightest plan. A test fails if a figure for cost or bound in either table under "How good, and how fast" gets worse. Those times aren't tested, and nothing limits a call's time. The graphs in test/hubs.stet, where a few nodes have very many edges, get 30 seconds each. Long chains (test/chains.stet, test/small_plans.stet) and rings of parallel edges (test/parallel.stet) get 10. Other graphs of those kinds may be slower.
- That no packing limit gives a heavier plan than 0, on drawn graphs with weights of 0 among the rest, with and without effort.
- That memory is in proportion to the graph and the plan. test/memory.stet allows drawn graphs of long chains 500 bytes for each node or edge, and 40 for each edge of the plan's loops.
- That in `cut_edges` without leaders, moving one node in `order` wouldn't lower the cost. With leaders it might, since they change the order but not the cuts.
- That no more loops would fit in a full packing, and that no loop repeats a node.
- That other names give the same answers as Ints, and that the weights which are ignored change nothing.
- Which refusal you get when several apply, and the order of `nodes_of`.
