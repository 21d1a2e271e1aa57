# cyclebreaker
When modules, rankings or tasks depend on each other in circles, somebody has to decide which links to give up. This Stet package chooses a light set of edges, or of nodes, whose removal leaves a directed graph without loops. It never cuts what you protect, shows the loop that makes each cut necessary, and says how far from the best its answer can be.

Finding the very lightest set is NP-hard, so an answer may be heavier than it has to be, and some large graphs take minutes. Read [Limits](#limits) before you rely on it for those.

## Breaking a graph's loops
Make a program and add the package to it:

```sh
stet new shop tool empty
cd shop
stet add PATH/TO/THIS/FOLDER local/cyclebreaker
```

Then put this in src/main.stet, and run it with `stet run`. It finds the cheapest import to drop so that three modules no longer import each other in a circle.

```stet
import local/cyclebreaker { Edge, cut_edges, names_along }

fn main() {
  imports: List<Edge<Text>> = [
    Edge { from: "orders", to: "billing", weight: 12 },
    Edge { from: "billing", to: "users", weight: 9 },
    Edge { from: "users", to: "orders", is_protected: true },
  ]

  plan = cut_edges(imports) catch :protected_loop(steps) {
    Console.print("all of {names_along(imports, steps).join(" -> ")} is protected")
    return
  }

  for cut in plan.cuts {
    edge = imports[cut.index]
    route = names_along(imports, cut.restores).join(" -> ")
    Console.print("drop {edge.from} -> {edge.to}, because of {route}")
  }

  Console.print("that costs {plan.cost}, and nothing costs less than {plan.lower_bound}")
}
```
It prints this:
```text
drop billing -> users, because of billing -> users -> orders -> billing
that costs 9, and nothing costs less than 9
```

For a longer example, run `stet run demo/main.stet` in this folder. It removes edges and then nodes.

### What you pass
`cut_edges(edges)` returns a plan that removes edges. An `Edge` leads `from` one name `to` another, and names can be of any type that can be a Map's key. Its `weight` is what it costs to give it up, which is a whole number from 0 and defaults to 1. An edge with `is_protected` is never cut.

`cut_nodes(nodes, edges)` returns a plan that removes nodes instead, and goes by the nodes' weights. A `Node` has a `name`, and a `weight` and `is_protected` as an edge does. A protected node stays, and so do both ends of any protected edge. If you have no weights for the nodes, `nodes_of(edges)` lists those that the edges mention, each with a weight of 1.

Both calls also take three optional settings, which are described below: `effort`, `leaders` and `packing_limit`. The same input and settings always give the same plan.

### What you get
A loop is given as a `Loop`, which is a list of positions in `edges`. `names_along(edges, steps)` lists the nodes on one, with the first again at the end.

| A plan's field | What it holds |
|-|-|
| `cuts` | These are the items to remove, in the order of the input. Each has an `index` into `edges` or `nodes`, and `restores`, a loop that starts there and would be back if that item alone were put back. |
| `cost` | This is the total weight of the cuts. |
| `order` | This has the nodes that remain, once each, ordered so that every remaining edge points forward. In `cut_edges`, the cuts are exactly the edges that don't. |
| `lower_bound` | No way of breaking the loops costs less than this. If it equals `cost`, the plan is the best there is. |
| `packing` | This is the evidence for the bound. It lists loops with amounts that add up to the bound, and that load nothing removable beyond its weight. |
| `tangles` | These are the graph's tangles, in the order of their first edges in the input. |
| `is_lightest` | This is true if every tangle is marked, so that no way of breaking the loops costs less. |

A *tangle* is a largest group of nodes that all reach each other along the edges, protected or not, and that holds a loop. One node with a self-loop counts. No loop leaves a tangle, so you can deal with each by itself. A tangle is *marked* if its cuts are known to be the lightest possible.

| A tangle's field | What it holds |
|-|-|
| `nodes` | These are its nodes, removed ones too, in the order of `nodes`, or of first mention in `cut_edges`. |
| `cut_positions` | These say where its cuts are in the plan's `cuts`, in that order, so each is `plan.cuts[position]`. |
| `cost` | This is the total weight of those cuts. |
| `lower_bound` | This is what the packing's loops in it add up to. |
| `is_lightest` | This is the mark. Without it, the cuts may still be the lightest. |

If there's no plan to give, the call fails with a `Refusal`.

| Refusal | When it's given |
|-|-|
| `:protected_loop(steps)` | Every edge of this loop is protected. |
| `:pinned_loop(steps)` | In `cut_nodes`, every node on this loop has to stay. |
| `:duplicate_node(index)` | In `cut_nodes`, this node repeats a name. |
| `:unknown_node(index)` | In `cut_nodes`, this edge names a node that isn't listed. |
| `:too_heavy` | The weights of what may be removed add up to more than an Int holds. |
| `:too_large` | There are more than 2^30 edges or nodes. |

## Asking for the lightest plan
The *ordinary search*, which every call runs, builds a greedy ordering, improves it by moving single nodes, and puts back whatever isn't needed. It then packs loops, tries cutting what the packing has used up instead, and keeps that wherever it's lighter. It marks a tangle just when its cost equals its bound.

To search further, pass an `effort`, as in `cut_edges(edges, effort: thorough)`. It's a whole number that defaults to 0, and it counts steps and never the clock. Each unmarked tangle gets the whole effort to itself. If that *settles* the tangle, by showing which cuts are the lightest, it's marked. Otherwise it keeps the lightest cuts that were found.

`thorough` is an effort of a billion. With any weights and any packing limit, it settles every tangle of up to 20 nodes, and every tangle of up to 1,000 edges in which at most 16 items may be removed. It often settles larger ones that are sparse. A tangle with at most 22 removable items, or 22 nodes in `cut_edges`, is settled by a table, and any other gets simulated annealing and branch and bound in turns.

More effort never makes a tangle heavier or takes its mark away, and only changes its cuts for strictly lighter ones. It changes no refusal, packing or bound, so a marked tangle may cost more than its bound.

## Choosing the nodes that lead the order
`leaders` is a list of names that's empty by default. They move to the front of the plan's `order` in the sequence given, and the other nodes keep the sequence that they have without leaders. A name that isn't in the order, such as a removed node's, is passed over, and a repeated one counts where it's first given.

```stet
import local/cyclebreaker { Edge, cut_edges }

fn main() {
  edges: List<Edge<Text>> = [
    Edge { from: "app", to: "core" },
    Edge { from: "cli", to: "core" },
    Edge { from: "tests", to: "core" },
  ]

  Console.print(cut_edges(edges).order.join(", "))
  Console.print(cut_edges(edges, leaders: ["app", "cli"]).order.join(", "))
  Console.print(cut_edges(edges, leaders: ["core", "app"]).order.join(", "))
}
```
It prints this:
```text
tests, cli, app, core
app, cli, tests, core
app, tests, cli, core
```

Every remaining edge still points forward, so a leader waits for the nodes that lead into it, as `core` does here. A node is free once all those have been placed, and each place goes to the first leader that's free, or else to the next of the other nodes. So a leader that waits doesn't hold up those named after it. A league can pass all its teams in the order of its tiebreak, and the table is topped by the first of them that the cuts allow.

Leaders change only the order. The rest of the plan, and any refusal, is the same as without them.

## Limits
### Input
- A graph may have up to 2^30 edges and as many nodes, and the weights of what may be removed have to add up to an Int. Anything more is refused.
- A negative weight panics where the record is built, so test a number from outside with `Weight.of(n)`.

### How light a plan is
- An unmarked plan may not be the lightest. If the packing isn't stopped by its limit, the cost is at most `lower_bound` times the length of the longest loop in `packing`, whatever the weights. That's loose where loops are long, so compare `cost` with `lower_bound` itself.
- The packing stops once its loops have 20 million edges between them. That leaves the bound true but weaker, and may leave the plan heavier. You can change the number with `packing_limit`, and a different limit may give different cuts.
- All tangles share that one limit, so a large one that uses it up can leave another heavier. A higher limit or more effort is the remedy.
- A `packing_limit` of 0 skips the packing, and then nothing limits how far the plan can be from the lightest. No other limit gives a heavier plan than 0 does at the same effort.
- A node with more than 512 edges in or out is searched a part at a time. That keeps it fast, but can miss a shorter loop and so lower the bound.
- A tangle needs an effort of some thousands for each of its edges before it's likely to gain anything, so one of a million edges needs more than `thorough`.
- Effort passes over lighter cuts, and leaves the tangle unmarked, if they'd lengthen its listed loops by more than 20 million edges plus 20 for each edge that it has. That's measured from the cuts that the search started with, and where their loops were too long to keep, from an estimate that may be too high. It never applies to a tangle that `thorough` promises to settle.

### Time
- Nothing limits a call's time. The ordinary search doesn't stop early, and `effort` only limits the search that follows it.
- Some graphs of a few hundred thousand edges take over a minute. `cut_nodes` takes 80 s on a grid of 100,000 nodes whose rows and columns are rings, since each round of moves gains little. `cut_edges` takes 70 s on 300,000 random edges with weights up to 2^39, mostly to pack loops.
- Packing is also slow where long loops pass through many wide stages. A ring of 100 nodes with 1,500 two-edge paths of different weights at each step takes minutes.
- Parallel edges aren't slow in that way, since more than 8 are searched as one. So you can pass an edge for each match or each import, and the plan still lists each by itself.
- `thorough` adds at most about 5 seconds for a tangle of up to 150,000 edges, settled or not, and the slowest shape that was tried added 3 s. That's for each tangle, so hard ones add up. The graph of layers below has 556 tangles, and took up to two minutes.
- On a tangle that's too hard to settle, the time grows with the effort, so an effort of `Int.max_value()` may never return.

### Memory
- A call's memory is in proportion to your graph and the plan that you get back, apart from a table of up to 32 MB if you ask for effort. It doesn't grow with the effort.
- Every cut's loop is listed in full, and no setting avoids that. So many cuts with very long loops take time and memory to match. For example, 8,000 cuts whose loops average 4,000 edges take 750 MB with their packing.

### Leaders
- A leader pulls nothing forward, so it can come late, even behind nodes that have nothing to do with it. To bring it forward, name the nodes that lead into it as leaders too.
- Leaders don't change the cuts, so they may give an order that moving one node would improve.

## Measurements
Each row of this table is 1,000 random graphs of 6 to 10 nodes at effort 0, which tests/quality.tests sets against their true minimums. Other graphs may do worse.

| Call | Weights | Plans that are the lightest | Total cost | Worst plan ÷ its minimum | Total bound |
|-|-|-:|-:|-:|-:|
| `cut_edges` | All 1 | 99.4% | 0.3% over | 1.34 | 0.4% under |
| `cut_edges` | 1 to 1,000, spread evenly | 99.4% | 0.06% over | 1.09 | 0.4% under |
| `cut_edges` | 1 to 1,000, evenly by logarithm | 99.8% | 0.01% over | 1.04 | 0.2% under |
| `cut_nodes` | All 1 | 100% | Equal | 1.00 | 6.9% under |
| `cut_nodes` | 1 to 1,000, spread evenly | 98.1% | 0.6% over | 1.40 | 2.9% under |
| `cut_nodes` | 1 to 1,000, evenly by logarithm | 99.9% | 0.3% over | 1.43 | 0.7% under |

For larger graphs the minimum isn't known, so nor is how much of the gap is the plan's and how much the bound's. With those same weights on 4,000 random edges and 100 or 1,000 nodes, the cost is 1.2 to 2.3 times the bound. The next table is from bench/main.stet, on one core.

| Graph | Nodes | Edges | `cut_edges` | Cost ÷ bound | `cut_nodes` | Cost ÷ bound |
|-|-:|-:|-:|-:|-:|-:|
| A dense ranking | 500 | 125,000 | 1.3 s | 1.3 | 0.07 s | 1.4 |
| Layers, with 2% of the edges backward | 200,000 | 1,000,000 | 3 s | 1.1 | 1.7 s | 1.1 |
| Random | 10,000 | 50,000 | 0.7 s | 2.2 | 0.4 s | 3.4 |
| Random | 100,000 | 300,000 | 14 s | 2.8 | 8 s | 4.6 |

The last table shows what `thorough` gains, and is from bench/effort.stet, on one core. Edges have drawn weights, except in the knot, and nodes weigh 1.

| Graph | Call | Cost saved | Marked at effort 0 | Marked at `thorough` | Time added to each |
|-|-|-:|-:|-:|-:|
| 100 seasons of 10 teams | `cut_edges` | 1.1% | 32 | 100 | 0.04 ms |
| 100 seasons of 20 teams | `cut_edges` | 2.4% | 0 | 100 | 70 ms |
| 10 seasons of 30 teams | `cut_edges` | 3.0% | 0 | 0 | 0.5 s |
| Random, 100 nodes and 250 edges | `cut_edges` | None | No | Yes | 6 ms |
| | `cut_nodes` | None | No | Yes | 0.3 s |
| Random, 1,000 nodes and 4,000 edges | `cut_edges` | 3.0% | No | No | 1.4 s |
| | `cut_nodes` | 7.4% | No | No | 0.7 s |
| A knot of 10,000 nodes and 30,000 edges | `cut_edges` | 24% | No | No | 0.6 s |
| | `cut_nodes` | 7.0% | No | No | 0.9 s |
| Random, 50,000 nodes and 150,000 edges | `cut_edges` | 1.3% | No | No | 2.6 s |
| | `cut_nodes` | 2.3% | No | No | 1.7 s |

Naming 100,000 leaders adds at most about 0.2 s on the graphs of 300,000 edges in test/leaders.stet.

## What's proved, and what's only tested
`stet prove` checks the proofs, and `stet test --scripts` runs the tests.

### Proved
The search itself isn't proved. Its answer is **checked on every call**, and a wrong one would panic. What's proved is that an answer which passes those checks keeps the following rules. That holds in both modes, at any effort and with any leaders, and promises.stet defines the terms for your own edges and nodes.
- What remains has no loop.
- Each cut's loop is real, starts at that cut, and is broken by no other cut.
- No protected edge or node is removed, and nor is either end of a protected edge.
- The cost is the weight of the cuts, and none is listed twice.
- `order` has each remaining node once and nothing else, and every remaining edge points forward in it. In `cut_edges`, no cut edge does.
- No way of breaking every loop that respects the protections costs less than the plan's lower bound.
- The loops in `packing` are real, their amounts add up to the bound, and they load nothing removable beyond its weight.
- Every cut is listed in exactly one tangle, a tangle's cost is the weight of the cuts that it lists, and the tangles' costs and bounds add up to the plan's.
- The plan is marked exactly when all its tangles are. A tangle whose cost equals its bound is marked, and at effort 0 no other is.
- At effort 0, if the plan is marked, no way of breaking every loop that respects the protections costs less.
- A loop that's given as a reason for refusing is real, and nothing on it may be removed.

These are **proved of the code itself,** and rest on no check of the search:
- `:duplicate_node`, `:unknown_node`, `:too_heavy` and `:too_large` are only given when the table of refusals says so, and an index points at a node or an edge that's at fault. You never get a plan if a node is repeated or unlisted, or the weights are too heavy.
- The packing stays within `packing_limit`.
- Naming leaders never changes a plan's cuts or their loops. Its cost is checked to be their weight, so that stays the same too.
- `nodes_of` lists each node that the edges mention once, unprotected and with a weight of 1, and `names_along` lists a loop's nodes in order.

So if your input is well formed, within the limits and has any solution, you aren't refused.

The proofs cover calls that return, so they don't rule out a panic or a search that never ends. They're checked for names that are Ints, Texts, or records of a Text and an Int (proved.stet). For another type of name, put a claim on your own function that makes the call.

### Only tested
Several of these tests use a model, which is a slow and plain version that shares no code with the package.
- **That a marked tangle's cuts are the lightest is only tested,** unless the effort is 0 and the whole plan is marked. No check on the call would catch a false mark. Marks are compared with the model's minimum on drawn graphs of up to 10 nodes, and on those graphs with every edge split in two, which are mostly too large for the search's tables. Branch and bound is also compared with those tables on up to 14 nodes.
- Each tangle's nodes, cuts and lower bound, and the order of the tangles, are compared with the model.
- The rules about more effort are tested on drawn graphs at rising efforts. What `thorough` promises to settle is tested on drawn tangles of 20 nodes and of 16 items. test/effort.stet holds large, tiny and endless searches to limits on time and memory, with room for a slower machine.
- The places of the leaders and the other nodes are compared with the model. Tests also show that leaders change no bound, packing, tangle, mark or refusal, and test/leaders.stet fails if 100,000 of them add a second.
- Only tests show that a call returns, with no overflow and no check that panics. Drawn graphs of up to 10 nodes are compared with the model, and those of 5 nodes also get weights up to the largest Int. Fixed graphs go up to a million edges (test/large.stet).
- How light the plans are, and how close the bounds, is only tested, since a heavy plan and an empty packing would keep every proved rule. Drawn graphs test the limit on the cost that's given above, and that loops which share nothing removable get the lightest plan. A test fails if a figure for cost or bound gets worse in either of the first two tables of measurements.
- The measured times aren't tested. The graphs in test/hubs.stet, where a few nodes have very many edges, get 30 seconds each. Long chains (test/chains.stet, test/small_plans.stet) and rings of parallel edges (test/parallel.stet) get 10. Other graphs of those kinds may be slower.
- Packing limits are held to the cost at 0 on drawn graphs, with weights of 0 among the rest, and with and without effort.
- Memory is tested on drawn graphs of long chains. test/memory.stet allows them 500 bytes for each node or edge, and 40 for each edge of the plan's loops.
- Drawn graphs test that in `cut_edges` without leaders, moving one node in `order` wouldn't lower the cost. They also test that no more loops would fit in a full packing, and that no loop repeats a node.
- Tests show that other names give the same answers as Ints, and that the weights which are ignored change nothing.
- Fixed cases test which refusal you get when several apply, and the order of `nodes_of`.
