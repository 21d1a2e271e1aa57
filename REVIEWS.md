# Reviews

## 2027-01-06, at 89cbf84
Three bugs: two of speed, and one plan that's heavier than NOTES.md allows. I saw no panic, false
mark, false bound or false refusal. Settings are the defaults unless they're given. A number after an
edge or a node is its weight. Times are from single runs, three or four at once on four cores.

### Bugs, worst first
**1. `cut_edges` takes minutes on a chain of rising weights whose nodes all lead back to the first.**
- Input: with n = 50,000, an edge i→i+1 for each i from 0 to n − 1, and then an edge i→0 for each i
  from 1 to n. Each weighs i + 1. That's 100,000 edges.
- Right answer: cut 0→1 at a cost of 1, within seconds. The same graph takes 0.1 s with equal or drawn
  weights, or with its edges turned round. README.md says that a node with many edges is kept fast,
  and the plan has just one loop of two edges to list.
- Seen: that plan, after **272 s**. 10,000 edges take 1.5 s, 20,000 take 7 s, and 40,000 take 32 s. A
  `packing_limit` of 0 doesn't help.
- Likewise a ring of the nodes 1 to 33,333, each with an edge to and from the node 0, takes 88 s when
  each edge weighs its `from` + 1.

**2. `cut_edges` takes minutes on few nodes with many parallel edges of different weights.**
- Input: for each i from 0 to 299,999, an edge from i % 100 to (i + 1) % 100 that weighs
  1 + i * i % 997. That's a ring of 100 nodes, with 3,000 edges at each step.
- Right answer: cut the lightest step's 3,000 edges, at a cost of 1,496,256, within seconds. With a
  `packing_limit` of 0, that cost comes in 2.4 s.
- Seen: the same cost after **139 s**, unmarked, with a bound of 1,143,781. A million such edges, with
  weights drawn from 1 to 1,000, hadn't returned after 300 s. README.md warns of 70 s for a random
  graph with weights up to 2^39, but here the graph is one ring and the weights are small.

**3. Where something weighs 0, the default plan can be heavier than with a `packing_limit` of 0.**
NOTES.md says that another limit gives "never heavier" cuts than 0 at the same effort.
- Input to `cut_nodes`: the nodes a 9, b 4, c 8, d 0, e 9, f 4, g 8, h 8, and the edges c→b, c→h, a→c,
  e→c, f→d, d→a, e→h, g→a, c→f, b→e, h→g, h→e.
  Right answer: 12, which a limit of 0 gives. Seen: **16**.
- Input to `cut_edges`: e→b 4, c→a 8, e→g 5, d→f 5, c→g 1, f→c 1, a→b 9, g→d 2, c→f 0, f→b 1, b→d 5,
  d→e 8.
  Right answer: 7, which a limit of 0 gives. Seen: **8**.
- It's rare: 4 of about 450,000 drawn graphs, each with a weight of 0. The plans are otherwise valid.

### For the owner to decide
- **Should a leader pull forward what leads into it?** With tests→app, x→y, y→z and the leader app, the
  order is x, y, z, tests, app. So an entry point that one test imports can come last, behind unrelated
  modules, with no warning. The ticket asks for the front. This is the open question in NOTES.md.
- **Should the cuts' loops have a limit at effort 0?** A protected chain of 20,000 tasks that each lead
  back to the first has only 40,000 edges, but takes 5.5 GB, and that grows with the square of the
  chain. README.md warns of it, but a caller has no setting that avoids it.
- **Should the ordinary search be able to stop early?** README.md's slowest graphs take 70 to 80 s. A
  ring of ten stages of 10,000 nodes, each with three drawn edges to the next stage and weights up to
  2^20, took `cut_edges` 141 s.
- **Does it matter that leaders can give an order which one move would improve?** With e→c 9, b→e 3,
  b→c 4, a→b 5, d→b 7, c→a 2, b→d 6, e→d 4 and the leader a, the order is a, e, d, b, c at a cost of 11.
  Moving b to second place would cost 9. The ticket requires that order and those cuts, so I count it
  as a slip in README.md, which said that no such move exists.

### What I tried
All of it ran in a separate project that added the package.
- 76,000 drawn graphs in both modes, each at three packing limits and six efforts, against true
  minimums from a solver of my own. They had ties, weights of 0, totals near the largest Int,
  protections, self-loops and parallel edges. Many were enlarged from a graph with a known answer, to
  get past the tables. I checked marks, bounds, refusals, the rules on effort, and that leaders go
  where NOTES.md says and change nothing else. Another 370,000 graphs compared just two packing limits.
- 21 shapes, with six choices of weights and input order, in both modes, at 30,000 and 150,000 edges.
  On the larger ones that were unmarked after at most 8 s, `thorough` added at most 5.2 s.
- README.md's example of leaders, names that are empty, not ASCII, tuples or optionals, and a caller's
  own claim with tuples as names, which was proved.
- Not tried: `:too_large`, which needs more memory than I had.

## 2027-01-06, a second review, at 5ae5e0d
Two more bugs, one in each mode: a small plan takes gigabytes. The three above are still open. I saw
no panic, false mark, false bound or false refusal. Settings are the defaults, and weights are 1,
unless they're given. Memory is the caller's peak, and times are from single runs.

### Bugs, worst first
README.md warns that many cuts with very long loops take memory to match. Neither of these plans has
many long loops, so that doesn't cover them, and nor does the question above about listing loops.

**4. `cut_edges` takes 11 GB on 60,000 edges to cut one, where a chain is protected.**
- Input: two chains of n = 20,000 steps, where each step of the first leads to the same step of the
  second, and one edge leads back. In this order:
  - a protected edge i→i+1 for each i from 0 to n − 2;
  - an edge n+i→n+i+1 that weighs 2, for the same i;
  - an edge i→n+i for each i from 0 to n − 1;
  - the edge 2n−1→0.
- Right answer: cut that last edge at a cost of 1, in megabytes. The plan lists one loop of 20,001
  edges, and packs one. With nothing protected, the same graph costs 1 and takes 16 MB and 0.04 s.
- Seen: one cut at that cost, after **11.4 GB** and 12 s. It grows with the square of n: 5,000 takes
  0.7 GB, and 10,000 takes 2.8 GB. So 90,000 edges should exhaust 24 GB, which I didn't run. A
  `packing_limit` of 0 doesn't help: at n = 10,000 it takes the same memory, and costs 10,000.

**5. `cut_nodes` takes 5 GB on 100,000 edges, with no weights or protections.**
- Input: with n = 20,000, the nodes 0 to 2n − 1, and these edges in this order:
  - i→i+1 and i+1→i for each i from 0 to n − 2;
  - n+i→n+i+1 for the same i;
  - i→n and 2n−1→i for each i from 0 to n − 1.
- Right answer: a cost of 10,001, for every other node of the two-way chain and one node of the other
  chain, in megabytes. With a `packing_limit` of 0, that cost takes 20 MB and 0.05 s.
- Seen: the same cost, after **5.1 GB** and 11 s, though the cuts' loops have only 40,001 edges between
  them, and the packing 20,000. It grows with the square of n: 10,000 takes 1.3 GB.

**More on bug 3: it's less rare on larger graphs.** With 100 nodes and 400 drawn edges that weigh 0 to
9, the default plan of `cut_edges` was heavier than with a limit of 0 in 29 of 1,000 graphs, by up to
5.5%. With weights from 1 to 9, it never was. It can also appear only once there's effort: one drawn
graph with weights of 0 cost 55 at a limit of 0 and 53 at a limit of 80, but with some effort, 52 and 53.

### For the owner to decide
- **Should each tangle get its own share of the packing?** One large tangle can use it all up, and make
  an unrelated small one far heavier. The edges 0→1 300, 0→3 2, 3→4 2, 4→0 100, 2→4 200 and 1→2 cost 3
  by themselves, marked. Add a protected chain 10→11→…→5010, 5,000 parallel edges 5010→9, and the edges
  9→10 5,000 and 10→9. The small tangle then costs **100**, unmarked, with a bound of 0. README.md says
  that a stopped packing may leave the plan heavier, but also that each tangle is a separate job, and
  no field says that the packing stopped. `thorough`, or twice the limit, brings back the 3.

### What I tried
All of it ran in separate projects that added the package.
- 4,000 graphs of up to about 20,000 edges, joined together from chains, trees and hubs, with whole
  parts protected or weighing 0. I compared time and memory with the size of the plan. About 1,700
  unmarked plans of these, some at a limit of 0, were run again at `thorough`, which added at most
  2.6 s and 200 MB. On nine that I enlarged to 100,000 edges or more, it added at most 3.9 s.
- 3,000 drawn tangles of 11 to 24 nodes, on both sides of the tables' limit, at three packing limits
  and six efforts, against an exact solver of my own. Only bug 3 showed. `thorough` settled all those
  of up to 22 nodes.
- 30,000 small graphs, each alone, beside a copy of itself and beside an unrelated loop. The costs
  always added up.
- In both modes, at 150,000 to 500,000 edges: a league of 1,000, matches between near ranks, a few
  popular nodes, many protections, half the weights 0, and 300,000 self-loops. None took over 9 s.
- A caller built for JavaScript, with effort and weights up to 2^50. On five graphs it gave the same
  costs and orders as the native build.
- Still not tried: `:too_large`.
