// Packs loops into the graph: each gets an amount, and the amounts of the loops through an item add
// up to no more than its weight. Whoever breaks every loop pays for every amount at least once.
import ./links { Link, Links }
import ./puzzle { Cut, Loop, PackedLoop, Puzzle }
import ./search { Search }

type Packer {
  // How much of each item's weight no loop has taken yet. A protected item never runs out.
  spare: List<Int>,
  // No loop with room to spare crosses from one region to another.
  regions: List<Int>,
  next_region: Int,
  search: Search,
}

// A cut, and how long the last loop that was found through it is.
type Lead { length: Size, item: Size }

// Packs loops until no other fits. Every loop passes through a cut, so only those are searched
// from. Short loops go first, since they use up the least weight for what they add.
pub fn pack_loops(puzzle: Puzzle, links: Links, cuts: [Cut]) -> List<PackedLoop> {
  var packer = Packer {
    spare: puzzle.items.map(item => if item.is_protected { Int.max_value() } else { item.weight }),
    regions: links.components.map(component => Int(component)),
    next_region: puzzle.node_count,
    search: Search(puzzle.node_count),
  }

  var leads =
    Heap.of(cuts.map(cut => Lead { length: cut.restores.size, item: cut.index }), is_shorter)
  var packing = List<PackedLoop>()
  while leads.pop(is_shorter) is some(lead) {
    edges = packer.loop_through(puzzle, links, lead.item) else continue
    leads.push(Lead { length: edges.size, item: lead.item }, is_shorter)
    if edges.size <= lead.length { packing.push(packer.fill(puzzle, edges)) }
  }

  packing
}

fn is_shorter(a: Lead, b: Lead) -> Bool { (a.length, a.item) < (b.length, b.item) }

// Returns a shortest loop through this item on which every item has weight to spare.
fn Packer.loop_through(edit self, puzzle: Puzzle, links: Links, item: Size) -> Loop? {
  origin = puzzle.arcs[item].from
  region = @regions[origin]
  step = Link { node: u32(puzzle.arcs[item].to), edge: u32(item) }
  if @spare[item] == 0 or @regions[step.node] != region { return none }

  outcome = @search.find_loop(puzzle, links, origin, [step], link => {
    @spare[link.edge] > 0 and @regions[link.node] == region
  })

  match take outcome {
    :found(edges) => edges
    // No loop can both enter and leave these nodes, so later searches needn't repeat this one.
    :dead_end(nodes) | :no_way_in(nodes) => {
      for node in nodes { @regions[node] = @next_region }
      @next_region += 1
      none
    }
  }
}

// Gives a loop as much as its tightest item has left.
fn Packer.fill(edit self, puzzle: Puzzle, take edges: Loop) -> PackedLoop {
  amount = edges.map(edge => @spare[edge]).min() else panic("a loop has an edge")
  for edge in edges {
    if not puzzle.items[edge].is_protected { @spare[edge] -= amount }
  }

  PackedLoop { edges, amount }
}
