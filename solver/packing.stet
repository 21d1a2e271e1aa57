// Packs loops into the graph: each gets an amount, and the amounts of the loops through an item add
// up to no more than its weight. Whoever breaks every loop pays for every amount at least once.
import ./bundles { Bundled, Splitter }
import ./links { Links }
import ./puzzle { Loop, PackedLoop, Puzzle }
import ./search { Search, Start }

pub type Packer {
  // How much of each item's weight no loop has taken yet. A protected item never runs out.
  pub readonly spare: List<Int>,
  // No loop with room to spare crosses from one region to another.
  regions: List<Int>,
  next_region: Int,
  search: Search,
}

// Packs loops until no other fits, or the next would bring their total length over `limit`. Every
// loop passes through a cut, so only those are searched from. Those with short loops should come
// first, since they use up the least weight for what they add. The loops that it returns are of
// the input's edges.
pub fn pack_loops(bundled: Bundled, links: Links, cuts: [Size], limit: Size) -> List<PackedLoop> {
  claim result.sum(packed => packed.edges.size) <= limit

  var packer = Packer(bundled.whole, links), splitter = Splitter(bundled)
  var packing = List<PackedLoop>(), total_length = 0
  for cut in cuts {
    invariant total_length == packing.sum(packed => packed.edges.size) and total_length <= limit

    while packer.loop_through(bundled.whole, links, cut) is some(arcs) {
      var left = packer.fill(bundled.whole, arcs)
      while left.amount > 0 {
        invariant total_length == packing.sum(packed => packed.edges.size) and total_length <= limit

        part = splitter.split_off(bundled, edit left)
        total_length += part.edges.size
        if total_length > limit { return packing }
        packing.push(part)
      }
    }
  }

  packing
}

pub fn Packer.new(puzzle: Puzzle, links: Links) -> Packer {
  Packer {
    spare: puzzle.items.map(item => if item.is_protected { Int.max_value() } else { item.weight }),
    regions: links.components.map(component => Int(component)),
    next_region: puzzle.node_count,
    search: Search(puzzle.node_count),
  }
}

pub fn Packer.links_followed(self) -> Int { @search.links_followed() }

// Returns a short loop through this item on which every item has weight to spare.
pub fn Packer.loop_through(edit self, puzzle: Puzzle, links: Links, item: Size) -> Loop? {
  if @spare[item] == 0 { return none }

  region = @regions[puzzle.origin_of(item)]
  outcome = @search.find_loop(puzzle, links, Start.at(puzzle, item), link => {
    @spare[link.item(puzzle.mode)] > 0 and @regions[link.node] == region
  })

  match take outcome {
    :found(edges) => edges
    // No loop can both enter and leave these nodes, so later searches needn't repeat this one.
    :dead_end(nodes) | :no_way_in(nodes) => {
      for node in nodes { @regions[node] = @next_region }
      @next_region += 1
      none
    }
  }
}

// Gives a loop as much as its tightest item has left.
pub fn Packer.fill(edit self, puzzle: Puzzle, take edges: Loop) -> PackedLoop {
  items = edges.map(edge => puzzle.item_of(edge))
  amount = items.map(item => @spare[item]).min() else panic("a loop has an edge")
  for item in items {
    if not puzzle.items[item].is_protected { @spare[item] -= amount }
  }

  PackedLoop { edges, amount }
}
