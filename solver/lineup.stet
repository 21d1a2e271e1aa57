// An ordering of nodes in which one can be moved, and two compared, without touching the others.
//
// It's a linked list whose nodes have rising ranks with wide gaps between them. A node that moves
// takes the middle of a gap, and when a gap runs out, the ranks near it are spread out again.

// Every node's rank is above 0 and below this.
pub const top_rank = 1 << 62

// Each list has two more entries than there are nodes, for the markers at the front and the back.
pub type Lineup { ranks: List<Int>, next: List<Size>, previous: List<Size> }

// `order` has each of the nodes 0..order.size once.
pub fn Lineup.new(order: [Size]) -> Lineup {
  var lineup = Lineup {
    ranks: List.filled(order.size + 2, 0),
    next: List.filled(order.size + 2, Size(0)),
    previous: List.filled(order.size + 2, Size(0)),
  }

  var last = lineup.front()
  for node in order {
    lineup.join(last, node)
    last = node
  }

  lineup.join(last, lineup.back())
  lineup.ranks[lineup.back()] = top_rank
  lineup.spread(lineup.front(), lineup.back(), order.size)
  lineup
}

// A marker that comes before every node. Moving a node after it makes that node the first.
pub fn Lineup.front(self) -> Size { @ranks.size - 2 }

fn Lineup.back(self) -> Size { @ranks.size - 1 }

// An earlier node has a lower rank. Any move may change any node's rank.
pub fn Lineup.rank(self, node: Size) -> Int { @ranks[node] }

// Returns the node just before this one, or else the front marker.
pub fn Lineup.before(self, node: Size) -> Size { @previous[node] }

pub fn Lineup.nodes(self) -> List<Size> {
  var nodes = List<Size>(), node = @next[@front()]
  while node != @back() {
    nodes.push(node)
    node = @next[node]
  }

  nodes
}

// Puts `node` just after `anchor`. If they're the same, it stays where it is.
pub fn Lineup.move_after(edit self, node: Size, anchor: Size) {
  if node == anchor { return }

  @join(@previous[node], @next[node])
  follower = @next[anchor]
  @join(anchor, node)
  @join(node, follower)

  // Asking for more room of a longer stretch is what keeps the stretches short on average.
  var low = anchor, high = follower, count = 1
  while @ranks[high] - @ranks[low] <= count * count {
    if low != @front() {
      low = @previous[low]
      count += 1
    }

    if high != @back() {
      high = @next[high]
      count += 1
    }
  }

  @spread(low, high, count)
}

// Puts the nodes together just after `anchor`, in the order that they have now.
pub fn Lineup.move_all_after(edit self, nodes: [Size], anchor: Size) {
  var last = anchor
  for node in nodes.sorted_by(node => @rank(node)) {
    @move_after(node, last)
    last = node
  }
}

fn Lineup.join(edit self, first: Size, second: Size) {
  @next[first] = second
  @previous[second] = first
}

// Gives evenly spaced ranks to the `count` nodes between `low` and `high`.
fn Lineup.spread(edit self, low: Size, high: Size, count: Int) {
  gap = (@ranks[high] - @ranks[low]) / (count + 1)
  var node = low
  for _ in 0..count {
    @ranks[@next[node]] = @ranks[node] + gap
    node = @next[node]
  }
}
