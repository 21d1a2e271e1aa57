// The nodes that are waiting to be looked at again.
//
// Looking at a node takes as long as it has links, so it first waits for that much work to be done
// on others. Otherwise a hub would be looked at after every move of every one of its neighbors.
import ./links { Links }

pub type Agenda { queue: Heap<Entry>, is_waiting: List<Bool>, work_done: Int }

type Entry { due: Int, node: Size }

pub fn Agenda.new(node_count: Size) -> Agenda {
  Agenda { queue: Heap(), is_waiting: List.filled(node_count, false), work_done: 0 }
}

// Does nothing if the node is already waiting.
pub fn Agenda.add(edit self, links: Links, node: Size) {
  if @is_waiting[node] { return }
  @is_waiting[node] = true
  @queue.push(Entry { due: @work_done + links.degree(node), node }, is_sooner)
}

pub fn Agenda.next(edit self, links: Links) -> Size? {
  entry = try @queue.pop(is_sooner)
  @is_waiting[entry.node] = false
  @work_done += links.degree(entry.node)
  entry.node
}

fn is_sooner(a: Entry, b: Entry) -> Bool { (a.due, a.node) < (b.due, b.node) }
