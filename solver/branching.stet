// Branch and bound: tries removing an item and then keeping it, and gives up on a branch once a
// packing shows that it has nothing lighter than the best so far. It would settle any tangle in the
// end, and only remembers the branch that it's on.
import ./best { Best }
import ./draft { Draft }
import ./meter { Meter }
import ./packing { Packer }
import ./piece { Piece }
import ./puzzle { Puzzle }

pub type Branching {
  // What's left to decide. An item that's removed weighs 0 here, and one that's kept is protected.
  puzzle: Puzzle,
  decisions: List<Decision> = [],
  // The weight of what's removed.
  cost: Int = 0,
}

type Decision { item: Size, is_removed: Bool }

// What a packing says about a branch.
type Outlook =
  | unfinished
  | nothing_lighter
  // Only `slack` more weight would make the branch hopeless, and `spare` is what each item has
  // left.
  | open(slack: Int, spare: List<Int>, next: Size?)

pub fn Branching.new(piece: Piece) -> Branching { Branching { puzzle: piece.puzzle } }

// Goes on for about this many steps. Returns true once no branch is left, which means that `best`
// is the lightest there is.
pub fn Branching.explore(
  edit self,
  piece: Piece,
  steps: Int,
  edit best: Best,
  edit meter: Meter,
) -> Bool {
  deadline = meter.spent + steps
  loop {
    match @outlook(piece, best, deadline, edit meter) {
      :unfinished => return false
      :nothing_lighter => if not @backtrack(piece) { return true }
      :open(slack, spare, next) => {
        // What the packing has used up breaks every loop. If it found none, that's only what's
        // removed or weighs nothing, so it's lighter, and once it's kept the next pass closes this
        // branch.
        if next is none or @decisions.is_empty() {
          best.offer(piece, Draft.without(piece.puzzle, spare.map(left => left == 0)), edit meter)
        }

        if next is some(item) {
          @keep_those_too_heavy(slack, spare)
          @remove(item)
        }
      }
    }
  }
}

fn Branching.outlook(self, piece: Piece, best: Best, deadline: Int, edit meter: Meter) -> Outlook {
  var slack = best.cost - @cost
  if slack <= 0 { return :nothing_lighter }

  meter.spend(500 + 10 * (@puzzle.items.size + @puzzle.node_count))
  var packer = Packer(@puzzle, piece.links), next: Size? = none, fewest = Int.max_value()

  // Every loop passes through one of the best cuts.
  for cut in best.cuts {
    loop {
      if meter.spent > deadline { return :unfinished }
      before = packer.links_followed()
      found = packer.loop_through(@puzzle, piece.links, cut)
      meter.spend_on_links(packer.links_followed() - before)
      packed = packer.fill(@puzzle, found else break)

      // A loop on which everything is kept has the largest amount there is.
      if packed.amount >= slack { return :nothing_lighter }
      slack -= packed.amount

      // The fewer ways there are to break a loop, the sooner they've all been tried.
      meter.spend_on_links(packed.edges.size)
      choices = packed.edges
        .map(edge => @puzzle.item_of(edge))
        .filter(item => not @puzzle.items[item].is_protected)
      if choices.size < fewest {
        fewest = choices.size
        next = choices.first_where(item => packer.spare[item] == 0)
      }
    }
  }

  :open(slack, packer.spare, next)
}

// Removing an item costs its spare weight on top of what the packing adds up to.
fn Branching.keep_those_too_heavy(edit self, slack: Int, spare: [Int]) {
  for item, left in spare {
    if left >= slack and not @puzzle.items[item].is_protected { @keep(item) }
  }
}

fn Branching.remove(edit self, item: Size) {
  @decisions.push(Decision { item, is_removed: true })
  @cost += @puzzle.items[item].weight
  @puzzle.items[item].weight = 0
}

fn Branching.keep(edit self, item: Size) {
  @decisions.push(Decision { item, is_removed: false })
  @puzzle.items[item].is_protected = true
}

// Undoes all since the last removal, and keeps that item instead. Returns false if there's none.
fn Branching.backtrack(edit self, piece: Piece) -> Bool {
  while @decisions.pop() is some(decision) {
    @puzzle.items[decision.item] = piece.puzzle.items[decision.item]
    if decision.is_removed {
      @cost -= @puzzle.items[decision.item].weight
      @keep(decision.item)
      return true
    }
  }

  false
}
