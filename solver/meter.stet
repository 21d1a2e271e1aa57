// Counts the work that's done on one tangle, in steps that take roughly a nanosecond each.
//
// A search can't read its effort from here, but is only stopped by it. So one with more effort does
// all that one with less did before it goes on, and can't end with a worse answer.

pub type Effort = Int where it >= 0

pub type OutOfEffort {}

pub type Meter { effort: Effort, pub readonly spent: Int }

pub fn Meter.new(effort: Effort) -> Meter { Meter { effort, spent: 0 } }

pub fn Meter.spend(edit self, steps: Int) fails OutOfEffort {
  if steps > @effort - @spent { fail OutOfEffort {} }
  @spent += steps
}

// Pays for sorting or queuing this many things.
pub fn Meter.spend_on_sorting(edit self, count: Int) fails OutOfEffort {
  @spend(100 + count * (20 + 6 * count.bit_width()))
}

// Pays for following this many links, each of which may miss the cache.
pub fn Meter.spend_on_links(edit self, count: Int) fails OutOfEffort { @spend(100 + count * 20) }
