// What the scripts in this folder share. It has no main, so it isn't run as one.
import cyclebreaker { Plan, Refusal }
import tasks { Limits, StopReason, StopReport }

// Each case starts with the label of the call.
pub type Problem = stopped(Text, StopReason) | wrong(Text)

Problem is Shown {
  fn text(self) -> Text {
    match self {
      :stopped(label, reason) => "{label} was stopped: {reason}"
      :wrong(label) => "{label} has a plan that wasn't expected"
    }
  }
}

// Fails if the call panics, goes over a limit or returns false.
pub fn check(label: Str, limits: Limits, is_right: fn() -> Bool fails Refusal) {
  has_passed = tasks.isolated(limits: limits, () => is_right()) catch StopReport(report) {
    fail Problem.stopped(label, report.reason)
  }

  if not has_passed { fail Problem.wrong(label) }
}

// The same, where any plan will do.
pub fn check_finishes(label: Str, limits: Limits, solve: fn() -> Plan<Int> fails Refusal) {
  check(label, limits, () => {
    _ = solve()
    true
  })
}

// How many edges a plan's loops have between them, in its cuts and its packing.
pub fn listed_edges(plan: Plan<Int>) -> Int {
  plan.cuts.sum(cut => cut.restores.size) + plan.packing.sum(packed => packed.edges.size)
}
