// Large graphs with small plans, which have to take under 10 seconds and 300 MB, either way round.
import cyclebreaker { Edge, Node, Refusal, cut_edges, cut_nodes }
import tasks
import ../bench/shapes { detour, ladder, rising_chain, rising_wheel, turned_round }

type Problem = stopped(Text, tasks.StopReason) | wrong(Text)

Problem is Shown {
  fn text(self) -> Text {
    match self {
      :stopped(label, reason) => "{label} was stopped: {reason}"
      :wrong(label) => "{label} has a plan that wasn't expected"
    }
  }
}

fn check(shape: Str, edges: [Edge<Int>], is_right: fn([Edge<Int>]) -> Bool fails Refusal) {
  check_one(shape, () => is_right(edges))
  turned = turned_round(edges)
  check_one("{shape}, turned round,", () => is_right(turned))
}

fn check_one(label: Str, is_right: fn() -> Bool fails Refusal) {
  limits = tasks.Limits { cpu: :total(10s), memory: 300_000_000 }
  has_passed = tasks.isolated(limits: limits, () => is_right()) catch tasks.StopReport(report) {
    fail Problem.stopped(label, report.reason)
  }

  if not has_passed { fail Problem.wrong(label) }
}

fn main() {
  check("a ladder with a protected side", ladder(20_000), edges => {
    plan = cut_edges(edges)
    plan.cuts.map(cut => cut.index) == [edges.size - 1] and plan.cost == 1 and plan.is_lightest
  })

  check("a two-way chain with a detour", detour(20_000), edges => {
    plan = cut_nodes(List.filled_by(40_000, name => Node<Int> { name }), edges)
    plan.cost == 10_001 and plan.lower_bound >= 10_000
  })

  check("a chain of rising weights", rising_chain(50_000), edges => {
    plan = cut_edges(edges)
    plan.cuts.map(cut => cut.index) == [0] and plan.cost == 1 and plan.is_lightest
  })

  check("a wheel of rising weights", rising_wheel(33_333), edges => {
    plan = cut_edges(edges)
    plan.cost == 33_335 and plan.is_lightest
  })
}
