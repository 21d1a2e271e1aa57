// Large graphs with small plans, which have to take under 10 seconds and 300 MB, either way round.
import cyclebreaker { Edge, Node, Refusal, cut_edges, cut_nodes }
import tasks { Limits }
import ../bench/shapes { detour, ladder, rising_chain, rising_wheel, turned_round }
import ./harness { check }

const limits = Limits { cpu: :total(10s), memory: 300_000_000 }

fn check_both_ways(
  shape: Str,
  edges: [Edge<Int>],
  is_right: fn([Edge<Int>]) -> Bool fails Refusal,
) {
  check(shape, limits, () => is_right(edges))
  turned = turned_round(edges)
  check("{shape}, turned round,", limits, () => is_right(turned))
}

fn main() {
  check_both_ways("a ladder with a protected side", ladder(20_000), edges => {
    plan = cut_edges(edges)
    plan.cuts.map(cut => cut.index) == [edges.size - 1] and plan.cost == 1 and plan.is_lightest
  })

  check_both_ways("a two-way chain with a detour", detour(20_000), edges => {
    plan = cut_nodes(List.filled_by(40_000, name => Node<Int> { name }), edges)
    plan.cost == 10_001 and plan.lower_bound >= 10_000
  })

  check_both_ways("a chain of rising weights", rising_chain(50_000), edges => {
    plan = cut_edges(edges)
    plan.cuts.map(cut => cut.index) == [0] and plan.cost == 1 and plan.is_lightest
  })

  check_both_ways("a wheel of rising weights", rising_wheel(33_333), edges => {
    plan = cut_edges(edges)
    plan.cost == 33_335 and plan.is_lightest
  })
}
