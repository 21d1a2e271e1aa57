// Untangles a shop's modules, first by dropping imports and then by rewriting whole modules.
import cyclebreaker { Edge, Loop, Node, Tangle, cut_edges, cut_nodes, names_along }

// An import's weight is the number of calls that would have to change without it.
fn shop_imports() -> List<Edge<Text>> {
  [
    Edge { from: "orders", to: "billing", weight: 12 },
    Edge { from: "billing", to: "users", weight: 9 },
    Edge { from: "users", to: "orders", weight: 2 },
    Edge { from: "billing", to: "mail", weight: 4 },
    Edge { from: "mail", to: "orders", weight: 3 },
    Edge { from: "users", to: "login", is_protected: true },
    Edge { from: "login", to: "mail", weight: 5 },
    Edge { from: "mail", to: "users", weight: 1 },
    Edge { from: "orders", to: "catalog", weight: 6 },
    Edge { from: "catalog", to: "search", weight: 7 },
    Edge { from: "search", to: "catalog", weight: 2 },
  ]
}

// A module's weight is the days that it would take to rewrite.
fn shop_modules() -> List<Node<Text>> {
  [
    Node { name: "orders", weight: 8 },
    Node { name: "billing", weight: 5 },
    Node { name: "users", weight: 6 },
    Node { name: "mail", weight: 2 },
    Node { name: "login", weight: 1 },
    Node { name: "catalog", weight: 4 },
    Node { name: "search", weight: 3 },
  ]
}

fn route(imports: [Edge<Text>], steps: Loop) -> Text { names_along(imports, steps).join(" -> ") }

fn heading(tangle: Tangle<Text>) -> Text {
  verdict = if tangle.is_lightest { "the least possible" } else { "at best {tangle.lower_bound}" }
  "  {tangle.cost} among {tangle.nodes.join(", ")} ({verdict}):"
}

fn show_imports_to_drop(imports: [Edge<Text>]) {
  plan = cut_edges(imports) catch :protected_loop(steps) {
    Console.print("Nothing can be done, since all of {route(imports, steps)} is protected.")
    return
  }

  Console.print("Change {plan.cost} calls (no plan changes fewer than {plan.lower_bound}):")
  for tangle in plan.tangles {
    Console.print(heading(tangle))
    for position in tangle.cut_positions {
      cut = plan.cuts[position]
      edge = imports[cut.index]
      Console.print("    drop {edge.from} -> {edge.to}, because of {route(imports, cut.restores)}")
    }
  }

  Console.print("Each module then imports only later ones: {plan.order.join(", ")}")
}

fn show_modules_to_rewrite(modules: [Node<Text>], imports: [Edge<Text>]) {
  plan = cut_nodes(modules, imports)
  Console.print("Or spend {plan.cost} days (no plan takes fewer than {plan.lower_bound}):")
  for tangle in plan.tangles {
    Console.print(heading(tangle))
    for position in tangle.cut_positions {
      cut = plan.cuts[position]
      name = modules[cut.index].name
      Console.print("    rewrite {name}, because of {route(imports, cut.restores)}")
    }
  }
}

fn main() {
  show_imports_to_drop(shop_imports())
  show_modules_to_rewrite(shop_modules(), shop_imports())

  Console.print("And if login had to import users?")
  show_imports_to_drop(shop_imports() + [Edge { from: "login", to: "users", is_protected: true }])
}
