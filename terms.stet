// The terms in which the public calls' claims are written. They speak of the caller's own nodes,
// names and reports, and are never compiled.

part of faultfinder

// Whether a reason for refusing a list of nodes is true.
spec fn is_true_of(nodes: [Node], error: TreeError) -> Bool {
  match error {
    :duplicate_name(name) => any row in 0..nodes.size {
      nodes[row].name == name and any earlier in 0..row { nodes[earlier].name == name }
    }
    :unknown_parent(name, parent) => has_link(nodes, name, parent) and not has_node(nodes, parent)
    :supply_loop(names) => names.size > 0
      and (every at in 1..names.size { has_link(nodes, names[at - 1], names[at]) })
      and has_link(nodes, names[names.size - 1], names[0])
  }
}

spec fn has_node(nodes: [Node], name: Str) -> Bool {
  any node in nodes { node.name == name }
}

spec fn has_link(nodes: [Node], name: Str, parent: Str) -> Bool {
  any node in nodes { node.name == name and node.parent == parent }
}
