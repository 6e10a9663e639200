// General facts about which nodes supply which.

part of faultfinder

proof fn supplies_passes_on(tree: SupplyTree, upper: Str, middle: Str, lower: Str) {
  decreases tree.position(lower)
  claim if tree.supplies(upper, middle) and tree.supplies(middle, lower) {
    tree.supplies(upper, lower)
  }

  if parent_of(tree.nodes, lower) is some(parent) {
    supplies_passes_on(tree, upper, middle, parent)
  }
}

proof fn supplier_comes_first(tree: SupplyTree, upper: Str, lower: Str) {
  decreases tree.position(lower)
  claim if tree.supplies(upper, lower) {
    upper == lower or tree.position(upper) < tree.position(lower)
  }

  if parent_of(tree.nodes, lower) is some(parent) { supplier_comes_first(tree, upper, parent) }
}

// Of two nodes that supply a third, one supplies the other.
proof fn suppliers_are_in_line(tree: SupplyTree, one: Str, other: Str, lower: Str) {
  decreases tree.position(lower)
  claim if tree.supplies(one, lower) and tree.supplies(other, lower) {
    tree.supplies(one, other) or tree.supplies(other, one)
  }

  if parent_of(tree.nodes, lower) is some(parent) {
    suppliers_are_in_line(tree, one, other, parent)
  }
}
