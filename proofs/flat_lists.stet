// Why `affected()` and `alternatives()` have just the names that they should.

part of faultfinder

proof fn affected_are_cut_off(tree: SupplyTree, faults: [Fault], row: Size) {
  require every fault in faults { fault.customers == tree.customers_of(fault.node, tree.nodes) }
  require row < tree.nodes.size

  spec node = tree.nodes[row]
  claim faults.flat_map(fault => fault.customers).has(node.name)
    == (node.is_customer and tree.is_out(faults.map(fault => fault.node), node.name))

  prove every fault in faults {
    fault.customers.has(node.name) == (node.is_customer and tree.supplies(fault.node, node.name))
  }
}

proof fn ties_have_the_alternatives(
  tree: SupplyTree,
  faults: [Text],
  alternatives: [Text],
  ties: [Tie],
  name: Text,
) {
  require tree.lists_ties(faults, alternatives, ties)
  claim ties.flat_map(tie => tie.alternatives).has(name) == alternatives.has(name)

  prove every tie in ties { not tie.alternatives.has(name) or alternatives.has(name) }
}

proof fn flat_lists_agree(tree: SupplyTree, reports: [Report], found: Diagnosis) {
  spec faults = found.faults.map(fault => fault.node)
  spec alternatives = tree.alternatives_to(reports, faults)

  require every fault in found.faults {
    fault.customers == tree.customers_of(fault.node, tree.nodes)
  }

  require tree.lists_ties(faults, alternatives, found.ties)

  claim every row, node in tree.nodes {
    found.faults.flat_map(fault => fault.customers).has(node.name)
      == (node.is_customer and tree.is_out(faults, node.name))
  } by {
    affected_are_cut_off(tree, found.faults, row)
  }

  claim every node in tree.nodes {
    found.ties.flat_map(tie => tie.alternatives).has(node.name)
      == tree.is_alternative(reports, faults, node.name)
  } by {
    ties_have_the_alternatives(tree, faults, alternatives, found.ties, node.name)
  }
}
