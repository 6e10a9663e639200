// Why `affected()` and `alternatives()` have just the names that they should.

part of faultfinder

proof fn ties_have_the_alternatives(
  tree: SupplyTree,
  reports: [Report],
  faults: [Text],
  alternatives: [Text],
  ties: [Tie],
  name: Text,
) {
  require tree.lists_ties(reports, faults, alternatives, ties)
  claim ties.flat_map(tie => tie.alternatives).has(name) == alternatives.has(name)

  prove every tie in ties { not tie.alternatives.has(name) or alternatives.has(name) }
}

// Ties that shared an alternative would have the same head, and so the same place in the order.
proof fn alternatives_once(
  tree: SupplyTree,
  reports: [Report],
  faults: [Text],
  alternatives: [Text],
  ties: [Tie],
) {
  require tree.lists_ties(reports, faults, alternatives, ties), tree.are_in_order(ties)
  claim names_once(tree.nodes, ties.flat_map(tie => tie.alternatives))

  prove every tie in ties {
    every head in alternatives {
      if tree.is_tie_under(reports, faults, alternatives, head, tie) {
        names_once(tree.nodes, tie.alternatives)
      }
    }
  } by {
    some_names_once(tree, node => tree.supplies(head, node.name) and alternatives.has(node.name))
  }

  prove every later in 0..ties.size {
    every earlier in 0..later {
      every name in ties[earlier].alternatives { not ties[later].alternatives.has(name) }
    }
  } by {
    sharing_ties_are_one(tree, reports, faults, alternatives, ties[earlier], ties[later], name)
  }

  joined_names_once(tree.nodes, ties, tie => tie.alternatives)
}

proof fn sharing_ties_are_one(
  tree: SupplyTree,
  reports: [Report],
  faults: [Text],
  alternatives: [Text],
  one: Tie,
  other: Tie,
  name: Text,
) {
  claim every head in alternatives {
    every other_head in alternatives {
      if tree.is_highest(alternatives, head)
          and tree.is_highest(alternatives, other_head)
          and tree.is_tie_under(reports, faults, alternatives, head, one)
          and tree.is_tie_under(reports, faults, alternatives, other_head, other)
          and one.alternatives.has(name)
          and other.alternatives.has(name) {
        one == other
      }
    }
  } by {
    suppliers_are_in_line(tree, head, other_head, name)
  }
}

proof fn flat_lists_agree(
  tree: SupplyTree,
  reports: [Report],
  silence: Silence,
  diagnosis: Diagnosis,
) {
  spec faults = diagnosis.faults.map(fault => fault.node)
  spec alternatives = tree.alternatives_to(reports, silence, faults)
  spec affected = diagnosis.faults.flat_map(fault => fault.customers)
  spec tied = diagnosis.ties.flat_map(tie => tie.alternatives)

  require tree.are_separate(faults)
  require every fault in diagnosis.faults {
    fault.customers == tree.customers_of(fault.node, tree.nodes)
  }

  require tree.lists_ties(reports, faults, alternatives, diagnosis.ties),
    tree.are_in_order(diagnosis.ties)

  claim names_once(tree.nodes, affected) and names_once(tree.nodes, tied)
  claim every node in tree.nodes {
    affected.has(node.name) == (node.is_customer and tree.is_out(faults, node.name))
  }

  claim every node in tree.nodes {
    tied.has(node.name) == tree.is_alternative(reports, silence, faults, node.name)
  } by {
    ties_have_the_alternatives(tree, reports, faults, alternatives, diagnosis.ties, node.name)
  }

  cut_off_are_listed_once(
    tree,
    diagnosis.faults,
    fault => fault.customers,
    node => node.is_customer,
  )
  alternatives_once(tree, reports, faults, alternatives, diagnosis.ties)
}
