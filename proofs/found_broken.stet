// Why a node that was found broken is always cited, and is a fault unless it has to be beneath one.

part of faultfinder

// Whether just the positions of the nodes that were found broken are marked.
spec fn SupplyTree.marks_found_broken(self, reports: [Report], is_marked: [Bool]) -> Bool {
  is_marked.size == @nodes.size and every row, node in @nodes {
    is_marked[@position_of_row[row]] == was_found_broken(reports, node.name)
  }
}

// The report is a certain outage, so there's a fault at its node or above it.
proof fn found_broken_are_cited(tree: SupplyTree, reports: [Report], diagnosis: Diagnosis) {
  spec faults = diagnosis.faults.map(fault => fault.node)

  require tree.allows(reports, faults)
  require cites_just(diagnosis.doubted, reports, report => tree.overrules(faults, report))
  require every fault in diagnosis.faults { tree.lists_outages(reports, fault) }

  claim every index, report in reports {
    if report.is_found_broken {
      not cites(diagnosis.doubted, index) and any fault in diagnosis.faults {
        tree.supplies(fault.node, report.node) and cites(fault.explains, index)
      }
    }
  }
}

// A node that's out but isn't a fault is beneath one, which `other` cuts off too.
proof fn is_beneath_other_fault(tree: SupplyTree, faults: [Text], other: [Text], name: Text) {
  require every fault in faults { tree.is_out(other, fault) }
  require tree.is_out(faults, name), not faults.has(name)
  claim any upper in other { upper != name and tree.supplies(upper, name) }

  if faults.first_where(each => tree.supplies(each, name)) is some(fault)
      and other.first_where(each => tree.supplies(each, fault)) is some(upper) {
    supplies_passes_on(tree, upper, fault, name)
    supplier_comes_first(tree, upper, fault)
    supplier_comes_first(tree, fault, name)
  }
}

proof fn supplier_comes_first(tree: SupplyTree, upper: Str, lower: Str) {
  decreases tree.position(lower)
  claim if tree.supplies(upper, lower) {
    upper == lower or tree.position(upper) < tree.position(lower)
  }

  if parent_of(tree.nodes, lower) is some(parent) { supplier_comes_first(tree, upper, parent) }
}

proof fn found_broken_are_blamed(
  tree: SupplyTree,
  reports: [Report],
  silence: Silence,
  faults: [Text],
) {
  spec alternatives = tree.alternatives_to(reports, silence, faults)

  require tree.allows(reports, faults), every fault in faults { has_node(tree.nodes, fault) }
  require every other: List<Text> {
    if tree.is_cheapest(reports, silence, other) {
      tree.differs_only_in_ties(faults, alternatives, other)
    }
  }

  claim every other: List<Text> {
    if tree.is_cheapest(reports, silence, other) {
      tree.blames_found_broken(reports, faults, other)
    }
  } by {
    prove every fault in faults { tree.is_out(other, fault) }
    prove every report in reports {
      if report.is_found_broken and not faults.has(report.node) {
        any upper in other { upper != report.node and tree.supplies(upper, report.node) }
      }
    } by {
      is_beneath_other_fault(tree, faults, other, report.node)
    }
  }
}
