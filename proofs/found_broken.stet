// Why a node that was found broken is always cited and repaired, is a fault unless it has to be
// beneath one, and is never put in question by a tie.

part of faultfinder

// Whether just the positions of the nodes that were found broken are marked.
spec fn SupplyTree.marks_found_broken(self, reports: [Report], is_marked: [Bool]) -> Bool {
  is_marked.size == @nodes.size and every row, node in @nodes {
    is_marked[@position_of_row[row]] == was_found_broken(reports, node.name)
  }
}

// A node that's out but isn't a fault is beneath one, which `other` cuts off too.
proof fn is_beneath_other_fault(tree: SupplyTree, faults: [Text], other: [Text], name: Text) {
  require every fault in faults { tree.is_out(other, fault) }
  require tree.is_out(faults, name), not faults.has(name)
  claim any upper in other { upper != name and tree.supplies(upper, name) }

  if faults.first_where(each => tree.supplies(each, name)) is some(fault)
      and other.first_where(each => tree.supplies(each, fault)) is some(upper) {
    supplies_passes_on(tree, upper, fault, name)
    supplier_comes_first(tree, upper, fault)
    supplier_comes_first(tree, fault, name)
  }
}

proof fn found_broken_are_blamed(
  tree: SupplyTree,
  reports: [Report],
  silence: Silence,
  faults: [Text],
) {
  spec alternatives = tree.alternatives_to(reports, silence, faults)

  require tree.allows(reports, faults), every fault in faults { has_node(tree.nodes, fault) }
  require every other: List<Text> {
    if tree.is_cheapest(reports, silence, other) {
      tree.differs_only_in_ties(faults, alternatives, other)
    }
  }

  claim every other: List<Text> {
    if tree.is_cheapest(reports, silence, other) {
      tree.blames_found_broken(reports, faults, other)
    }
  } by {
    prove every fault in faults { tree.is_out(other, fault) }
    prove every report in reports {
      if report.is_found_broken and not faults.has(report.node) {
        any upper in other { upper != report.node and tree.supplies(upper, report.node) }
      }
    } by {
      is_beneath_other_fault(tree, faults, other, report.node)
    }
  }
}

spec fn Fault.repairs(self) -> [Text] { [@node] + @found_broken.filter(name => name != @node) }

proof fn repairs_of_one_fault(tree: SupplyTree, reports: [Report], fault: Fault) {
  require has_node(tree.nodes, fault.node)
  require fault.found_broken == tree.found_broken_under(reports, fault.node, tree.nodes)

  claim names_once(tree.nodes, fault.repairs())
  claim every name in fault.repairs() { tree.supplies(fault.node, name) }
  claim every node in tree.nodes {
    fault.repairs().has(node.name)
      == (node.name == fault.node
        or was_found_broken(reports, node.name) and tree.supplies(fault.node, node.name))
  }

  some_names_once(
    tree,
    node => was_found_broken(reports, node.name) and tree.supplies(fault.node, node.name),
  )
}

// A node that was found broken is certainly out, so some fault is at it or above it, and lists it.
proof fn repairs_have_node(tree: SupplyTree, reports: [Report], faults: [Fault], row: Size) {
  spec names = faults.map(fault => fault.node)

  require tree.allows(reports, names), names_once(tree.nodes, names), row < tree.nodes.size
  require every fault in faults {
    fault.found_broken == tree.found_broken_under(reports, fault.node, tree.nodes)
  }

  spec name = tree.nodes[row].name
  claim faults.flat_map(fault => fault.repairs()).has(name)
    == (names.has(name) or was_found_broken(reports, name))

  prove if was_found_broken(reports, name) { tree.is_out(names, name) }
  prove every fault in faults {
    fault.repairs().has(name)
      == (name == fault.node or was_found_broken(reports, name) and tree.supplies(fault.node, name))
  } by {
    repairs_of_one_fault(tree, reports, fault)
  }
}

proof fn repairs_agree(tree: SupplyTree, reports: [Report], diagnosis: Diagnosis) {
  spec names = diagnosis.faults.map(fault => fault.node)
  spec repairs = diagnosis.faults.flat_map(fault => fault.repairs())

  require tree.allows(reports, names), tree.are_separate(names)
  require every fault in diagnosis.faults {
    fault.found_broken == tree.found_broken_under(reports, fault.node, tree.nodes)
  }

  claim names_once(tree.nodes, repairs)
  claim every row, node in tree.nodes {
    repairs.has(node.name) == (names.has(node.name) or was_found_broken(reports, node.name))
  } by {
    repairs_have_node(tree, reports, diagnosis.faults, row)
  }

  prove every fault in diagnosis.faults {
    names_once(tree.nodes, fault.repairs())
      and every name in fault.repairs() { tree.supplies(fault.node, name) }
  } by {
    repairs_of_one_fault(tree, reports, fault)
  }

  separate_faults_share_no_name(tree, diagnosis.faults, fault => fault.repairs())
}

// A tie's faults leave these nodes out. They're already cut off, so they aren't alternatives
// either.
proof fn ties_leave_out_found_broken(
  tree: SupplyTree,
  reports: [Report],
  silence: Silence,
  diagnosis: Diagnosis,
) {
  spec faults = diagnosis.faults.map(fault => fault.node)
  spec alternatives = tree.alternatives_to(reports, silence, faults)

  require tree.allows(reports, faults)
  require tree.lists_ties(reports, faults, alternatives, diagnosis.ties)

  claim every tie in diagnosis.ties {
    every name in tie.faults + tie.alternatives { not was_found_broken(reports, name) }
  }

  prove every name in alternatives { not was_found_broken(reports, name) }

  prove every tie in diagnosis.ties {
    every name in tie.alternatives { alternatives.has(name) }
  }
}

// All of this holds since a node that was found broken is certainly out, so a fault is at or above
// it.
proof fn found_broken_agree(
  tree: SupplyTree,
  reports: [Report],
  silence: Silence,
  diagnosis: Diagnosis,
) {
  spec faults = diagnosis.faults.map(fault => fault.node)
  spec alternatives = tree.alternatives_to(reports, silence, faults)
  spec repairs = diagnosis.faults.flat_map(fault => fault.repairs())

  require tree.allows(reports, faults), tree.are_separate(faults)
  require cites_just(diagnosis.doubted, reports, report => tree.overrules(faults, report))
  require tree.lists_ties(reports, faults, alternatives, diagnosis.ties)
  require every fault in diagnosis.faults {
    tree.lists_outages(reports, fault)
      and fault.found_broken == tree.found_broken_under(reports, fault.node, tree.nodes)
  }

  require every other: List<Text> {
    if tree.is_cheapest(reports, silence, other) {
      tree.differs_only_in_ties(faults, alternatives, other)
    }
  }

  claim every index, report in reports {
    if report.is_found_broken {
      not cites(diagnosis.doubted, index) and any fault in diagnosis.faults {
        tree.supplies(fault.node, report.node) and cites(fault.explains, index)
      }
    }
  }

  claim every other: List<Text> {
    if tree.is_cheapest(reports, silence, other) {
      tree.blames_found_broken(reports, faults, other)
    }
  }

  claim names_once(tree.nodes, repairs) and every node in tree.nodes {
    repairs.has(node.name) == (faults.has(node.name) or was_found_broken(reports, node.name))
  }

  claim every tie in diagnosis.ties {
    every name in tie.faults + tie.alternatives { not was_found_broken(reports, name) }
  }

  found_broken_are_blamed(tree, reports, silence, faults)
  repairs_agree(tree, reports, diagnosis)
  ties_leave_out_found_broken(tree, reports, silence, diagnosis)
}
