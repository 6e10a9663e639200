// Why joining one list from each fault misses no name and repeats none, whether they're lists of
// customers, of silent customers or of repairs.

part of faultfinder

// Whether the names are those of different nodes, and none is beneath another.
spec fn SupplyTree.are_separate(self, names: [Text]) -> Bool {
  names_once(@nodes, names) and every name in names { @is_highest(names, name) }
}

// No fault is beneath another, so lists that keep to their own faults' branches share no name.
proof fn separate_faults_share_no_name(
  tree: SupplyTree,
  faults: [Fault],
  names_of: fn(Fault) -> List<Text>,
) {
  spec names = faults.map(fault => fault.node)

  require tree.are_separate(names)
  require every fault in faults {
    names_once(tree.nodes, names_of(fault))
      and every name in names_of(fault) { tree.supplies(fault.node, name) }
  }

  claim names_once(tree.nodes, faults.flat_map(names_of))

  prove every later in 0..faults.size {
    every earlier in 0..later {
      every name in names_of(faults[earlier]) { not names_of(faults[later]).has(name) }
    }
  } by {
    suppliers_are_in_line(tree, names[earlier], names[later], name)
  }

  joined_names_once(tree.nodes, faults, names_of)
}

// If each fault lists the matching nodes in its branch, then together they list each matching node
// that's cut off, just once.
proof fn cut_off_are_listed_once(
  tree: SupplyTree,
  faults: [Fault],
  names_of: fn(Fault) -> List<Text>,
  matches: fn(Node) -> Bool,
) {
  spec names = faults.map(fault => fault.node)

  require tree.are_separate(names)
  require every fault in faults {
    names_of(fault)
      == names_where(tree.nodes, node => matches(node) and tree.supplies(fault.node, node.name))
  }

  claim names_once(tree.nodes, faults.flat_map(names_of))
  claim every row, node in tree.nodes {
    faults.flat_map(names_of).has(node.name) == (matches(node) and tree.is_out(names, node.name))
  } by {
    prove every fault in faults {
      names_of(fault).has(node.name) == (matches(node) and tree.supplies(fault.node, node.name))
    } by {
      names_where_has(tree, each => matches(each) and tree.supplies(fault.node, each.name), row)
    }
  }

  prove every fault in faults { names_once(tree.nodes, names_of(fault)) } by {
    some_names_once(tree, node => matches(node) and tree.supplies(fault.node, node.name))
  }

  separate_faults_share_no_name(tree, faults, names_of)
}
