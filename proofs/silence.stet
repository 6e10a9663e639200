// Why just the silent customers who are cut off are charged and listed, each at their own cost.

part of faultfinder

// Whether just the exceptions' positions are marked, and `after` is `before` with their costs
// there.
spec fn SupplyTree.applies(
  self,
  exceptions: [Exception],
  before: [Cost],
  after: [Cost],
  is_marked: [Bool],
) -> Bool {
  before.size == @nodes.size
    and after.size == @nodes.size
    and is_marked.size == @nodes.size
    and every row, node in @nodes {
      position = @position_of_row[row]
      own = exceptions.first_where(given => given.node == node.name)
      is_marked[position] == (own is not none)
        and after[position] == (own?.cost else before[position])
    }
}

// Whether `costs` has each node's silence cost at its position.
spec fn SupplyTree.prices_silence(self, silence: Silence, costs: [Cost]) -> Bool {
  costs.size == @nodes.size and every row, node in @nodes {
    costs[@position_of_row[row]] == @silence_cost(silence, node.name)
  }
}

// Whether just the positions of the silent customers are marked.
spec fn SupplyTree.marks_silent(self, reports: [Report], is_marked: [Bool]) -> Bool {
  is_marked.size == @nodes.size
    and every row, node in @nodes { is_marked[@position_of_row[row]] == is_silent(reports, node) }
}

proof fn silence_sums_agree(
  tree: SupplyTree,
  reports: [Report],
  silence: Silence,
  problem: Problem,
  faults: [Text],
  failed: [Bool],
) {
  require tree.poses(reports, silence, problem), tree.marks(faults, failed)
  claim tree.cost_of_silence(reports, silence, faults) == problem.cost_of_silence(failed)

  prove every row, node in tree.nodes {
    tree.is_out(faults, node.name) == problem.is_out(failed, tree.position_of_row[row])
  } by {
    is_out_agrees(tree, problem, faults, failed, node.name)
  }

  sums_agree(
    tree,
    node => if is_silent(reports, node) and tree.is_out(faults, node.name) {
      tree.silence_cost(silence, node.name)
    } else {
      0
    },
    node => problem.silence_cost(failed, node),
  )
}

proof fn one_list_adds_up(tree: SupplyTree, reports: [Report], silence: Silence, fault: Fault) {
  require tree.lists_silent(reports, silence, fault)
  claim fault.silent.sum(each => each.cost) == tree.cost_of_silence(reports, silence, [fault.node])

  cut_off =
    tree.nodes.filter(node => is_silent(reports, node) and tree.supplies(fault.node, node.name))
  names = fault.silent.map(each => each.name)
  prove names.sum(name => tree.silence_cost(silence, name))
    == cut_off.sum(node => tree.silence_cost(silence, node.name))
}

// Faults in separate branches cut off different customers, so their silence costs add up.
proof fn separate_faults_add_up(
  tree: SupplyTree,
  reports: [Report],
  silence: Silence,
  earlier: [Text],
  last: Text,
) {
  require every name in earlier {
    not tree.supplies(name, last) and not tree.supplies(last, name)
  }

  claim tree.cost_of_silence(reports, silence, earlier + [last])
    == tree.cost_of_silence(reports, silence, earlier)
      + tree.cost_of_silence(reports, silence, [last])

  prove every node in tree.nodes {
    every name in earlier {
      not (tree.supplies(name, node.name) and tree.supplies(last, node.name))
    }
  } by {
    suppliers_are_in_line(tree, name, last, node.name)
  }
}

proof fn first_lists_add_up(
  tree: SupplyTree,
  reports: [Report],
  silence: Silence,
  faults: [Fault],
  end: Int,
) {
  spec names = faults.map(fault => fault.node)

  require tree.are_separate(names)
  require every fault in faults { tree.lists_silent(reports, silence, fault) }
  require 0 <= end <= faults.size
  decreases end

  claim faults[..end].sum(fault => fault.silent.sum(each => each.cost))
    == tree.cost_of_silence(reports, silence, names[..end])

  if end > 0 {
    first_lists_add_up(tree, reports, silence, faults, end - 1)
    one_list_adds_up(tree, reports, silence, faults[end - 1])
    separate_faults_add_up(tree, reports, silence, names[..end - 1], names[end - 1])
  }
}

// The silent customers who are cut off are listed once each, and their costs are all that's
// charged.
proof fn silent_lists_agree(
  tree: SupplyTree,
  reports: [Report],
  silence: Silence,
  faults: [Fault],
) {
  spec names = faults.map(fault => fault.node)
  spec listed = faults.flat_map(fault => fault.silent.map(each => each.name))

  require tree.are_separate(names)
  require every fault in faults { tree.lists_silent(reports, silence, fault) }

  claim names_once(tree.nodes, listed)
  claim every node in tree.nodes {
    listed.has(node.name) == (is_silent(reports, node) and tree.is_out(names, node.name))
  }

  claim faults.sum(fault => fault.silent.sum(each => each.cost))
    == tree.cost_of_silence(reports, silence, names)

  cut_off_are_listed_once(
    tree,
    faults,
    fault => fault.silent.map(each => each.name),
    node => is_silent(reports, node),
  )
  first_lists_add_up(tree, reports, silence, faults, faults.size)
}
