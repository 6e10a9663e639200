// Why the faults and the ties list what the core worked out.

part of faultfinder

spec fn SupplyTree.has_position(self, names: [Text], position: Int) -> Bool {
  any name in names { @position(name) == position }
}

// Whether `tops` gives, for each node, the position of the highest of `names` at it or above it.
spec fn SupplyTree.groups(self, names: [Text], tops: [Size?]) -> Bool {
  tops.size == @nodes.size
    and (every entry in tops { entry is not some(top) or @has_position(names, top) })
    and every row, node in @nodes {
      every top_row, top in @nodes {
        (tops[@position_of_row[row]] == @position_of_row[top_row])
          == (@is_highest(names, top.name) and @supplies(top.name, node.name))
      }
    }
}

// Whether `fault_at` has each fault under its position, in the order of the nodes.
spec fn SupplyTree.holds_faults(self, is_fault: [Bool], fault_at: Map<Size, Fault>) -> Bool {
  fault_at.values().map(fault => fault.node) == @marked(is_fault)
    and (every position, is_marked in is_fault { not is_marked or fault_at.has(position) })
    and every position, fault in fault_at {
      @position(fault.node) == position and is_fault.get(position) == true
    }
}

spec fn Fault.is_empty(self) -> Bool {
  @customers.is_empty() and @explains.is_empty() and @silent.is_empty() and @found_broken.is_empty()
}

// Whether a fault's lists are right, as far as the nodes and the reports that are done.
spec fn SupplyTree.fills(
  self,
  problem: Problem,
  nodes_done: [Node],
  reports_done: [Report],
  fault: Fault,
) -> Bool {
  fault.customers == @customers_of(fault.node, nodes_done)
    and fault.found_broken == @marked_under(problem.is_found_broken, fault.node, nodes_done)
    and fault.silent.map(each => each.name)
      == @marked_under(problem.is_silent, fault.node, nodes_done)
    and (every each in fault.silent {
      problem.silence_costs.get(@position(each.name)) == each.cost
    })
    and @lists_outages(reports_done, fault)
}

// The marked nodes among `nodes` that are at a fault or beneath it.
spec fn SupplyTree.marked_under(self, is_marked: [Bool], fault: Str, nodes: [Node]) -> [Text] {
  names_where(
    nodes,
    node => is_marked.get(@position(node.name)) == true and @supplies(fault, node.name),
  )
}

// Whether `fault_at` has every fault, with its lists filled that far.
spec fn SupplyTree.has_gathered(
  self,
  solution: Solution,
  problem: Problem,
  nodes_done: [Node],
  reports_done: [Report],
  fault_at: Map<Size, Fault>,
) -> Bool {
  @holds_faults(solution.is_fault, fault_at)
    and every _, fault in fault_at { @fills(problem, nodes_done, reports_done, fault) }
}

// What gathering needs of the core's answer.
spec fn SupplyTree.is_grouped(self, solution: Solution) -> Bool {
  faults = @marked(solution.is_fault)
  alternatives = @marked(solution.is_alternative)
  solution.is_fault.size == @nodes.size
    and solution.is_alternative.size == @nodes.size
    and @groups(faults, solution.causes)
    and @groups(alternatives, solution.tie_heads)
    and (every name in faults { @is_highest(faults, name) })
    and every position, is_alternative in solution.is_alternative {
      not is_alternative or solution.tie_heads[position] is not none
    }
}

proof fn marked_has_name(tree: SupplyTree, is_marked: [Bool], position: Size) {
  require is_marked.size == tree.nodes.size, is_marked.get(position) == true
  claim tree.has_position(tree.marked(is_marked), position)

  prove tree.position_of_row.has(position)
}

proof fn highest_agrees(
  tree: SupplyTree,
  problem: Problem,
  names: [Text],
  is_marked: [Bool],
  name: Text,
) {
  require problem.links == tree.links, tree.marks(names, is_marked), tree.row_named.has(name)
  claim tree.is_highest(names, name) == problem.is_top_mark(is_marked, tree.position(name))

  if parent_of(tree.nodes, name) is some(parent) {
    is_out_agrees(tree, problem, names, is_marked, parent)
    supplies_agrees(tree, problem, name, parent)
  }
}

// Whatever is at or beneath a marked node is in a group.
proof fn out_has_top(problem: Problem, is_marked: [Bool], tops: [Size?], node: Int) {
  require problem.groups_by_top(is_marked, tops), 0 <= node < tops.size
  decreases node
  claim if problem.is_out(is_marked, node) { tops[node] is not none }

  if problem.parent(node) is some(parent) {
    out_has_top(problem, is_marked, tops, parent)
    if tops[parent] is some(top) { prove problem.supplies(top, node) and tops[node] == top }
  }
}

proof fn groups_agree(tree: SupplyTree, problem: Problem, is_marked: [Bool], tops: [Size?]) {
  require problem.links == tree.links, is_marked.size == tree.nodes.size
  require problem.groups_by_top(is_marked, tops)
  claim tree.groups(tree.marked(is_marked), tops)
  claim every position, has_mark in is_marked { not has_mark or tops[position] is not none } by {
    out_has_top(problem, is_marked, tops, position)
  }

  names = tree.marked(is_marked)
  prove every row, node in tree.nodes {
    every top_row, top in tree.nodes {
      (tops[tree.position_of_row[row]] == tree.position_of_row[top_row])
        == (tree.is_highest(names, top.name) and tree.supplies(top.name, node.name))
    }
  } by {
    highest_agrees(tree, problem, names, is_marked, top.name)
    supplies_agrees(tree, problem, top.name, node.name)
  }

  prove every entry in tops {
    if entry is some(top) { tree.has_position(names, top) }
  } by {
    if entry is some(top) { marked_has_name(tree, is_marked, top) }
  }
}

proof fn faults_are_separate(tree: SupplyTree, problem: Problem, is_fault: [Bool]) {
  require problem.links == tree.links, problem.are_separate(is_fault)
  claim tree.are_separate(tree.marked(is_fault))

  faults = tree.marked(is_fault)
  prove every upper in faults {
    every lower in faults { upper == lower or not tree.supplies(upper, lower) }
  } by {
    supplies_agrees(tree, problem, upper, lower)
  }
}

// A node's cause leads to the one fault that cuts it off.
proof fn cause_is_supplier(
  tree: SupplyTree,
  solution: Solution,
  fault_at: Map<Size, Fault>,
  row: Size,
) {
  require tree.is_grouped(solution), tree.holds_faults(solution.is_fault, fault_at)
  require row < tree.nodes.size

  spec cause = solution.causes[tree.position_of_row[row]]
  claim cause is not some(position) or fault_at.has(position)
  claim every position, fault in fault_at {
    (cause == position) == tree.supplies(fault.node, tree.nodes[row].name)
  }

  marked_names_agree(tree, solution.is_fault)
}

proof fn fault_agrees(
  tree: SupplyTree,
  reports: [Report],
  silence: Silence,
  problem: Problem,
  fault: Fault,
) {
  require tree.poses(reports, silence, problem), tree.fills(problem, tree.nodes, reports, fault)
  claim fault.found_broken == tree.found_broken_under(reports, fault.node, tree.nodes)
  claim tree.lists_silent(reports, silence, fault)
}

proof fn faults_agree(
  tree: SupplyTree,
  reports: [Report],
  silence: Silence,
  problem: Problem,
  faults: [Fault],
) {
  require tree.poses(reports, silence, problem)
  require every fault in faults { tree.fills(problem, tree.nodes, reports, fault) }
  claim every fault in faults {
    fault.found_broken == tree.found_broken_under(reports, fault.node, tree.nodes)
      and tree.lists_silent(reports, silence, fault)
  } by {
    fault_agrees(tree, reports, silence, problem, fault)
  }
}

// An outage report is doubted just if no fault is at it or above it, and explained just if one is.
proof fn no_outage_is_lost(tree: SupplyTree, reports: [Report], diagnosis: Diagnosis) {
  spec faults = diagnosis.faults.map(fault => fault.node)

  require cites_just(diagnosis.doubted, reports, report => tree.overrules(faults, report))
  require every fault in diagnosis.faults { tree.lists_outages(reports, fault) }

  claim every index, report in reports {
    report.is_working
      or cites(diagnosis.doubted, index)
        != any fault in diagnosis.faults { cites(fault.explains, index) }
  }
}
