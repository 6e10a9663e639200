// Why what the core proves of positions is true of the caller's names.

part of faultfinder

// A name that isn't in the tree has the position just past the end.
spec fn SupplyTree.position(self, name: Str) -> Int {
  claim 0 <= result <= @nodes.size

  if @row_named.get(name) is some(row) { @position_of_row[row] } else { @nodes.size }
}

// Whether `evidence` is the caller's reports, with a position in place of each name.
spec fn SupplyTree.locates(self, reports: [Report], evidence: [Evidence]) -> Bool {
  evidence.size == reports.size and every at, report in reports {
    @row_named.has(report.node)
      and evidence[at].node == @position(report.node)
      and evidence[at].is_working == report.is_working
      and evidence[at].doubt_cost == report.doubt_cost
  }
}

// Whether `problem` says of positions just what the caller said of names.
spec fn SupplyTree.poses(self, reports: [Report], silence: Silence, problem: Problem) -> Bool {
  problem.links == @links
    and @locates(reports, problem.reports)
    and @prices_silence(silence, problem.silence_costs)
    and @marks_silent(reports, problem.is_silent)
    and @marks_found_broken(reports, problem.is_found_broken)
}

proof fn supplies_agrees(tree: SupplyTree, problem: Problem, upper: Str, lower: Str) {
  require problem.links == tree.links, tree.row_named.has(lower)
  decreases tree.position(lower)
  claim tree.supplies(upper, lower) == problem.supplies(tree.position(upper), tree.position(lower))

  if parent_of(tree.nodes, lower) is some(parent) { supplies_agrees(tree, problem, upper, parent) }
}

proof fn contradictions_agree(tree: SupplyTree, reports: [Report], problem: Problem) {
  require problem.links == tree.links, tree.locates(reports, problem.reports)
  claim every outage in 0..reports.size {
    every working in 0..reports.size {
      tree.contradict(reports[outage], reports[working]) == problem.contradict(outage, working)
    }
  } by {
    supplies_agrees(tree, problem, reports[outage].node, reports[working].node)
  }
}

proof fn contradiction_allows_nothing(
  tree: SupplyTree,
  reports: [Report],
  outage: Size,
  working: Size,
) {
  require outage < reports.size,
    working < reports.size,
    tree.contradict(reports[outage], reports[working])
  claim every faults: List<Text> { not tree.allows(reports, faults) } by {
    prove every fault in faults {
      if tree.supplies(fault, reports[outage].node) { tree.supplies(fault, reports[working].node) }
    } by {
      supplies_passes_on(tree, fault, reports[outage].node, reports[working].node)
    }
  }
}

// Whether an explanation by names, and one by positions, blame the same nodes.
spec fn SupplyTree.marks(self, faults: [Text], failed: [Bool]) -> Bool {
  failed.size == @nodes.size
    and every row, node in @nodes { failed[@position_of_row[row]] == faults.has(node.name) }
}

spec fn SupplyTree.marks_for(self, faults: [Text]) -> [Bool] {
  claim @marks(faults, result)

  range_list(0, @nodes.size).map(position => any fault in faults { @position(fault) == position })
}

// The names of the nodes whose positions are marked.
spec fn SupplyTree.marked(self, is_marked: [Bool]) -> [Text] {
  names_where(@nodes, node => is_marked.get(@position(node.name)) == true)
}

proof fn marked_names_agree(tree: SupplyTree, is_marked: [Bool]) {
  require is_marked.size == tree.nodes.size
  claim tree.marks(tree.marked(is_marked), is_marked)
  claim every name in tree.marked(is_marked) { tree.row_named.has(name) }
}

proof fn is_out_agrees(
  tree: SupplyTree,
  problem: Problem,
  faults: [Text],
  failed: [Bool],
  name: Str,
) {
  require problem.links == tree.links, tree.marks(faults, failed), tree.row_named.has(name)
  decreases tree.position(name)
  claim tree.is_out(faults, name) == problem.is_out(failed, tree.position(name))

  if parent_of(tree.nodes, name) is some(parent) {
    is_out_agrees(tree, problem, faults, failed, parent)
  }
}

// A sum over the rows is the same as one over the positions.
proof fn sums_agree(tree: SupplyTree, by_node: fn(Node) -> Int, by_position: fn(Int) -> Int) {
  require every row, node in tree.nodes { by_node(node) == by_position(tree.position_of_row[row]) }
  claim tree.nodes.sum(by_node) == range_list(0, tree.nodes.size).sum(by_position)

  positions = tree.position_of_row.map(position => Int(position))
  prove every position in positions { range_list(0, tree.nodes.size)[position] == position }
  same_members_are_permutation(positions, range_list(0, tree.nodes.size))
  permutation_sum(positions, range_list(0, tree.nodes.size), by_position)
  prove tree.nodes.map(by_node) == positions.map(by_position)
}

proof fn failure_costs_agree(
  tree: SupplyTree,
  reports: [Report],
  problem: Problem,
  faults: [Text],
  failed: [Bool],
) {
  require problem.links == tree.links, tree.marks(faults, failed)
  require tree.marks_found_broken(reports, problem.is_found_broken)
  claim tree.cost_of_faults(reports, faults) == problem.cost_of_faults(failed)

  sums_agree(
    tree,
    node => if faults.has(node.name) and not was_found_broken(reports, node.name) {
      node.failure_cost
    } else {
      0
    },
    node => problem.failure_cost(failed, node),
  )
}

proof fn costs_agree(
  tree: SupplyTree,
  reports: [Report],
  silence: Silence,
  problem: Problem,
  faults: [Text],
  failed: [Bool],
) {
  require tree.poses(reports, silence, problem), tree.marks(faults, failed)
  claim every at, report in reports {
    tree.overrules(faults, report) == problem.overrules(failed, problem.reports[at])
  } by {
    is_out_agrees(tree, problem, faults, failed, report.node)
  }

  claim tree.allows(reports, faults) == problem.allows(failed)
  claim tree.cost_of_faults(reports, faults) == problem.cost_of_faults(failed)
  claim tree.cost_of_doubts(reports, faults) == problem.cost_of_doubts(failed)
  claim tree.cost_of_silence(reports, silence, faults) == problem.cost_of_silence(failed)
  claim tree.cost(reports, silence, faults) == problem.cost(failed)

  failure_costs_agree(tree, reports, problem, faults, failed)
  silence_sums_agree(tree, reports, silence, problem, faults, failed)
}

proof fn cheapest_by_names(
  tree: SupplyTree,
  reports: [Report],
  silence: Silence,
  problem: Problem,
  faults: [Text],
  failed: [Bool],
) {
  require tree.poses(reports, silence, problem),
    tree.marks(faults, failed),
    problem.is_cheapest(failed)
  claim tree.is_cheapest(reports, silence, faults)
    and tree.cost(reports, silence, faults) == problem.cost(failed)

  costs_agree(tree, reports, silence, problem, faults, failed)
  prove every other: List<Text> {
    if tree.allows(reports, other) { problem.cost(failed) <= tree.cost(reports, silence, other) }
  } by {
    costs_agree(tree, reports, silence, problem, other, tree.marks_for(other))
  }
}
