// Why what the core proves of positions is true of the caller's names.

part of faultfinder

// A name that isn't in the tree has the position just past the end.
spec fn SupplyTree.position(self, name: Str) -> Int {
  claim 0 <= result <= @nodes.size

  if @row_named.get(name) is some(row) { @position_of_row[row] } else { @nodes.size }
}

// Whether `evidence` is the caller's reports, with a position in place of each name.
spec fn SupplyTree.locates(self, reports: [Report], evidence: [Evidence]) -> Bool {
  evidence.size == reports.size and every at, report in reports {
    @row_named.has(report.node)
      and evidence[at].node == @position(report.node)
      and evidence[at].is_working == report.is_working
      and evidence[at].doubt_cost == report.doubt_cost
  }
}

spec fn SupplyTree.poses(self, reports: [Report], problem: Problem) -> Bool {
  problem.links == @links and @locates(reports, problem.reports)
}

proof fn supplies_agrees(tree: SupplyTree, problem: Problem, upper: Str, lower: Str) {
  require problem.links == tree.links, tree.row_named.has(lower)
  decreases tree.position(lower)
  claim tree.supplies(upper, lower) == problem.supplies(tree.position(upper), tree.position(lower))

  if parent_of(tree.nodes, lower) is some(parent) { supplies_agrees(tree, problem, upper, parent) }
}

proof fn contradictions_agree(tree: SupplyTree, reports: [Report], problem: Problem) {
  require tree.poses(reports, problem)
  claim every outage in 0..reports.size {
    every working in 0..reports.size {
      tree.contradict(reports[outage], reports[working]) == problem.contradict(outage, working)
    }
  } by {
    supplies_agrees(tree, problem, reports[outage].node, reports[working].node)
  }
}
