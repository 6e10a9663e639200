// Why the core's solution, read as names, is a cheapest explanation with just its alternatives.

part of faultfinder

proof fn solution_agrees(
  tree: SupplyTree,
  reports: [Report],
  silence: Silence,
  problem: Problem,
  solution: Solution,
) {
  spec faults = tree.marked(solution.is_fault)
  spec alternatives = tree.marked(solution.is_alternative)

  require tree.poses(reports, silence, problem), problem.is_cheapest(solution.is_fault)
  require problem.are_separate(solution.is_fault), solution.has_every_alternative(problem)
  require problem.groups_by_top(solution.is_fault, solution.causes)
  require problem.groups_by_top(solution.is_alternative, solution.tie_heads)
  require every other: List<Bool> {
    not problem.is_cheapest(other) or solution.differs_only_in_ties(problem, other)
  }

  claim tree.is_grouped(solution) and tree.are_separate(faults)
  claim faults == names_where(tree.nodes, node => faults.has(node.name))
  claim tree.is_cheapest(reports, silence, faults)
  claim tree.cost_of_faults(reports, faults) == problem.cost_of_faults(solution.is_fault)
  claim tree.cost_of_doubts(reports, faults) == problem.cost_of_doubts(solution.is_fault)
  claim tree.cost_of_silence(reports, silence, faults) == problem.cost_of_silence(solution.is_fault)
  claim every at, report in reports {
    tree.overrules(faults, report) == problem.overrules(solution.is_fault, problem.reports[at])
  }

  claim tree.alternatives_to(reports, silence, faults) == alternatives
  claim every other: List<Text> {
    if tree.is_cheapest(reports, silence, other) {
      tree.differs_only_in_ties(faults, alternatives, other)
    }
  }

  cheapest_by_names(tree, reports, silence, problem, faults, solution.is_fault)
  costs_agree(tree, reports, silence, problem, faults, solution.is_fault)
  faults_are_separate(tree, problem, solution.is_fault)
  groups_agree(tree, problem, solution.is_fault, solution.causes)

  // Ties are grouped under their heads, as nodes that are out are under their faults.
  groups_agree(tree, problem, solution.is_alternative, solution.tie_heads)
  alternatives_agree(tree, reports, silence, problem, solution)
  others_agree(tree, reports, silence, problem, solution)
}
