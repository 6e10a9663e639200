// Why the core's alternatives are just the names that it would be as cheap to blame.

part of faultfinder

proof fn blaming_agrees(tree: SupplyTree, problem: Problem, is_fault: [Bool], name: Text) {
  require problem.links == tree.links, is_fault.size == tree.nodes.size, tree.row_named.has(name)
  claim tree.marks(
    tree.blaming(tree.marked(is_fault), name),
    problem.blaming(is_fault, tree.position(name)),
  )

  prove every row, node in tree.nodes {
    problem.blaming(is_fault, tree.position(name))[tree.position_of_row[row]]
      == tree.blaming(tree.marked(is_fault), name).has(node.name)
  } by {
    supplies_agrees(tree, problem, name, node.name)
  }
}

// An explanation that's cheapest by names costs no more than `best`, so it's cheapest in the core.
proof fn cheapest_by_positions(
  tree: SupplyTree,
  reports: [Report],
  silence: Silence,
  problem: Problem,
  best: [Bool],
  faults: [Text],
  failed: [Bool],
) {
  require tree.poses(reports, silence, problem),
    problem.is_cheapest(best),
    tree.marks(faults, failed)
  claim tree.is_cheapest(reports, silence, faults) == problem.is_cheapest(failed)

  costs_agree(tree, reports, silence, problem, tree.marked(best), best)
  costs_agree(tree, reports, silence, problem, faults, failed)
  if problem.is_cheapest(failed) {
    cheapest_by_names(tree, reports, silence, problem, faults, failed)
  }
}

proof fn alternative_agrees(
  tree: SupplyTree,
  reports: [Report],
  silence: Silence,
  problem: Problem,
  solution: Solution,
  name: Text,
) {
  require tree.poses(reports, silence, problem), problem.is_cheapest(solution.is_fault)
  require solution.has_every_alternative(problem), tree.row_named.has(name)
  claim tree.is_alternative(reports, silence, tree.marked(solution.is_fault), name)
    == (solution.is_alternative.get(tree.position(name)) == true)

  faults = tree.marked(solution.is_fault)
  blamed = problem.blaming(solution.is_fault, tree.position(name))
  is_out_agrees(tree, problem, faults, solution.is_fault, name)
  blaming_agrees(tree, problem, solution.is_fault, name)
  cheapest_by_positions(
    tree,
    reports,
    silence,
    problem,
    solution.is_fault,
    tree.blaming(faults, name),
    blamed,
  )
}

proof fn alternatives_agree(
  tree: SupplyTree,
  reports: [Report],
  silence: Silence,
  problem: Problem,
  solution: Solution,
) {
  require tree.poses(reports, silence, problem), problem.is_cheapest(solution.is_fault)
  require solution.has_every_alternative(problem)
  claim tree.alternatives_to(reports, silence, tree.marked(solution.is_fault))
    == tree.marked(solution.is_alternative)

  prove every node in tree.nodes {
    tree.is_alternative(reports, silence, tree.marked(solution.is_fault), node.name)
      == (solution.is_alternative.get(tree.position(node.name)) == true)
  } by {
    alternative_agrees(tree, reports, silence, problem, solution, node.name)
  }
}

proof fn other_agrees(tree: SupplyTree, problem: Problem, solution: Solution, other: [Text]) {
  spec faults = tree.marked(solution.is_fault)
  spec alternatives = tree.marked(solution.is_alternative)

  require problem.links == tree.links, tree.is_grouped(solution)
  require solution.differs_only_in_ties(problem, tree.marks_for(other))

  claim tree.differs_only_in_ties(faults, alternatives, other)

  failed = tree.marks_for(other)
  marked_names_agree(tree, solution.is_fault)
  marked_names_agree(tree, solution.is_alternative)
  prove every node in tree.nodes {
    tree.is_out(faults, node.name) == problem.is_out(solution.is_fault, tree.position(node.name))
      and tree.is_out(alternatives, node.name)
        == problem.is_out(solution.is_alternative, tree.position(node.name))
      and tree.is_out(other, node.name) == problem.is_out(failed, tree.position(node.name))
      and tree.is_highest(other, node.name) == problem.is_top_mark(failed, tree.position(node.name))
  } by {
    // Each of the four facts has its lemma.
    is_out_agrees(tree, problem, faults, solution.is_fault, node.name)
    is_out_agrees(tree, problem, alternatives, solution.is_alternative, node.name)

    // These two are about the other explanation.
    is_out_agrees(tree, problem, other, failed, node.name)
    highest_agrees(tree, problem, other, failed, node.name)
  }
}

proof fn others_agree(
  tree: SupplyTree,
  reports: [Report],
  silence: Silence,
  problem: Problem,
  solution: Solution,
) {
  spec faults = tree.marked(solution.is_fault)
  spec alternatives = tree.marked(solution.is_alternative)

  require tree.poses(reports, silence, problem),
    tree.is_grouped(solution),
    problem.is_cheapest(solution.is_fault)
  require every other: List<Bool> {
    not problem.is_cheapest(other) or solution.differs_only_in_ties(problem, other)
  }

  claim every other: List<Text> {
    if tree.is_cheapest(reports, silence, other) {
      tree.differs_only_in_ties(faults, alternatives, other)
    }
  } by {
    cheapest_by_positions(
      tree,
      reports,
      silence,
      problem,
      solution.is_fault,
      other,
      tree.marks_for(other),
    )
    other_agrees(tree, problem, solution, other)
  }
}
