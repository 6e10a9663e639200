// Why the ties list what the core worked out.

part of faultfinder

spec fn SupplyTree.is_in_tie(self, solution: Solution, top: Size, node: Node) -> Bool {
  solution.tie_heads.get(@position(node.name)) is some(head) and head == top
}

// Whether a tie lists just those of `nodes` that the core put under `top`.
spec fn SupplyTree.is_tie_at(
  self,
  solution: Solution,
  problem: Problem,
  nodes: [Node],
  top: Size,
  tie: Tie,
) -> Bool {
  tie.alternatives == names_where(
    nodes,
    node => @is_in_tie(solution, top, node)
      and solution.is_alternative.get(@position(node.name)) == true,
  )
    and tie.faults == names_where(
      nodes,
      node => @is_in_tie(solution, top, node)
        and solution.is_fault.get(@position(node.name)) == true
        and problem.is_found_broken.get(@position(node.name)) == false,
    )
    and tie.maybe_affected == names_where(
      nodes,
      node => @is_in_tie(solution, top, node)
        and node.is_customer
        and solution.causes.get(@position(node.name)) is some(none),
    )
}

// Whether `tie_at` has each tie that one of `nodes` is in, under its head's position.
spec fn SupplyTree.holds_ties(
  self,
  solution: Solution,
  problem: Problem,
  nodes: [Node],
  tie_at: Map<Size, Tie>,
) -> Bool {
  (every top, tie in tie_at {
    @has_position(@marked(solution.is_alternative), top)
      and (any node in nodes { @is_in_tie(solution, top, node) })
      and @is_tie_at(solution, problem, nodes, top, tie)
  })
    and every node in nodes {
      solution.tie_heads.get(@position(node.name)) is not some(some(top)) or tie_at.has(top)
    }
}

proof fn tie_agrees(
  tree: SupplyTree,
  solution: Solution,
  reports: [Report],
  problem: Problem,
  head: Text,
  top: Size,
  tie: Tie,
) {
  spec faults = tree.marked(solution.is_fault)
  spec alternatives = tree.marked(solution.is_alternative)

  require tree.marks_found_broken(reports, problem.is_found_broken)
  require tree.is_grouped(solution), tree.is_tie_at(solution, problem, tree.nodes, top, tie)
  require alternatives.has(head), tree.position(head) == top
  require any node in tree.nodes { tree.is_in_tie(solution, top, node) }

  claim tree.is_highest(alternatives, head)
  claim tree.is_tie_under(reports, faults, alternatives, head, tie)
  claim every node in tree.nodes {
    tree.is_in_tie(solution, top, node) == tree.supplies(head, node.name)
  }

  marked_names_agree(tree, solution.is_fault)
  marked_names_agree(tree, solution.is_alternative)
  prove tree.is_highest(alternatives, head)
  prove every node in tree.nodes {
    tree.is_in_tie(solution, top, node) == tree.supplies(head, node.name)
  }

  prove every node in tree.nodes {
    (solution.causes.get(tree.position(node.name)) is some(none))
      == not tree.is_out(faults, node.name)
  }
}

proof fn tie_has_alternative(
  tree: SupplyTree,
  solution: Solution,
  problem: Problem,
  top: Size,
  tie: Tie,
  row: Size,
) {
  require tree.is_tie_at(solution, problem, tree.nodes, top, tie), row < tree.nodes.size
  require tree.is_in_tie(solution, top, tree.nodes[row])
  require solution.is_alternative.get(tree.position(tree.nodes[row].name)) == true
  claim tie.alternatives.has(tree.nodes[row].name)
}

proof fn ties_agree(
  tree: SupplyTree,
  solution: Solution,
  reports: [Report],
  problem: Problem,
  tie_at: Map<Size, Tie>,
) {
  spec faults = tree.marked(solution.is_fault)
  spec alternatives = tree.marked(solution.is_alternative)

  require tree.marks_found_broken(reports, problem.is_found_broken)
  require tree.is_grouped(solution), tree.holds_ties(solution, problem, tree.nodes, tie_at)

  claim tree.lists_ties(reports, faults, alternatives, tie_at.values())

  prove every top, tie in tie_at {
    any head in alternatives {
      tree.is_highest(alternatives, head)
        and tree.is_tie_under(reports, faults, alternatives, head, tie)
    }
  } by {
    if alternatives.first_where(name => tree.position(name) == top) is some(head) {
      tie_agrees(tree, solution, reports, problem, head, top, tie)
    }
  }

  marked_names_agree(tree, solution.is_alternative)
  prove every name in alternatives {
    any tie in tie_at.values() { tie.alternatives.has(name) }
  } by {
    if solution.tie_heads[tree.position(name)] is some(top) {
      tie_has_alternative(tree, solution, problem, top, tie_at[top], tree.row_named[name])
    }
  }
}

// The order of the ties.

spec fn SupplyTree.first_row_under(self, solution: Solution, top: Size) -> Int {
  @nodes.find_where(node => @is_in_tie(solution, top, node)) else @nodes.size
}

// Whether the ties under `tops` begin before the row `end`, and in that order.
spec fn SupplyTree.begin_in_order(self, solution: Solution, tops: [Size], end: Int) -> Bool {
  every later, top in tops {
    @first_row_under(solution, top) < end and every earlier in 0..later {
      @first_row_under(solution, tops[earlier]) < @first_row_under(solution, top)
    }
  }
}

// A tie that's new at this row begins after all the others.
proof fn order_is_kept(tree: SupplyTree, solution: Solution, tops: [Size], head: Size, row: Size) {
  require tree.begin_in_order(solution, tops, row)
  claim tree.begin_in_order(solution, tops, row + 1)
  claim if tree.first_row_under(solution, head) == row {
    tree.begin_in_order(solution, tops + [head], row + 1)
  }
}

proof fn tie_covers_branch(
  tree: SupplyTree,
  reports: [Report],
  faults: [Text],
  alternatives: [Text],
  head: Text,
  tie: Tie,
) {
  require tree.is_tie_under(reports, faults, alternatives, head, tie),
    alternatives.has(head),
    has_node(tree.nodes, head)
  claim every node in tree.nodes {
    tree.is_out(tie.alternatives, node.name) == tree.supplies(head, node.name)
  }

  prove every node in tree.nodes {
    every name in tie.alternatives {
      if tree.supplies(name, node.name) { tree.supplies(head, node.name) }
    }
  } by {
    supplies_passes_on(tree, head, name, node.name)
  }
}

proof fn order_agrees(
  tree: SupplyTree,
  solution: Solution,
  reports: [Report],
  problem: Problem,
  tie_at: Map<Size, Tie>,
) {
  spec alternatives = tree.marked(solution.is_alternative)

  require tree.marks_found_broken(reports, problem.is_found_broken)
  require tree.is_grouped(solution), tree.holds_ties(solution, problem, tree.nodes, tie_at)
  require tree.begin_in_order(solution, tie_at.keys(), tree.nodes.size)

  claim tree.are_in_order(tie_at.values())

  marked_names_agree(tree, solution.is_alternative)
  prove every top, tie in tie_at { tree.first_row(tie) == tree.first_row_under(solution, top) } by {
    if alternatives.first_where(name => tree.position(name) == top) is some(head) {
      tie_agrees(tree, solution, reports, problem, head, top, tie)
      tie_covers_branch(tree, reports, tree.marked(solution.is_fault), alternatives, head, tie)
    }
  }
}
