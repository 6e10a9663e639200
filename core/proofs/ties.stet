// Why the alternatives are just the nodes that other cheapest explanations blame.

part of solver

// What `solve` makes of the choices.
spec fn is_answer(problem: Problem, is_fault: [Bool], is_alternative: [Bool]) -> Bool {
  is_fault.size == problem.links.size
    and is_alternative.size == problem.links.size
    and every node in 0..problem.links.size {
      is_fault[node]
          == (choice_at(problem, node) == :fault and not problem.is_cut_off(is_fault, node))
        and is_alternative[node]
          == (choice_at(problem, node) == :either and not problem.is_out(is_fault, node))
    }
}

// An alternative is as cheap, since blaming it still follows the choices.

proof fn blaming_adds_one_branch(problem: Problem, failed: [Bool], blamed: Int, node: Int) {
  require failed.size == problem.links.size, 0 <= node < failed.size, 0 <= blamed < failed.size
  decreases node
  claim problem.is_out(problem.blaming(failed, blamed), node)
    == (problem.is_out(failed, node) or problem.supplies(blamed, node))

  if problem.parent(node) is some(parent) {
    blaming_adds_one_branch(problem, failed, blamed, parent)
  }
}

proof fn alternative_is_cheapest(problem: Problem, failed: [Bool], blamed: Int) {
  require problem.is_consistent(), follows_choices(problem, failed), 0 <= blamed < failed.size
  require choice_at(problem, blamed) == :either, not problem.is_out(failed, blamed)
  claim problem.is_cheapest(problem.blaming(failed, blamed))

  other = problem.blaming(failed, blamed)
  prove every node in 0..failed.size {
    if problem.is_cut_off(other, node) {
      not other[node]
    } else {
      fits_choice(problem, other, node)
    }
  } by {
    if problem.parent(node) is some(parent) {
      blaming_adds_one_branch(problem, failed, blamed, parent)
    }
  }

  following_is_cheapest(problem, other)
}

// No alternative is missed, since a cheapest explanation has no excess anywhere.

proof fn cheapest_fits_choice(problem: Problem, other: [Bool], node: Int) {
  require problem.allows(other), problem.cost(other) <= sources_cost(problem, 0)
  require 0 <= node < problem.links.size
  claim problem.is_cut_off(other, node) or fits_choice(problem, other, node)

  cost_is_total_plus_excess(problem, other, 0)
  prove every each in 0..problem.links.size { excess(problem, other, each) >= 0 } by {
    excess_is_not_negative(problem, other, each)
  }

  prove excess(problem, other, node) <= excess_from(problem, other, 0)
  excess_is_not_negative(problem, other, node)
}

// Whether, at one node, `other` cuts off what the answer does, blames only a fault or an
// alternative, and is just the same as the answer unless the node is in a tie.
spec fn fits_answer(
  problem: Problem,
  is_fault: [Bool],
  is_alternative: [Bool],
  other: [Bool],
  node: Int,
) -> Bool {
  (not problem.is_out(is_fault, node) or problem.is_out(other, node))
    and (not problem.is_top_mark(other, node)
      or is_fault.get(node) == true
      or is_alternative.get(node) == true)
    and (problem.is_out(is_alternative, node)
      or problem.is_out(other, node) == problem.is_out(is_fault, node)
        and problem.is_top_mark(other, node) == (is_fault.get(node) == true))
}

proof fn cheapest_fits_answer_at(
  problem: Problem,
  is_fault: [Bool],
  is_alternative: [Bool],
  other: [Bool],
  node: Int,
) {
  require is_answer(problem, is_fault, is_alternative), 0 <= node < problem.links.size
  require problem.allows(other), problem.cost(other) <= sources_cost(problem, 0)
  decreases node
  claim fits_answer(problem, is_fault, is_alternative, other, node)

  cheapest_fits_choice(problem, other, node)
  if problem.parent(node) is some(parent) {
    cheapest_fits_answer_at(problem, is_fault, is_alternative, other, parent)
  }
}

proof fn cheapest_fits_answer(
  problem: Problem,
  is_fault: List<Bool>,
  is_alternative: [Bool],
  other: [Bool],
) {
  require problem.is_consistent(),
    is_answer(problem, is_fault, is_alternative),
    problem.is_cheapest(other)
  claim every node in 0..problem.links.size {
    fits_answer(problem, is_fault, is_alternative, other, node)
  }

  following_is_cheapest(problem, is_fault)
  prove every node in 0..problem.links.size {
    fits_answer(problem, is_fault, is_alternative, other, node)
  } by {
    cheapest_fits_answer_at(problem, is_fault, is_alternative, other, node)
  }
}

proof fn cheapest_blame_is_alternative(
  problem: Problem,
  is_fault: List<Bool>,
  is_alternative: [Bool],
  node: Int,
) {
  require problem.is_consistent(), is_answer(problem, is_fault, is_alternative)
  require 0 <= node < problem.links.size, not problem.is_out(is_fault, node)
  require problem.is_cheapest(problem.blaming(is_fault, node))
  claim is_alternative[node]

  cheapest_fits_answer(problem, is_fault, is_alternative, problem.blaming(is_fault, node))
  if problem.parent(node) is some(parent) {
    blaming_adds_one_branch(problem, is_fault, node, parent)
  }
}
