// Why the two passes find the cheapest explanation.
//
// The cost of any explanation is the total from the pass up, plus an excess at each node. If the
// explanation overrules no certain report, no excess is negative. If it follows the choices from
// the pass up, every excess is zero.

part of solver

// What the pass up works out.

spec data Costs { if_out: Int, if_working: Int }

spec fn Branch.holds(self, expected: Costs) -> Bool {
  @if_out == expected.if_out and @if_working == expected.if_working
}

spec fn doubt_at(report: Evidence, node: Int, is_working: Bool) -> Int {
  :amount(cost) = report.doubt_cost else return 0
  if report.node == node and report.is_working == is_working { cost } else { 0 }
}

spec fn own_costs(problem: Problem, reports: [Evidence], node: Int) -> Costs {
  Costs {
    if_out: problem.silence_at(node) + reports.sum(report => doubt_at(report, node, true)),
    if_working: reports.sum(report => doubt_at(report, node, false)),
  }
}

// A node's branch, once the pass up has dealt with the nodes from `next` on.
spec fn costs(problem: Problem, node: Int, next: Int) -> Costs {
  decreases max(problem.links.size - next, 0)

  if next >= problem.links.size { return own_costs(problem, problem.reports, node) }
  rest = costs(problem, node, next + 1)
  if not (problem.parent(next) is some(parent) and parent == node) { return rest }
  child = costs(problem, next, next + 1)
  Costs {
    if_out: rest.if_out + child.if_out,
    if_working: rest.if_working + lowest_cost(problem, next, child),
  }
}

spec fn final_costs(problem: Problem, node: Int) -> Costs { costs(problem, node, node + 1) }

spec fn must_be_out(problem: Problem, node: Int) -> Bool {
  any at in 0..problem.reports.size { problem.forces_out(at, node) }
}

spec fn must_work(problem: Problem, node: Int) -> Bool {
  any at in 0..problem.reports.size { problem.forces_working(at, node) }
}

spec fn cost_if_failed(problem: Problem, node: Int, branch: Costs) -> Int {
  branch.if_out + problem.failure_at(node)
}

spec fn choice_for(problem: Problem, node: Int, branch: Costs) -> Choice {
  if must_be_out(problem, node) { return :fault }
  if must_work(problem, node) { return :no_fault }
  saving = branch.if_working - cost_if_failed(problem, node, branch)
  if saving > 0 { :fault } else if saving == 0 { :either } else { :no_fault }
}

spec fn choice_at(problem: Problem, node: Int) -> Choice {
  choice_for(problem, node, final_costs(problem, node))
}

spec fn lowest_cost(problem: Problem, node: Int, branch: Costs) -> Int {
  if choice_for(problem, node, branch) == :fault {
    cost_if_failed(problem, node, branch)
  } else {
    branch.if_working
  }
}

// The total for the sources from `next` on.
spec fn sources_cost(problem: Problem, next: Int) -> Int {
  decreases max(problem.links.size - next, 0)

  if next >= problem.links.size { return 0 }
  rest = sources_cost(problem, next + 1)
  if problem.parent(next) is none {
    rest + lowest_cost(problem, next, final_costs(problem, next))
  } else {
    rest
  }
}

// Why no sum overflows. Each cost is counted in one place at a time, which is a branch or the
// total.

spec fn Branch.larger_cost(self) -> Int { max(@if_out, @if_working) }

spec fn fit_within(branches: [Branch], cost_count: Int, total: Int) -> Bool {
  (every branch in branches { branch.if_out >= 0 and branch.if_working >= 0 })
    and total + branches.sum(branch => branch.larger_cost()) <= cost_count * Int.max_value()
}

// The cost of any explanation.

// What an explanation pays at a node, with the children from `next` on counted at their lowest.
spec fn paid(problem: Problem, failed: [Bool], node: Int, next: Int) -> Int {
  branch = costs(problem, node, next)
  problem.failure_cost(failed, node)
    + if problem.is_out(failed, node) { branch.if_out } else { branch.if_working }
}

spec fn paid_before(problem: Problem, failed: [Bool], end: Int, next: Int) -> Int {
  if end <= 0 {
    0
  } else {
    paid_before(problem, failed, end - 1, next) + paid(problem, failed, end - 1, next)
  }
}

// What the pass up counted for a node's branch, in its parent's branch or in the total.
spec fn counted(problem: Problem, failed: [Bool], node: Int) -> Int {
  branch = final_costs(problem, node)
  if problem.is_cut_off(failed, node) { branch.if_out } else { lowest_cost(problem, node, branch) }
}

spec fn excess(problem: Problem, failed: [Bool], node: Int) -> Int {
  paid(problem, failed, node, node + 1) - counted(problem, failed, node)
}

spec fn excess_from(problem: Problem, failed: [Bool], next: Int) -> Int {
  range_list(next, problem.links.size).sum(node => excess(problem, failed, node))
}

// Before the pass up, the branches hold each report's cost and each silence cost at its own node.
proof fn paid_at_first(problem: Problem, failed: [Bool], end: Int) {
  require end >= 0
  decreases end
  claim paid_before(problem, failed, end, problem.links.size)
    == range_list(0, end).sum(node => problem.failure_cost(failed, node))
      + range_list(0, end).sum(node => problem.silence_cost(failed, node))
      + problem.reports.sum(report => doubt_before(problem, failed, report, end))

  if end > 0 {
    paid_at_first(problem, failed, end - 1)
    prove problem.reports.sum(report => doubt_before(problem, failed, report, end))
      == problem.reports.sum(report => doubt_before(problem, failed, report, end - 1))
        + problem.reports.sum(report => doubt_at(report, end - 1, problem.is_out(failed, end - 1)))
  }
}

spec fn doubt_before(problem: Problem, failed: [Bool], report: Evidence, end: Int) -> Int {
  if report.node < end { problem.doubt_cost(failed, report) } else { 0 }
}

// A step of the pass up changes only what's paid at the parent.
proof fn paid_after_step(problem: Problem, failed: [Bool], end: Int, next: Int) {
  require end >= 0, 0 <= next < problem.links.size
  decreases end
  claim paid_before(problem, failed, end, next)
    == paid_before(problem, failed, end, next + 1)
      + if problem.parent(next) is some(parent) and parent < end {
        counted(problem, failed, next)
      } else {
        0
      }

  if end > 0 { paid_after_step(problem, failed, end - 1, next) }
}

proof fn cost_is_total_plus_excess(problem: Problem, failed: [Bool], next: Int) {
  require 0 <= next <= problem.links.size
  decreases problem.links.size - next
  claim problem.cost(failed)
    == paid_before(problem, failed, next, next)
      + sources_cost(problem, next)
      + excess_from(problem, failed, next)

  if next == problem.links.size {
    paid_at_first(problem, failed, next)
  } else {
    cost_is_total_plus_excess(problem, failed, next + 1)
    paid_after_step(problem, failed, next, next)
    prove excess_from(problem, failed, next)
      == excess(problem, failed, next) + excess_from(problem, failed, next + 1)
  }
}

// Which explanations are cheapest.

spec fn fits_choice(problem: Problem, failed: [Bool], node: Int) -> Bool {
  choice_at(problem, node) != if failed.get(node) == true { Choice.no_fault } else { Choice.fault }
}

spec fn follows_choices(problem: Problem, failed: [Bool]) -> Bool {
  failed.size == problem.links.size and every node in 0..failed.size {
    if problem.is_cut_off(failed, node) {
      not failed[node]
    } else {
      fits_choice(problem, failed, node)
    }
  }
}

proof fn excess_is_not_negative(problem: Problem, failed: [Bool], node: Int) {
  require problem.allows(failed), 0 <= node < problem.links.size
  claim excess(problem, failed, node) >= 0
  claim if not problem.is_cut_off(failed, node) {
    (excess(problem, failed, node) == 0) == fits_choice(problem, failed, node)
  }

  // The explanation cuts off every node that a certain report needs to be out.
  prove every at in 0..problem.reports.size {
    if problem.forces_out(at, node) { problem.is_out(failed, node) }
  } by {
    outage_spreads_down(problem, failed, problem.reports[at].node, node)
  }

  // Likewise, it leaves working every node that a certain report needs to work.
  prove every at in 0..problem.reports.size {
    if problem.forces_working(at, node) { not problem.is_out(failed, node) }
  } by {
    // If this node were out, the reported one would be too.
    outage_spreads_down(problem, failed, node, problem.reports[at].node)
  }
}

proof fn total_is_lower_bound(problem: Problem, failed: [Bool]) {
  require problem.allows(failed)
  claim problem.cost(failed) >= sources_cost(problem, 0)

  cost_is_total_plus_excess(problem, failed, 0)
  prove every node in 0..problem.links.size { excess(problem, failed, node) >= 0 } by {
    excess_is_not_negative(problem, failed, node)
  }
}

// No node on the way to a certain working report is chosen as a fault.
proof fn working_stays_supplied(problem: Problem, failed: [Bool], working: Int, node: Int) {
  require problem.is_consistent(), follows_choices(problem, failed)
  require problem.forces_working(working, node), 0 <= node < problem.links.size
  decreases node
  claim not problem.is_out(failed, node)

  reported = problem.reports[working].node
  prove every at in 0..problem.reports.size { not problem.forces_out(at, node) } by {
    if problem.forces_out(at, node) {
      supplies_is_transitive(problem, problem.reports[at].node, node, reported)
    }
  }

  if problem.parent(node) is some(parent) {
    working_stays_supplied(problem, failed, working, parent)
  }
}

proof fn following_is_cheapest(problem: Problem, failed: [Bool]) {
  require problem.is_consistent(), follows_choices(problem, failed)
  claim problem.is_cheapest(failed) and problem.cost(failed) == sources_cost(problem, 0)

  prove every at, report in problem.reports {
    if report.doubt_cost is :certain { not problem.overrules(failed, report) }
  } by {
    if report.is_working { working_stays_supplied(problem, failed, at, report.node) }
  }

  prove every node in 0..problem.links.size { excess(problem, failed, node) == 0 }

  cost_is_total_plus_excess(problem, failed, 0)
  prove every other: List<Bool> {
    if problem.allows(other) { problem.cost(other) >= sources_cost(problem, 0) }
  } by {
    total_is_lower_bound(problem, other)
  }
}

// What the pass down works out.

// Whether `highest` is the highest marked node at or above `node`, or is none if there isn't one.
spec fn is_top_for(problem: Problem, is_marked: [Bool], node: Int, highest: Size?) -> Bool {
  top = highest else return not problem.is_out(is_marked, node)
  problem.is_out(is_marked, node)
    and problem.is_top_mark(is_marked, top)
    and problem.supplies(top, node)
    and (top == node) == problem.is_top_mark(is_marked, node)
}

// What a report and a node cost, once the pass down has worked out which nodes are out.

spec fn doubt_given(report: Evidence, causes: [Size?]) -> Int {
  is_out = causes.get(report.node) is some(some(_))
  if report.is_working == is_out and report.doubt_cost is :amount(cost) { cost } else { 0 }
}

spec fn silence_given(problem: Problem, causes: [Size?], node: Int) -> Int {
  if causes.get(node) is some(some(_)) { problem.silence_at(node) } else { 0 }
}
