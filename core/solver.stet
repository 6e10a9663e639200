// Finds the cheapest explanation, in a pass up the tree and a pass down.

import ./certainty { Certainties }
import ./problem { Evidence, Problem, outage_spreads_down, supplies_is_transitive }

part proofs/cheapest, proofs/ties

// What a node and everything beneath it cost, apart from the node's own failure. These are i128s
// since they add up costs that may each be as large as an Int.
data Branch {
  if_out: i128 = 0,      // The branch's working reports are doubted, and its silence is paid for.
  if_working: i128 = 0,  // The node's outage reports are doubted, and each child takes its choice.
}

// What's cheapest for a node whose supply reaches it.
type Choice = fault | either | no_fault

pub data Solution {
  cost: i128,
  cost_of_faults: i128,
  cost_of_doubts: i128,
  cost_of_silence: i128,
  is_fault: List<Bool>,
  causes: List<Size?>,  // For each node that's out, the fault at it or above it.
  doubted: List<Size>,
  is_alternative: List<Bool>,  // Not a fault here, but one in another explanation that's as cheap.
  tie_heads: List<Size?>,      // For each node, the highest alternative at it or above it.
}

pub fn solve(problem: Problem, certain: Certainties) -> Solution {
  proved require certain.describes(problem), problem.is_consistent()

  // No certain report is overruled, and no explanation that honors them costs less.
  claim problem.is_cheapest(result.is_fault)
  claim result.cost == problem.cost(result.is_fault)
  claim result.cost_of_faults == problem.cost_of_faults(result.is_fault)
  claim result.cost_of_doubts == problem.cost_of_doubts(result.is_fault)
  claim result.cost_of_silence == problem.cost_of_silence(result.is_fault)

  // No fault is beneath another.
  claim problem.are_separate(result.is_fault)

  // A node's cause is the fault at it or above it, so just the nodes that are out have one.
  claim problem.groups_by_top(result.is_fault, result.causes)

  // Just the overruled reports are doubted, once each and in order, so an outage report is either
  // explained or doubted.
  claim every at in result.doubted { at < problem.reports.size }
  claim is_rising(result.doubted)
  claim every at, report in problem.reports {
    result.doubted.has(at) == problem.overrules(result.is_fault, report)
  }

  claim every at, report in problem.reports {
    if not report.is_working {
      result.doubted.has(at) == (result.causes[report.node] is none)
    }
  }

  // The alternatives are just the nodes that are working here, and would be as cheap to blame.
  claim result.has_every_alternative(problem)

  // Any other cheapest explanation cuts off at least as much, blames only faults and alternatives
  // (apart from nodes that it has cut off), and outside the ties, has every fault that this one
  // has.
  claim every other: List<Bool> {
    if problem.is_cheapest(other) { result.differs_only_in_ties(problem, other) }
  }

  // Just the nodes at or beneath an alternative are in a tie, and it's the highest one's tie.
  claim problem.groups_by_top(result.is_alternative, result.tie_heads)

  (choices, cost) = pass_up(problem, certain)

  // A tie is settled against the fault, so that nothing is cut off that needn't be.
  prefers_fault = choices.map(choice => choice == :fault)
  causes = pass_down(problem, prefers_fault)
  is_fault = List.filled_by(causes.size, node => causes[node] == node)
  is_alternative =
    List.filled_by(causes.size, node => causes[node] is none and choices[node] == :either)

  prove every node in 0..causes.size {
    problem.is_out(is_fault, node) == problem.is_out(prefers_fault, node)
  }

  // Every node that its supply reaches has taken its cheapest choice.
  prove follows_choices(problem, is_fault)
  proof following_is_cheapest(problem, is_fault)

  // A fault cuts off every node beneath it, and a node that's cut off isn't a fault.
  prove every upper in 0..causes.size {
    every lower in 0..causes.size {
      if is_fault[upper] and is_fault[lower] and problem.supplies(upper, lower) { upper == lower }
    }
  } by {
    if problem.parent(lower) is some(parent) {
      // The upper fault cuts off the lower node's parent.
      outage_spreads_down(problem, is_fault, upper, parent)
    }
  }

  prove is_answer(problem, is_fault, is_alternative)
  prove every node, is_tied in is_alternative {
    if is_tied { problem.is_cheapest(problem.blaming(is_fault, node)) }
  } by {
    alternative_is_cheapest(problem, is_fault, node)
  }

  prove every other: List<Bool> {
    if problem.is_cheapest(other) {
      every node in 0..problem.links.size {
        fits_answer(problem, is_fault, is_alternative, other, node)
      }
    }
  } by {
    cheapest_fits_answer(problem, is_fault, is_alternative, other)
  }

  prove every node, is_tied in is_alternative {
    if not problem.is_out(is_fault, node) and problem.is_cheapest(problem.blaming(is_fault, node)) {
      is_tied
    }
  } by {
    cheapest_blame_is_alternative(problem, is_fault, is_alternative, node)
  }

  Solution {
    cost,
    cost_of_faults: add_up_faults(problem, is_fault),
    cost_of_doubts: add_up_doubts(problem, causes),
    cost_of_silence: add_up_silence(problem, causes),
    is_fault,
    causes,
    doubted: doubted_reports(problem, causes),
    is_alternative,
    tie_heads: pass_down(problem, is_alternative),
  }
}

// Returns each node's choice, and the lowest total cost.
fn pass_up(problem: Problem, certain: Certainties) -> (List<Choice>, i128) {
  proved require certain.describes(problem)
  claim never panics
  claim result.0.size == problem.links.size and result.1 == sources_cost(problem, 0)
  claim every node, choice in result.0 { choice == choice_at(problem, node) }

  var branches = own_branches(problem)
  var choices = List.filled(problem.links.size, Choice.no_fault), total: i128 = 0
  for node, link in reverse problem.links {
    invariant every each, held in branches { held.holds(costs(problem, each, node)) }
    invariant every done in node..choices.size { choices[done] == choice_at(problem, done) }
    invariant total == sources_cost(problem, node)
    invariant total >= 0
      and fit_within(branches[..node], problem.reports.size + 2 * choices.size - node, total)

    prove branches[node].larger_cost() <= branches[..node + 1].sum(each => each.larger_cost())
    prove 0 <= branches[..node].sum(each => each.larger_cost())
    prove if link.parent is some(parent) {
      branches[parent].larger_cost() <= branches[..node].sum(each => each.larger_cost())
    }

    branch = branches[node]
    if_failed = branch.if_out + problem.cost_to_blame(node)
    choices[node] = choose(certain, node, if_failed, branch.if_working)
    lowest = if choices[node] == :fault { if_failed } else { branch.if_working }
    if link.parent is some(parent) {
      branches[parent].if_out += branch.if_out
      branches[parent].if_working += lowest
    } else {
      total += lowest
    }
  }

  (choices, total)
}

// Starts each branch with just its own node's silence and reports.
fn own_branches(problem: Problem) -> List<Branch> {
  claim never panics
  claim fit_within(result, problem.links.size + problem.reports.size, 0)
  claim result.size == problem.links.size
  claim every node, branch in result { branch.holds(own_costs(problem, problem.reports, node)) }

  var branches =
    List.filled_by(problem.links.size, node => Branch { if_out: problem.cost_to_cut_off(node) })
  for at, report in problem.reports {
    invariant fit_within(branches, problem.links.size + at, 0)

    prove branches[report.node].larger_cost() <= branches.sum(each => each.larger_cost())
    :amount(cost) = report.doubt_cost else continue  // `choose` honors the certain ones.
    edit branch = branches[report.node]
    if report.is_working { branch.if_out += cost } else { branch.if_working += cost }
  }

  branches
}

fn choose(certain: Certainties, node: Size, if_failed: i128, if_working: i128) -> Choice {
  if certain.outage_above[node] is not none { return :fault }
  if certain.working_beneath[node] is not none { return :no_fault }
  if if_failed < if_working {
    :fault
  } else if if_failed == if_working {
    :either
  } else {
    :no_fault
  }
}

// Finds, for each node, the highest marked node at it or above it.
fn pass_down(problem: Problem, is_marked: [Bool]) -> List<Size?> {
  proved require is_marked.size == problem.links.size
  claim result.size == problem.links.size
  claim every node, top in result { is_top_for(problem, is_marked, node, top) }
  claim problem.groups_by_top(is_marked, result)

  var highest = List<Size?>()
  for node, link in problem.links {
    above = if link.parent is some(parent) { highest[parent] } else { none }
    highest.push(if above is none and is_marked[node] { node } else { above })
  }

  highest
}

fn doubted_reports(problem: Problem, causes: [Size?]) -> List<Size> {
  proved require causes.size == problem.links.size
  claim every at in result { at < problem.reports.size }
  claim is_rising(result)
  claim every at, report in problem.reports {
    result.has(at) == (report.is_working == (causes[report.node] is not none))
  }

  var doubted = List<Size>()
  for at, report in problem.reports {
    if is_doubted(report, causes) { doubted.push(at) }
  }

  doubted
}

fn is_doubted(report: Evidence, causes: [Size?]) -> Bool {
  is_out = causes[report.node] is not none
  report.is_working == is_out
}

fn add_up_faults(problem: Problem, is_fault: [Bool]) -> i128 {
  proved require is_fault.size == problem.links.size
  claim never panics
  claim result == problem.cost_of_faults(is_fault)

  var total: i128 = 0
  for node in 0..problem.links.size {
    if is_fault[node] { total += problem.cost_to_blame(node) }
  }

  total
}

fn add_up_doubts(problem: Problem, causes: [Size?]) -> i128 {
  proved require causes.size == problem.links.size
  claim never panics
  claim result == problem.reports.sum(report => doubt_given(report, causes))

  var total: i128 = 0
  for report in problem.reports {
    if is_doubted(report, causes) and report.doubt_cost is :amount(cost) { total += cost }
  }

  total
}

fn add_up_silence(problem: Problem, causes: [Size?]) -> i128 {
  proved require causes.size == problem.links.size
  claim never panics
  claim result == range_list(0, causes.size).sum(node => silence_given(problem, causes, node))

  var total: i128 = 0
  for node, cause in causes {
    if cause is not none { total += problem.cost_to_cut_off(node) }
  }

  total
}

pub spec fn Solution.has_every_alternative(self, problem: Problem) -> Bool {
  @is_alternative.size == problem.links.size and every node, is_alternative in @is_alternative {
    is_alternative
      == (not problem.is_out(@is_fault, node)
        and problem.is_cheapest(problem.blaming(@is_fault, node)))
  }
}

// This says of positions what `SupplyTree.differs_only_in_ties` says of names.
pub spec fn Solution.differs_only_in_ties(self, problem: Problem, other: [Bool]) -> Bool {
  every node in 0..problem.links.size {
    is_fault = @is_fault.get(node) == true
    (not problem.is_out(@is_fault, node) or problem.is_out(other, node))
      and (not problem.is_top_mark(other, node) or is_fault or @is_alternative.get(node) == true)
      and (not is_fault or problem.is_out(@is_alternative, node) or other.get(node) == true)
  }
}

pub spec fn is_rising(indexes: [Size]) -> Bool {
  every later in 0..indexes.size {
    every earlier in 0..later { indexes[earlier] < indexes[later] }
  }
}
