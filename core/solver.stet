// Finds the cheapest explanation, in a pass up the tree and a pass down.

import ./certainty { Certainties }
import ./problem { Problem }

// What a node and everything beneath it cost, apart from the node's own failure. These are i128s
// since they add up costs that may each be as large as an Int.
data Branch {
  if_out: i128 = 0,      // Every working report in the branch is doubted.
  if_working: i128 = 0,  // The node's outage reports are doubted, and each child takes its choice.
}

// What's cheapest for a node whose supply reaches it.
type Choice = fault | no_fault

pub data Solution {
  cost: i128,
  is_fault: List<Bool>,
  causes: List<Size?>,  // For each node that's out, the fault at it or above it.
  doubted: List<Size>,
}

// The certain reports must not contradict each other.
pub fn solve(problem: Problem, certain: Certainties) -> Solution {
  (choices, cost) = pass_up(problem, certain)
  (is_fault, causes) = pass_down(problem, choices)
  Solution { cost, is_fault, causes, doubted: doubted_reports(problem, causes) }
}

// Returns each node's choice, and the lowest total cost.
fn pass_up(problem: Problem, certain: Certainties) -> (List<Choice>, i128) {
  var branches = own_doubts(problem)
  var choices = List.filled(problem.links.size, Choice.no_fault), total: i128 = 0
  for node, link in reverse problem.links {
    branch = branches[node]
    if_failed = branch.if_out + link.failure_cost
    choices[node] = choose(certain, node, if_failed, branch.if_working)
    lowest = if choices[node] == :fault { if_failed } else { branch.if_working }
    if link.parent is some(parent) {
      branches[parent].if_out += branch.if_out
      branches[parent].if_working += lowest
    } else {
      total += lowest
    }
  }

  (choices, total)
}

// Starts each branch with just the reports about its own node.
fn own_doubts(problem: Problem) -> List<Branch> {
  var branches = List.filled(problem.links.size, Branch {})
  for report in problem.reports {
    cost = report.doubt_cost else continue  // `choose` honors the certain ones.
    edit branch = branches[report.node]
    if report.is_working { branch.if_out += cost } else { branch.if_working += cost }
  }

  branches
}

fn choose(certain: Certainties, node: Size, if_failed: i128, if_working: i128) -> Choice {
  if certain.outage_above[node] is not none { return :fault }
  if certain.working_beneath[node] is not none { return :no_fault }
  if if_failed < if_working { :fault } else { :no_fault }
}

// Blames the first node on each path from a source that's cheapest as a fault.
fn pass_down(problem: Problem, choices: [Choice]) -> (List<Bool>, List<Size?>) {
  var is_fault = List<Bool>(), causes = List<Size?>()
  for node, link in problem.links {
    cause_above = if link.parent is some(parent) { causes[parent] } else { none }
    is_blamed = cause_above is none and choices[node] == :fault
    is_fault.push(is_blamed)
    causes.push(if is_blamed { node } else { cause_above })
  }

  (is_fault, causes)
}

fn doubted_reports(problem: Problem, causes: [Size?]) -> List<Size> {
  var doubted = List<Size>()
  for at, report in problem.reports {
    is_out = causes[report.node] is not none
    if report.is_working == is_out { doubted.push(at) }
  }

  doubted
}
