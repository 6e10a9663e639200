// Finds the cheapest explanation, in a pass up the tree and a pass down.

import ./certainty { Certainties }
import ./problem { Problem }

// What a node and everything beneath it cost, apart from the node's own failure. These are i128s
// since they add up costs that may each be as large as an Int.
data Branch {
  if_out: i128 = 0,      // Every working report in the branch is doubted.
  if_working: i128 = 0,  // The node's outage reports are doubted, and each child takes its choice.
}

// What's cheapest for a node whose supply reaches it.
type Choice = fault | either | no_fault

pub data Solution {
  cost: i128,
  is_fault: List<Bool>,
  causes: List<Size?>,  // For each node that's out, the fault at it or above it.
  doubted: List<Size>,
  is_alternative: List<Bool>,  // Not a fault here, but one in another explanation that's as cheap.
  tie_heads: List<Size?>,      // For each node, the highest alternative at it or above it.
}

// The certain reports must not contradict each other.
pub fn solve(problem: Problem, certain: Certainties) -> Solution {
  (choices, cost) = pass_up(problem, certain)

  // A tie is settled against the fault, so that nothing is cut off that needn't be.
  causes = pass_down(problem, choices.map(choice => choice == :fault))
  is_fault = List.filled_by(causes.size, node => causes[node] == node)
  is_alternative =
    List.filled_by(causes.size, node => causes[node] is none and choices[node] == :either)
  Solution {
    cost,
    is_fault,
    causes,
    doubted: doubted_reports(problem, causes),
    is_alternative,
    tie_heads: pass_down(problem, is_alternative),
  }
}

// Returns each node's choice, and the lowest total cost.
fn pass_up(problem: Problem, certain: Certainties) -> (List<Choice>, i128) {
  var branches = own_doubts(problem)
  var choices = List.filled(problem.links.size, Choice.no_fault), total: i128 = 0
  for node, link in reverse problem.links {
    branch = branches[node]
    if_failed = branch.if_out + link.failure_cost
    choices[node] = choose(certain, node, if_failed, branch.if_working)
    lowest = if choices[node] == :fault { if_failed } else { branch.if_working }
    if link.parent is some(parent) {
      branches[parent].if_out += branch.if_out
      branches[parent].if_working += lowest
    } else {
      total += lowest
    }
  }

  (choices, total)
}

// Starts each branch with just the reports about its own node.
fn own_doubts(problem: Problem) -> List<Branch> {
  var branches = List.filled(problem.links.size, Branch {})
  for report in problem.reports {
    cost = report.doubt_cost else continue  // `choose` honors the certain ones.
    edit branch = branches[report.node]
    if report.is_working { branch.if_out += cost } else { branch.if_working += cost }
  }

  branches
}

fn choose(certain: Certainties, node: Size, if_failed: i128, if_working: i128) -> Choice {
  if certain.outage_above[node] is not none { return :fault }
  if certain.working_beneath[node] is not none { return :no_fault }
  if if_failed < if_working {
    :fault
  } else if if_failed == if_working {
    :either
  } else {
    :no_fault
  }
}

// Finds, for each node, the highest marked node at it or above it.
fn pass_down(problem: Problem, is_marked: [Bool]) -> List<Size?> {
  var highest = List<Size?>()
  for node, link in problem.links {
    above = if link.parent is some(parent) { highest[parent] } else { none }
    highest.push(if above is none and is_marked[node] { node } else { above })
  }

  highest
}

fn doubted_reports(problem: Problem, causes: [Size?]) -> List<Size> {
  var doubted = List<Size>()
  for at, report in problem.reports {
    is_out = causes[report.node] is not none
    if report.is_working == is_out { doubted.push(at) }
  }

  doubted
}
