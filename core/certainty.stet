// Works out what the certain reports force on each node, and finds those that contradict each
// other.

import ./problem { Evidence, Problem, supplies_is_transitive }

// Two certain reports that can't both be true. One says that a node is out, and the other that the
// same node, or one beneath it, is working.
pub data Conflict { outage: Size, working: Size }

// For each node, a certain report that forces it to be out, and one that forces it to work.
pub data Certainties { outage_above: List<Size?>, working_beneath: List<Size?> }

pub fn Certainties.of(problem: Problem) -> Certainties {
  claim result.describes(problem)

  Certainties { outage_above: outages_above(problem), working_beneath: working_beneath(problem) }
}

// Pairs each contradicted report with one that contradicts it. Listing every pair could take the
// square of the number of reports.
pub fn conflicts(problem: Problem, certain: Certainties) -> List<Conflict> {
  proved require certain.describes(problem)
  claim result.all_distinct(pair => pair)
  claim every pair in result { problem.contradict(pair.outage, pair.working) }
  claim every outage in 0..problem.reports.size {
    every working in 0..problem.reports.size {
      if problem.contradict(outage, working) {
        (any pair in result { pair.outage == outage })
          and any pair in result { pair.working == working }
      }
    }
  }

  var found = Set<Conflict>()
  for at, report in problem.reports {
    invariant every pair in found { problem.contradict(pair.outage, pair.working) }
    invariant every done in 0..at {
      if problem.reports[done].is_certainly_out()
          and certain.working_beneath[problem.reports[done].node] is some(working) {
        found.has(Conflict { outage: done, working })
      }
    }

    invariant every done in 0..at {
      if problem.reports[done].is_certainly_working()
          and certain.outage_above[problem.reports[done].node] is some(outage) {
        found.has(Conflict { outage, working: done })
      }
    }

    if report.is_certainly_out() and certain.working_beneath[report.node] is some(working) {
      found.add(Conflict { outage: at, working })
    }

    if report.is_certainly_working() and certain.outage_above[report.node] is some(outage) {
      found.add(Conflict { outage, working: at })
    }
  }

  found.keys()
}

// Finds, for each node, a certain outage report at it or above it.
fn outages_above(problem: Problem) -> List<Size?> {
  claim result.size == problem.links.size
  claim every node, report in result { is_outage_above(problem, node, report) }

  var found = certain_reports(problem, is_working: false)
  for node, link in problem.links {
    if link.parent is some(parent) and found[node] is none { found[node] = found[parent] }
  }

  found
}

// Finds, for each node, a certain working report at it or beneath it.
fn working_beneath(problem: Problem) -> List<Size?> {
  claim result.size == problem.links.size
  claim every node, report in result { is_working_beneath(problem, node, report) }

  var found = certain_reports(problem, is_working: true)
  spec own = found
  for node, link in reverse problem.links {
    invariant every each, report in found {
      if report is some(at) { problem.forces_working(at, each) }
    }

    invariant every each, report in own {
      if report is not none { found[each] is not none }
    }

    // Each node that's done has passed its report on to its parent.
    invariant every done in node..found.size {
      if found[done] is not none and problem.parent(done) is some(parent) {
        found[parent] is not none
      }
    }

    if link.parent is some(parent) and found[parent] is none {
      if found[node] is some(at) {
        proof supplies_is_transitive(problem, parent, node, problem.reports[at].node)
      }

      found[parent] = found[node]
    }
  }

  prove every node in 0..found.size {
    every at in 0..problem.reports.size {
      if problem.forces_working(at, node) { found[node] is not none }
    }
  } by {
    reaches_up(problem, found, node, problem.reports[at].node)
  }

  found
}

// Finds, for each node, a certain report of one kind about that very node.
fn certain_reports(problem: Problem, is_working: Bool) -> List<Size?> {
  claim result.size == problem.links.size
  claim every node, found in result {
    if found is some(at) {
      at < problem.reports.size
        and problem.reports[at] == Evidence { node, is_working, doubt_cost: :certain }
    }
  }

  claim every report in problem.reports {
    if report.doubt_cost is :certain and report.is_working == is_working {
      result[report.node] is not none
    }
  }

  var found = List<Size?>.filled(problem.links.size, none)
  for at, report in problem.reports {
    if report.doubt_cost is :certain and report.is_working == is_working { found[report.node] = at }
  }

  found
}

pub spec fn Certainties.describes(self, problem: Problem) -> Bool {
  @outage_above.size == problem.links.size
    and @working_beneath.size == problem.links.size
    and (every node, report in @outage_above { is_outage_above(problem, node, report) })
    and every node, report in @working_beneath { is_working_beneath(problem, node, report) }
}

spec fn is_outage_above(problem: Problem, node: Int, found: Size?) -> Bool {
  if found is some(at) { return problem.forces_out(at, node) }
  every at in 0..problem.reports.size { not problem.forces_out(at, node) }
}

spec fn is_working_beneath(problem: Problem, node: Int, found: Size?) -> Bool {
  if found is some(at) { return problem.forces_working(at, node) }
  every at in 0..problem.reports.size { not problem.forces_working(at, node) }
}

// What's passed from each node to its parent reaches every node above.
proof fn reaches_up(problem: Problem, found: [Size?], upper: Int, lower: Int) {
  require found.size == problem.links.size, 0 <= lower < found.size
  require every node in 0..found.size {
    if found[node] is not none and problem.parent(node) is some(parent) {
      found[parent] is not none
    }
  }

  decreases lower
  claim if problem.supplies(upper, lower) and found[lower] is not none {
    upper >= 0 and found[upper] is not none
  }

  if problem.parent(lower) is some(parent) { reaches_up(problem, found, upper, parent) }
}
