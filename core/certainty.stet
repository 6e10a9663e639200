// Works out what the certain reports force on each node, and finds those that contradict each
// other.

import ./problem { Evidence, Problem, supplies_is_transitive }

// Two certain reports that can't both be true. One says that a node is out, and the other that the
// same node, or one beneath it, is working.
pub data Conflict { outage: Size, working: Size }

// For each node, a certain report that forces it to be out, and one that forces it to work.
pub data Certainties { outage_above: List<Size?>, working_beneath: List<Size?> }

pub fn Certainties.of(problem: Problem) -> Certainties {
  claim result.describes(problem)

  Certainties { outage_above: outages_above(problem), working_beneath: working_beneath(problem) }
}

// Pairs each contradicted report with one that contradicts it. Listing every pair could take the
// square of the number of reports.
pub fn conflicts(problem: Problem, certain: Certainties) -> List<Conflict> {
  proved require certain.describes(problem)
  claim result.all_distinct(pair => pair)
  claim every pair in result { problem.contradict(pair.outage, pair.working) }
  claim every outage in 0..problem.reports.size {
    every working in 0..problem.reports.size {
      if problem.contradict(outage, working) {
        (any pair in result { pair.outage == outage })
          and any pair in result { pair.working == working }
      }
    }
  }

  var pairs = Set<Conflict>()
  for at, report in problem.reports {
    invariant every pair in pairs { problem.contradict(pair.outage, pair.working) }
    invariant every done in 0..at {
      if problem.reports[done].is_certainly_out()
          and certain.working_beneath[problem.reports[done].node] is some(working) {
        pairs.has(Conflict { outage: done, working })
      }
    }

    invariant every done in 0..at {
      if problem.reports[done].is_certainly_working()
          and certain.outage_above[problem.reports[done].node] is some(outage) {
        pairs.has(Conflict { outage, working: done })
      }
    }

    if report.is_certainly_out() and certain.working_beneath[report.node] is some(working) {
      pairs.add(Conflict { outage: at, working })
    }

    if report.is_certainly_working() and certain.outage_above[report.node] is some(outage) {
      pairs.add(Conflict { outage, working: at })
    }
  }

  pairs.keys()
}

// Finds, for each node, a certain outage report at it or above it.
fn outages_above(problem: Problem) -> List<Size?> {
  claim result.size == problem.links.size
  claim every node, report in result { is_outage_above(problem, node, report) }

  var above = certain_reports(problem, is_working: false)
  for node, link in problem.links {
    if link.parent is some(parent) and above[node] is none { above[node] = above[parent] }
  }

  above
}

// Finds, for each node, a certain working report at it or beneath it.
fn working_beneath(problem: Problem) -> List<Size?> {
  claim result.size == problem.links.size
  claim every node, report in result { is_working_beneath(problem, node, report) }

  var beneath = certain_reports(problem, is_working: true)
  spec own = beneath
  for node, link in reverse problem.links {
    invariant every each, report in beneath {
      if report is some(at) { problem.forces_working(at, each) }
    }

    invariant every each, report in own {
      if report is not none { beneath[each] is not none }
    }

    // Each node that's done has passed its report on to its parent.
    invariant every done in node..beneath.size {
      if beneath[done] is not none and problem.parent(done) is some(parent) {
        beneath[parent] is not none
      }
    }

    if link.parent is some(parent) and beneath[parent] is none {
      if beneath[node] is some(at) {
        proof supplies_is_transitive(problem, parent, node, problem.reports[at].node)
      }

      beneath[parent] = beneath[node]
    }
  }

  prove every node in 0..beneath.size {
    every at in 0..problem.reports.size {
      if problem.forces_working(at, node) { beneath[node] is not none }
    }
  } by {
    reaches_up(problem, beneath, node, problem.reports[at].node)
  }

  beneath
}

// Finds, for each node, a certain report of one kind about that very node.
fn certain_reports(problem: Problem, is_working: Bool) -> List<Size?> {
  claim result.size == problem.links.size
  claim every node, report in result {
    if report is some(at) {
      at < problem.reports.size
        and problem.reports[at] == Evidence { node, is_working, doubt_cost: :certain }
    }
  }

  claim every report in problem.reports {
    if report.doubt_cost is :certain and report.is_working == is_working {
      result[report.node] is not none
    }
  }

  var own = List<Size?>.filled(problem.links.size, none)
  for at, report in problem.reports {
    if report.doubt_cost is :certain and report.is_working == is_working { own[report.node] = at }
  }

  own
}

pub spec fn Certainties.describes(self, problem: Problem) -> Bool {
  @outage_above.size == problem.links.size
    and @working_beneath.size == problem.links.size
    and (every node, report in @outage_above { is_outage_above(problem, node, report) })
    and every node, report in @working_beneath { is_working_beneath(problem, node, report) }
}

spec fn is_outage_above(problem: Problem, node: Int, report: Size?) -> Bool {
  if report is some(at) { return problem.forces_out(at, node) }
  every at in 0..problem.reports.size { not problem.forces_out(at, node) }
}

spec fn is_working_beneath(problem: Problem, node: Int, report: Size?) -> Bool {
  if report is some(at) { return problem.forces_working(at, node) }
  every at in 0..problem.reports.size { not problem.forces_working(at, node) }
}

// What's passed from each node to its parent reaches every node above.
proof fn reaches_up(problem: Problem, beneath: [Size?], upper: Int, lower: Int) {
  require beneath.size == problem.links.size, 0 <= lower < beneath.size
  require every node in 0..beneath.size {
    if beneath[node] is not none and problem.parent(node) is some(parent) {
      beneath[parent] is not none
    }
  }

  decreases lower
  claim if problem.supplies(upper, lower) and beneath[lower] is not none {
    upper >= 0 and beneath[upper] is not none
  }

  if problem.parent(lower) is some(parent) { reaches_up(problem, beneath, upper, parent) }
}
