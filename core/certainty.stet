// Works out what the certain reports force on each node, and finds those that contradict each
// other.

import ./problem { Problem }

// Two certain reports that can't both be true. One says that a node is out, and the other that the
// same node, or one beneath it, is working.
pub data Conflict { outage: Size, working: Size }

// For each node, a certain report that forces it to be out, and one that forces it to work.
pub data Certainties { outage_above: List<Size?>, working_beneath: List<Size?> }

pub fn Certainties.of(problem: Problem) -> Certainties {
  Certainties { outage_above: outages_above(problem), working_beneath: working_beneath(problem) }
}

// Pairs each contradicted report with one that contradicts it. Listing every pair could take the
// square of the number of reports.
pub fn conflicts(problem: Problem, certain: Certainties) -> List<Conflict> {
  var found = Set<Conflict>()
  for at, report in problem.reports {
    if report.is_certainly_out() and certain.working_beneath[report.node] is some(working) {
      found.add(Conflict { outage: at, working })
    }

    if report.is_certainly_working() and certain.outage_above[report.node] is some(outage) {
      found.add(Conflict { outage, working: at })
    }
  }

  found.keys()
}

// Finds, for each node, a certain outage report at it or above it.
fn outages_above(problem: Problem) -> List<Size?> {
  var found = List<Size?>.filled(problem.links.size, none)
  for at, report in problem.reports {
    if report.is_certainly_out() { found[report.node] = at }
  }

  for node, link in problem.links {
    if link.parent is some(parent) and found[node] is none { found[node] = found[parent] }
  }

  found
}

// Finds, for each node, a certain working report at it or beneath it.
fn working_beneath(problem: Problem) -> List<Size?> {
  var found = List<Size?>.filled(problem.links.size, none)
  for at, report in problem.reports {
    if report.is_certainly_working() { found[report.node] = at }
  }

  for node, link in reverse problem.links {
    if link.parent is some(parent) and found[parent] is none { found[parent] = found[node] }
  }

  found
}
