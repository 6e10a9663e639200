// Turns the caller's reports and silence costs into a problem for the core, which knows no names.

part of faultfinder

// Without `inline`, a diagnosis of a large tree takes about 2% more instructions.
inline fn SupplyTree.pose(self, reports: [Report], silence: Silence) -> Problem
    fails SilenceError | ReportError {
  claim never panics
  claim if succeeds { @poses(reports, silence, result) }
  claim (fails SilenceError(_)) == not @accepts(silence.exceptions)
  claim if fails SilenceError(error) { @is_first_wrong(silence.exceptions, error) }
  claim if fails ReportError(error) {
    error is :unknown_node(report) and @is_first_unknown(reports, report)
  }

  // This comes first, so that a bad exception is named before a bad report.
  silence_costs = @price_silence(silence)
  evidence = @locate(reports)
  is_silent = @mark_silent(reports, evidence)
  is_found_broken = @mark_found_broken(reports, evidence)
  Problem { links: @links, reports: evidence, silence_costs, is_silent, is_found_broken }
}

// Returns what the certain reports force on each node, unless they contradict each other.
fn SupplyTree.certainties(self, reports: [Report], problem: Problem) -> Certainties
    fails ReportError {
  proved require problem.links == @links, @locates(reports, problem.reports)
  claim never panics
  claim if succeeds { result.describes(problem) and problem.is_consistent() }
  claim if succeeds {
    every report in reports {
      every other in reports { not @contradict(report, other) }
    }
  }

  claim if fails ReportError(error) {
    error is :contradictory(pairs) and pairs.size > 0 and @lists_contradictions(reports, pairs)
  }

  claim if fails {
    every faults: List<Text> { not @allows(reports, faults) }
  }

  proof contradictions_agree(self, reports, problem)
  certain = Certainties.of(problem)
  conflicts = certainty.conflicts(problem, certain)
  if not conflicts.is_empty() {
    proof contradiction_allows_nothing(self, reports, conflicts[0].outage, conflicts[0].working)
    fail :contradictory(conflicts.map(pair => Contradiction {
      outage: cite(reports, pair.outage),
      working: cite(reports, pair.working),
    }))
  }

  certain
}

fn SupplyTree.locate(self, reports: [Report]) -> List<Evidence> fails ReportError {
  claim if succeeds { @locates(reports, result) }
  claim if fails ReportError(error) {
    error is :unknown_node(report) and @is_first_unknown(reports, report)
  }

  var evidence = List<Evidence>()
  for index, report in reports {
    row = @row_named.get(report.node) else fail :unknown_node(cite(reports, index))
    node = @position_of_row[row]
    evidence.push(Evidence { node, is_working: report.is_working, doubt_cost: report.doubt_cost })
  }

  evidence
}

// Marks the position of each node that was found broken.
fn SupplyTree.mark_found_broken(self, reports: [Report], evidence: [Evidence]) -> List<Bool> {
  proved require @locates(reports, evidence)
  claim never panics
  claim @marks_found_broken(reports, result)

  var is_marked = List.filled(@nodes.size, false)
  for index, report in reports {
    invariant @marks_found_broken(reports[..index], is_marked)

    if report.is_found_broken { is_marked[evidence[index].node] = true }
  }

  is_marked
}

// Marks the position of each silent customer.
fn SupplyTree.mark_silent(self, reports: [Report], evidence: [Evidence]) -> List<Bool> {
  proved require @locates(reports, evidence)
  claim never panics
  claim @marks_silent(reports, result)

  var is_marked = List.filled(@nodes.size, false)
  for row, node in @nodes {
    invariant every done in 0..row {
      is_marked[@position_of_row[done]] == @nodes[done].is_customer
    }

    is_marked[@position_of_row[row]] = node.is_customer
  }

  // A working report leaves the silence, or a weak one would make its customer cheaper to cut off.
  for index, report in evidence {
    invariant @marks_silent(reports[..index], is_marked)

    if not report.is_working { is_marked[report.node] = false }
  }

  is_marked
}

// Gives each position the silence cost of the nearest exception at or above it, or else the usual
// one.
fn SupplyTree.price_silence(self, silence: Silence) -> List<Cost> fails SilenceError {
  claim never panics
  claim succeeds == @accepts(silence.exceptions)
  claim if succeeds { @prices_silence(silence, result) }
  claim if fails SilenceError(error) { @is_first_wrong(silence.exceptions, error) }

  var costs = List.filled(@nodes.size, silence.usual_cost)
  has_exception = @apply_silence_exceptions(silence.exceptions, edit costs)
  spec own_costs = costs
  for position, link in @links {
    invariant costs.size == @nodes.size and every row, at in @position_of_row {
      costs[at]
        == if at < position { @silence_cost(silence, @nodes[row].name) } else { own_costs[at] }
    }

    if not has_exception[position] and link.parent is some(parent) {
      costs[position] = costs[parent]
    }
  }

  costs
}

// Sets the cost at each exception's own position, and returns a mark for each of those positions.
fn SupplyTree.apply_silence_exceptions(
  self,
  exceptions: [Exception],
  edit costs: List<Cost>,
) -> List<Bool> fails SilenceError {
  proved require costs.size == @nodes.size
  claim never panics
  claim succeeds == @accepts(exceptions)
  claim if succeeds { @applies(exceptions, old costs, costs, result) }
  claim if fails SilenceError(error) { @is_first_wrong(exceptions, error) }

  var is_marked = List.filled(@nodes.size, false)
  for index, given in exceptions {
    invariant @accepts(exceptions[..index])
    invariant @applies(exceptions[..index], old costs, costs, is_marked)

    row = @row_named.get(given.node)
      else fail :unknown_exception(Citation { index, node: given.node })
    position = @position_of_row[row]
    if is_marked[position] {
      fail :repeated_exception(Citation { index, node: given.node })
    }

    is_marked[position] = true
    costs[position] = given.cost
  }

  is_marked
}
