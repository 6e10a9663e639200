// Turns the caller's reports and silence costs into a problem for the core, which knows no names.

part of faultfinder

fn SupplyTree.locate(self, reports: [Report]) -> List<Evidence> fails ReportError {
  claim if succeeds { @locates(reports, result) }
  claim if fails ReportError(error) {
    error is :unknown_node(report) and @is_first_unknown(reports, report)
  }

  var evidence = List<Evidence>()
  for index, report in reports {
    row = @row_named.get(report.node) else fail :unknown_node(cite(reports, index))
    node = @position_of_row[row]
    evidence.push(Evidence { node, is_working: report.is_working, doubt_cost: report.doubt_cost })
  }

  evidence
}

// Marks the position of each node that was found broken.
fn SupplyTree.mark_found_broken(self, reports: [Report], evidence: [Evidence]) -> List<Bool> {
  proved require @locates(reports, evidence)
  claim never panics
  claim @marks_found_broken(reports, result)

  var is_marked = List.filled(@nodes.size, false)
  for index, report in reports {
    invariant @marks_found_broken(reports[..index], is_marked)

    if report.is_found_broken { is_marked[evidence[index].node] = true }
  }

  is_marked
}

// Marks the position of each silent customer.
fn SupplyTree.mark_silent(self, reports: [Report], evidence: [Evidence]) -> List<Bool> {
  proved require @locates(reports, evidence)
  claim never panics
  claim @marks_silent(reports, result)

  var is_marked = List.filled(@nodes.size, false)
  for row, node in @nodes {
    invariant every done in 0..row {
      is_marked[@position_of_row[done]] == @nodes[done].is_customer
    }

    is_marked[@position_of_row[row]] = node.is_customer
  }

  // A working report leaves the silence, or a weak one would make its customer cheaper to cut off.
  for index, report in evidence {
    invariant @marks_silent(reports[..index], is_marked)

    if not report.is_working { is_marked[report.node] = false }
  }

  is_marked
}

// Gives each position the silence cost of the nearest exception at or above it, or else the usual
// one.
fn SupplyTree.price_silence(self, silence: Silence) -> List<Cost> fails SilenceError {
  claim never panics
  claim succeeds == @accepts(silence.exceptions)
  claim if succeeds { @prices_silence(silence, result) }
  claim if fails SilenceError(error) { @is_first_wrong(silence.exceptions, error) }

  var costs = List.filled(@nodes.size, silence.usual_cost)
  has_exception = @apply_silence_exceptions(silence.exceptions, edit costs)
  spec own_costs = costs
  for position, link in @links {
    invariant costs.size == @nodes.size and every row, at in @position_of_row {
      costs[at]
        == if at < position { @silence_cost(silence, @nodes[row].name) } else { own_costs[at] }
    }

    if not has_exception[position] and link.parent is some(parent) {
      costs[position] = costs[parent]
    }
  }

  costs
}

// Sets the cost at each exception's own position, and returns a mark for each of those positions.
fn SupplyTree.apply_silence_exceptions(
  self,
  exceptions: [Exception],
  edit costs: List<Cost>,
) -> List<Bool> fails SilenceError {
  proved require costs.size == @nodes.size
  claim never panics
  claim succeeds == @accepts(exceptions)
  claim if succeeds { @applies(exceptions, old costs, costs, result) }
  claim if fails SilenceError(error) { @is_first_wrong(exceptions, error) }

  var is_marked = List.filled(@nodes.size, false)
  for index, given in exceptions {
    invariant @accepts(exceptions[..index])
    invariant @applies(exceptions[..index], old costs, costs, is_marked)

    row = @row_named.get(given.node)
      else fail :unknown_exception(Citation { index, node: given.node })
    position = @position_of_row[row]
    if is_marked[position] {
      fail :repeated_exception(Citation { index, node: given.node })
    }

    is_marked[position] = true
    costs[position] = given.cost
  }

  is_marked
}
