// Turns the caller's reports and silence costs into a problem for the core, which knows no names.

part of faultfinder

fn SupplyTree.locate(self, reports: [Report]) -> List<Evidence> fails ReportError {
  claim if succeeds { @locates(reports, result) }
  claim if fails ReportError(error) {
    error is :unknown_node(report) and @is_first_unknown(reports, report)
  }

  var evidence = List<Evidence>()
  for index, report in reports {
    row = @row_named.get(report.node) else fail :unknown_node(cite(reports, index))
    node = @position_of_row[row]
    evidence.push(Evidence { node, is_working: report.is_working, doubt_cost: report.doubt_cost })
  }

  evidence
}

// Marks the position of each node that was found broken.
fn SupplyTree.mark_found_broken(self, reports: [Report], evidence: [Evidence]) -> List<Bool> {
  proved require @locates(reports, evidence)
  claim never panics
  claim @marks_found_broken(reports, result)

  var is_marked = List.filled(@nodes.size, false)
  for index, report in reports {
    invariant @marks_found_broken(reports[..index], is_marked)

    if report.is_found_broken { is_marked[evidence[index].node] = true }
  }

  is_marked
}

// Puts each exception's cost at its node's position.
fn SupplyTree.place(self, exceptions: [Exception]) -> List<Cost?> fails SilenceError {
  claim never panics
  claim succeeds == @accepts(exceptions)
  claim if succeeds { @places(exceptions, result) }
  claim if fails SilenceError(error) { @is_first_wrong(exceptions, error) }

  var costs = List<Cost?>.filled(@nodes.size, none)
  for index, given in exceptions {
    invariant @accepts(exceptions[..index]) and @places(exceptions[..index], costs)

    row = @row_named.get(given.node)
      else fail :unknown_exception(Citation { index, node: given.node })
    position = @position_of_row[row]
    if costs[position] is not none {
      fail :repeated_exception(Citation { index, node: given.node })
    }

    costs[position] = given.cost
  }

  costs
}

// Gives each position with no cost of its own its parent's cost, or at a source, the usual one.
fn SupplyTree.inherit(self, take costs: List<Cost?>, usual_cost: Cost) -> List<Cost?> {
  proved require costs.size == @nodes.size
  claim never panics
  claim result.size == @nodes.size
  claim every position, cost in result { cost == @inherited(old costs, usual_cost, position) }

  for position, link in @links {
    invariant every at, cost in costs {
      if at < position {
        cost == @inherited(old costs, usual_cost, at)
      } else {
        cost == (old costs)[at]
      }
    }

    if costs[position] is none {
      costs[position] = if link.parent is some(parent) { costs[parent] } else { usual_cost }
    }
  }

  costs
}

// Given a silence cost at every position, keeps just those of the silent customers.
fn SupplyTree.keep_silent(self, take costs: List<Cost?>, evidence: [Evidence]) -> List<Cost?> {
  proved require costs.size == @nodes.size, every report in evidence { report.node < @nodes.size }
  claim never panics
  claim result.size == @nodes.size
  claim every row, node in @nodes {
    position = @position_of_row[row]
    is_kept = node.is_customer
      and every report in evidence { report.is_working or report.node != position }
    result[position] == if is_kept { (old costs)[position] } else { none }
  }

  for row, node in @nodes {
    invariant every each, position in @position_of_row {
      costs[position]
        == if each >= row or @nodes[each].is_customer { (old costs)[position] } else { none }
    }

    if not node.is_customer { costs[@position_of_row[row]] = none }
  }

  // A working report leaves the silence, or a weak one would make its customer cheaper to cut off.
  for report in evidence {
    if not report.is_working { costs[report.node] = none }
  }

  costs
}
