// Turns the core's solution into a diagnosis, in the caller's names and order.

part of faultfinder

fn SupplyTree.faults_in(
  self,
  solution: Solution,
  reports: [Report],
  problem: Problem,
) -> List<Fault> {
  proved require @is_grouped(solution), problem.links == @links, @locates(reports, problem.reports)
  proved require @marks_found_broken(reports, problem.is_found_broken)
  claim never panics
  claim result.map(fault => fault.node) == @marked(solution.is_fault)
  claim every fault in result {
    fault.customers == @customers_of(fault.node, @nodes) and @lists_outages(reports, fault)
  }

  claim every fault in result { @lists_charged(problem, @nodes, fault) }
  claim every fault in result {
    fault.found_broken == @found_broken_under(reports, fault.node, @nodes)
  }

  proof marked_names_agree(self, solution.is_fault)
  var fault_at = Map<Size, Fault>()
  for row, position in @position_of_row {
    invariant fault_at.values().map(fault => fault.node)
      == names_where(@nodes[..row], node => solution.is_fault.get(@position(node.name)) == true)
    invariant every each, at in @position_of_row {
      fault_at.has(at) == (each < row and solution.is_fault[at])
    }

    invariant every at, fault in fault_at {
      @position(fault.node) == at
        and solution.is_fault.get(at) == true
        and fault.customers.is_empty()
        and fault.explains.is_empty()
        and fault.silent.is_empty()
        and fault.found_broken.is_empty()
    }

    if solution.is_fault[position] { fault_at[position] = Fault { node: @nodes[row].name } }
  }

  for row, position in @position_of_row {
    invariant @holds_faults(solution.is_fault, fault_at)
    invariant every _, fault in fault_at {
      fault.customers == @customers_of(fault.node, @nodes[..row]) and fault.explains.is_empty()
    }

    invariant every _, fault in fault_at { @lists_charged(problem, @nodes[..row], fault) }
    invariant every _, fault in fault_at {
      fault.found_broken == @found_broken_under(reports, fault.node, @nodes[..row])
    }

    cause = solution.causes[position] else continue
    name = @nodes[row].name
    edit fault = fault_at[cause]
    if problem.is_found_broken[position] { fault.found_broken.push(name) }
    if @nodes[row].is_customer {
      fault.customers.push(name)
      if problem.is_silent[position] {
        fault.silent.push(SilentCustomer { name, cost: problem.silence_costs[position] })
      }
    }
  }

  for index, report in problem.reports {
    invariant @holds_faults(solution.is_fault, fault_at)
    invariant every _, fault in fault_at { fault.customers == @customers_of(fault.node, @nodes) }
    invariant every _, fault in fault_at { @lists_charged(problem, @nodes, fault) }
    invariant every _, fault in fault_at { @lists_outages(reports[..index], fault) }
    invariant every _, fault in fault_at {
      fault.found_broken == @found_broken_under(reports, fault.node, @nodes)
    }

    if not report.is_working and solution.causes[report.node] is some(cause) {
      fault_at[cause].explains.push(cite(reports, index))
    }
  }

  fault_at.values()
}

fn SupplyTree.ties_in(self, solution: Solution, reports: [Report], problem: Problem) -> List<Tie> {
  proved require @is_grouped(solution), @marks_found_broken(reports, problem.is_found_broken)
  claim never panics
  claim @lists_ties(reports, @marked(solution.is_fault), @marked(solution.is_alternative), result)
  claim @are_in_order(result)

  var tie_at = Map<Size, Tie>()
  for row, node in @nodes {
    invariant @holds_ties(solution, problem, @nodes[..row], tie_at)
    invariant @begin_in_order(solution, tie_at.keys(), row)

    position = @position_of_row[row]
    head = solution.tie_heads[position] else continue
    prove tie_at.has(head) or @is_tie_at(solution, problem, @nodes[..row], head, Tie {})
    prove tie_at.has(head) or @first_row_under(solution, head) == row
    spec tops = tie_at.keys()
    spec is_new = not tie_at.has(head)
    proof order_is_kept(self, solution, tops, head, row)
    edit tie = tie_at.get_or_insert(head, Tie {})
    if solution.is_alternative[position] { tie.alternatives.push(node.name) }
    if solution.is_fault[position] and not problem.is_found_broken[position] {
      tie.faults.push(node.name)
    }

    if node.is_customer and solution.causes[position] is none { tie.maybe_affected.push(node.name) }
    prove tie_at.keys() == if is_new { tops + [head] } else { tops }
  }

  proof ties_agree(self, solution, reports, problem, tie_at)
  proof order_agrees(self, solution, reports, problem, tie_at)
  tie_at.values()
}
