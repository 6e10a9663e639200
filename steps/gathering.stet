// Turns the core's solution into a diagnosis, in the caller's names and order.

part of faultfinder

// `fault_at` keeps each fault under its position, which is how the solution names a node's cause.
fn SupplyTree.faults_in(
  self,
  solution: Solution,
  reports: [Report],
  problem: Problem,
) -> List<Fault> {
  proved require @is_grouped(solution), problem.links == @links, @locates(reports, problem.reports)
  claim never panics
  claim result.map(fault => fault.node) == @marked(solution.is_fault)
  claim every fault in result { @fills(problem, @nodes, reports, fault) }

  var fault_at = @empty_faults(solution.is_fault)
  @add_nodes(edit fault_at, solution, problem)
  @add_outages(edit fault_at, solution, reports, problem)
  fault_at.values()
}

// Puts a fault with nothing in its lists at each position that's marked.
fn SupplyTree.empty_faults(self, is_fault: [Bool]) -> Map<Size, Fault> {
  proved require is_fault.size == @nodes.size
  claim never panics
  claim @holds_faults(is_fault, result)
  claim every _, fault in result { fault.is_empty() }

  proof marked_names_agree(self, is_fault)
  var fault_at = Map<Size, Fault>()
  for row, position in @position_of_row {
    invariant fault_at.values().map(fault => fault.node)
      == names_where(@nodes[..row], node => is_fault.get(@position(node.name)) == true)
    invariant every each, at in @position_of_row {
      fault_at.has(at) == (each < row and is_fault[at])
    }

    invariant every at, fault in fault_at {
      @position(fault.node) == at and is_fault.get(at) == true and fault.is_empty()
    }

    if is_fault[position] { fault_at[position] = Fault { node: @nodes[row].name } }
  }

  fault_at
}

// Lists each customer who's cut off, and each node that was found broken, under its fault.
fn SupplyTree.add_nodes(
  self,
  edit fault_at: Map<Size, Fault>,
  solution: Solution,
  problem: Problem,
) {
  proved require @is_grouped(solution), problem.links == @links
  proved require @has_gathered(solution, problem, [], [], fault_at)
  claim never panics
  claim @has_gathered(solution, problem, @nodes, [], fault_at)

  for row, position in @position_of_row {
    invariant @has_gathered(solution, problem, @nodes[..row], [], fault_at)

    proof cause_is_supplier(self, solution, fault_at, row)
    cause = solution.causes[position] else continue
    name = @nodes[row].name
    edit fault = fault_at[cause]
    if problem.is_found_broken[position] { fault.found_broken.push(name) }
    if @nodes[row].is_customer { fault.customers.push(name) }
    if problem.is_silent[position] {
      fault.silent.push(SilentCustomer { name, cost: problem.silence_costs[position] })
    }
  }
}

// Cites each outage report under the fault that explains it, if there is one.
fn SupplyTree.add_outages(
  self,
  edit fault_at: Map<Size, Fault>,
  solution: Solution,
  reports: [Report],
  problem: Problem,
) {
  proved require @is_grouped(solution), @locates(reports, problem.reports)
  proved require @has_gathered(solution, problem, @nodes, [], fault_at)
  claim never panics
  claim @has_gathered(solution, problem, @nodes, reports, fault_at)

  for index, report in problem.reports {
    invariant @has_gathered(solution, problem, @nodes, reports[..index], fault_at)

    proof cause_is_supplier(self, solution, fault_at, @row_named[reports[index].node])
    if not report.is_working and solution.causes[report.node] is some(cause) {
      fault_at[cause].explains.push(cite(reports, index))
    }
  }
}

// `tie_at` keeps each tie under the position of its head, which is its highest alternative.
fn SupplyTree.ties_in(self, solution: Solution, reports: [Report], problem: Problem) -> List<Tie> {
  proved require @is_grouped(solution), @marks_found_broken(reports, problem.is_found_broken)
  claim never panics
  claim @lists_ties(reports, @marked(solution.is_fault), @marked(solution.is_alternative), result)
  claim @are_in_order(result)

  var tie_at = Map<Size, Tie>()
  for row, node in @nodes {
    invariant @holds_ties(solution, problem, @nodes[..row], tie_at)
    invariant @begin_in_order(solution, tie_at.keys(), row)

    position = @position_of_row[row]
    head = solution.tie_heads[position] else continue
    prove tie_at.has(head) or @is_tie_at(solution, problem, @nodes[..row], head, Tie {})
    prove tie_at.has(head) or @first_row_under(solution, head) == row
    spec tops = tie_at.keys()
    spec is_new = not tie_at.has(head)
    proof order_is_kept(self, solution, tops, head, row)
    edit tie = tie_at.get_or_insert(head, Tie {})
    if solution.is_alternative[position] { tie.alternatives.push(node.name) }
    if solution.is_fault[position] and not problem.is_found_broken[position] {
      tie.faults.push(node.name)
    }

    if node.is_customer and solution.causes[position] is none { tie.maybe_affected.push(node.name) }
    prove tie_at.keys() == if is_new { tops + [head] } else { tops }
  }

  proof ties_agree(self, solution, reports, problem, tie_at)
  proof order_agrees(self, solution, reports, problem, tie_at)
  tie_at.values()
}
