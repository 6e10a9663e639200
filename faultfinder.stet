// Infers which nodes of a supply tree have failed, from reports of what is and isn't working.

pub module

import ./core/certainty { Certainties }
import ./core/order
import ./core/problem { Evidence, Link, Problem }
import ./core/solver { Solution }

part terms
part proofs/building
part proofs/numbering
part proofs/silence
part proofs/found_broken
part proofs/gathering
part proofs/alternatives
part proofs/ties
part proofs/flat_lists
part proofs/repairs
part proofs/working_reports

// How reluctant you are to believe something: a whole number from 0 up, in any unit.
pub type Cost = problem.Cost

// What it costs to doubt a report: `:amount(cost)`, or `:certain` if it must never be overruled.
pub type DoubtCost = problem.DoubtCost

pub data Node {
  name: Text,
  parent: Text?,  // The node that supplies this one. A source has none.
  failure_cost: Cost,
  is_customer: Bool,
}

pub fn source(name: Str, failure_cost: Cost) -> Node {
  Node { name, parent: none, failure_cost, is_customer: false }
}

pub fn equipment(name: Str, parent: Str, failure_cost: Cost) -> Node {
  Node { name, parent, failure_cost, is_customer: false }
}

// A customer can fail like any other node, as when their own line is down.
pub fn customer(name: Str, parent: Str, failure_cost: Cost) -> Node {
  Node { name, parent, failure_cost, is_customer: true }
}

pub type TreeError =
  | duplicate_name(Text)
  | unknown_parent(node: Text, parent: Text)
  | supply_loop(List<Text>)  // Each is supplied by the next, and the last by the first.

TreeError is Shown {
  fn text(self) -> Text {
    match self {
      :duplicate_name(name) => "two nodes are named {name}"
      :unknown_parent(node, parent) => "{node} is supplied by {parent}, which isn't in the tree"
      :supply_loop(names) => "the supply runs in a loop through {names.join(", ")}"
    }
  }
}

// A row is a place in the caller's list of nodes, and a position is a place in `links`, where every
// node comes after its parent.
pub type SupplyTree {
  pub readonly nodes: List<Node>,
  row_named: Map<Text, Size>,
  position_of_row: List<Size>,
  links: List<Link>,
}
  claim indexes_names(@nodes, @row_named)
  claim is_renumbering(@position_of_row, @nodes.size)
  claim links_match(@nodes, @row_named, @position_of_row, @links)
  claim problem.is_ordered(@links)

// The nodes can be in any order, and there can be several sources.
pub fn SupplyTree.new(take nodes: List<Node>) -> SupplyTree fails TreeError {
  claim terminates
  claim never panics
  claim if succeeds { result.nodes == old nodes }
  claim if fails TreeError(error) { is_true_of(old nodes, error) }

  var row_named = Map<Text, Size>()
  for row, node in nodes {
    invariant indexes_names(nodes[..row], row_named)

    if row_named.has(node.name) { fail :duplicate_name(node.name) }
    row_named[node.name] = row
  }

  var parent_rows = List<Size?>()
  for at, node in nodes {
    invariant parent_rows.size == at
    invariant every row, parent in parent_rows { is_parent_row(nodes[row], row_named, parent) }

    parent_rows.push(parent_row(node, row_named))
  }

  rows = order.parents_first(parent_rows) catch ring {
    fail :supply_loop(ring.rows.map(row => nodes[row].name))
  }

  var position_of_row = List.filled(nodes.size, Size(0))
  for position, row in rows {
    invariant every done in 0..position { position_of_row[rows[done]] == done }

    position_of_row[row] = position
  }

  prove every row, position in position_of_row { position < rows.size and rows[position] == row }
  links = rows.map(row => Link {
    parent: parent_rows[row].map(parent => position_of_row[parent]),
    failure_cost: nodes[row].failure_cost,
  })

  SupplyTree { nodes, row_named, position_of_row, links }
}

fn parent_row(node: Node, row_named: Map<Text, Size>) -> Size? fails TreeError {
  parent = try node.parent
  row = row_named.get(parent) else fail :unknown_parent(node.name, parent)
  row
}

// What someone says about a node. It can be any node, and a node can have any number of reports.
pub data Report {
  node: Text,
  is_working: Bool,
  doubt_cost: DoubtCost,
  is_found_broken: Bool = false,  // The node itself has failed, and doesn't just lack a supply.
} where not is_found_broken or (not is_working and doubt_cost is :certain)

pub fn working(node: Str, doubt_cost: Cost) -> Report {
  Report { node, is_working: true, doubt_cost: :amount(doubt_cost) }
}

pub fn outage(node: Str, doubt_cost: Cost) -> Report {
  Report { node, is_working: false, doubt_cost: :amount(doubt_cost) }
}

pub fn certainly_working(node: Str) -> Report {
  Report { node, is_working: true, doubt_cost: :certain }
}

pub fn certain_outage(node: Str) -> Report {
  Report { node, is_working: false, doubt_cost: :certain }
}

// A certain outage whose failure has been seen, so the node costs nothing to blame. It's always
// among the repairs, and is a suspected fault unless it's beneath another.
pub fn found_broken(node: Str) -> Report {
  Report { node, is_working: false, doubt_cost: :certain, is_found_broken: true }
}

// What it costs to cut off a silent customer, which is one whom no outage report names.
pub data Silence { usual_cost: Cost, exceptions: List<Exception> = [] }

// The silence cost for the customers at or beneath a node, unless another exception is nearer.
pub data Exception { node: Text, cost: Cost }

pub fn exception(node: Str, cost: Cost) -> Exception { Exception { node, cost } }

// A report or an exception, by its index in the list that was given and the node that it's about.
pub data Citation { index: Size, node: Text }

// Two certain reports that can't both be true, since `working` is at or beneath `outage`.
pub data Contradiction { outage: Citation, working: Citation }

Contradiction is Shown {
  fn text(self) -> Text {
    "report {@outage.index} is certain that {@outage.node} is out, "
      + "but report {@working.index} is certain that {@working.node} is working"
  }
}

pub type ReportError =
  | unknown_node(Citation)
  | contradictory(List<Contradiction>)  // Every contradicted report is in at least one.

ReportError is Shown {
  fn text(self) -> Text {
    match self {
      :unknown_node(report) =>
        "report {report.index} is about {report.node}, which isn't in the tree"
      :contradictory(pairs) => pairs.map(pair => "{pair}").join("; ")
    }
  }
}

pub type SilenceError =
  | unknown_exception(Citation)   // Its node isn't in the tree.
  | repeated_exception(Citation)  // An earlier exception names its node.

SilenceError is Shown {
  fn text(self) -> Text {
    match self {
      :unknown_exception(cited) =>
        "exception {cited.index} is about {cited.node}, which isn't in the tree"
      :repeated_exception(cited) => "exception {cited.index} repeats {cited.node}"
    }
  }
}

// Nodes and reports are listed in the order in which they were given.
pub data Diagnosis {
  cost: i128,  // The parts below, added up.
  cost_of_faults: i128 = 0,
  cost_of_doubts: i128 = 0,
  cost_of_silence: i128 = 0,
  faults: List<Fault>,
  // The outage reports that no fault explains, and the working reports at or beneath a fault.
  doubted: List<Citation>,
  ties: List<Tie>,  // In the order of each branch's first node, whether or not the tie names it.
}

pub data Fault {
  node: Text,
  customers: List<Text> = [],         // The customers that it cuts off, whether or not they called.
  explains: List<Citation> = [],      // The outage reports at it or beneath it.
  silent: List<SilentCustomer> = [],  // Those of its customers whom no outage report names.
  found_broken: List<Text> = [],      // The nodes at it or beneath it that were found broken.
}

// A silent customer who's cut off, and what their silence cost.
pub data SilentCustomer { name: Text, cost: Cost }

// A branch of the tree in which the reports can't tell the cheapest explanations apart. Ties don't
// overlap. A fault that's in no tie was found broken, or is in every cheapest explanation.
pub data Tie {
  // Each could have failed at the same total cost, in place of any faults that are beneath it.
  alternatives: List<Text> = [],
  // The suspected faults in this branch, apart from those that were found broken, which need repair
  // either way. There may be none.
  faults: List<Text> = [],
  // The customers that no suspected fault cuts off, but an alternative would.
  maybe_affected: List<Text> = [],
}

// The nodes that are suspected of having failed.
pub fn Diagnosis.suspects(self) -> List<Text> {
  claim never panics

  @faults.map(fault => fault.node)
}

// The nodes to repair, fault by fault: its own node, and then the others that were found broken.
pub fn Diagnosis.repairs(self) -> List<Text> {
  claim never panics

  @faults.flat_map(fault => [fault.node] + fault.found_broken.filter(name => name != fault.node))
}

// The customers who are probably affected, fault by fault.
pub fn Diagnosis.affected(self) -> List<Text> {
  claim never panics

  @faults.flat_map(fault => fault.customers)
}

// The other nodes that would explain the reports equally well, tie by tie.
pub fn Diagnosis.alternatives(self) -> List<Text> {
  claim never panics

  @ties.flat_map(tie => tie.alternatives)
}

// Diagnoses from the reports alone, as if every silence cost were 0.
pub fn SupplyTree.diagnose(self, reports: [Report]) -> Diagnosis fails ReportError {
  claim terminates
  claim never panics

  // It has the same answers and the same refusals as that call, so that call's claims hold of it.
  claim if succeeds {
    result == @diagnose_with_silence(reports, Silence { usual_cost: 0 })
  }

  claim if fails ReportError(error) {
    @diagnose_with_silence(reports, Silence { usual_cost: 0 }) fails ReportError(same)
      and same == error
  }

  @diagnose_with_silence(reports, Silence { usual_cost: 0 }) catch SilenceError(_) {
    panic("only an exception can be refused, and there are none")
  }
}

// Returns the cheapest explanation that overrules no certain report. Of several that cost the same,
// it's the one that cuts off the least.
// The terms that the claims use are in terms.stet.
pub fn SupplyTree.diagnose_with_silence(self, reports: [Report], silence: Silence) -> Diagnosis
    fails SilenceError | ReportError {
  claim terminates
  claim never panics

  // The exceptions are checked first, and the first that's unknown or repeated is named.
  claim (fails SilenceError(_)) == not @accepts(silence.exceptions)
  claim if fails SilenceError(error) { @is_first_wrong(silence.exceptions, error) }

  // Otherwise it's refused just if a report's node is unknown, or certain reports contradict each
  // other.
  claim if fails ReportError(error) {
    match error {
      :unknown_node(report) => @is_first_unknown(reports, report)
      :contradictory(pairs) => pairs.size > 0
        and @lists_contradictions(reports, pairs)
        and every report in reports { has_node(@nodes, report.node) }
    }
  }

  claim if succeeds {
    every report in reports {
      has_node(@nodes, report.node) and every other in reports { not @contradict(report, other) }
    }
  }

  // Nobody is denied an answer that exists. Every explanation would overrule a certain report.
  claim if fails ReportError(error) {
    error is :unknown_node(_) or every faults: List<Text> { not @allows(reports, faults) }
  }

  // No certain report is overruled, and no explanation that honors them costs less.
  claim if succeeds {
    @is_cheapest(reports, silence, result.suspects())
      and result.cost == @cost(reports, silence, result.suspects())
  }

  // Each part of the cost is true, and they add up to it. Of the faults, just those that were found
  // broken are let off.
  claim if succeeds {
    result.cost_of_faults == @cost_of_faults(reports, result.suspects())
      and result.cost_of_doubts == @cost_of_doubts(reports, result.suspects())
      and result.cost_of_silence == @cost_of_silence(reports, silence, result.suspects())
      and result.cost == result.cost_of_faults + result.cost_of_doubts + result.cost_of_silence
  }

  // The faults are nodes of the tree, once each and in order, and none is beneath another.
  claim if succeeds {
    result.suspects() == names_where(@nodes, node => result.suspects().has(node.name))
      and every fault in result.suspects() { @is_highest(result.suspects(), fault) }
  }

  // Each fault lists just its own customers and outage reports.
  claim if succeeds {
    every fault in result.faults {
      fault.customers == @customers_of(fault.node, @nodes) and @lists_outages(reports, fault)
    }
  }

  // Each fault lists just its own silent customers, with their costs.
  claim if succeeds {
    every fault in result.faults { @lists_silent(reports, silence, fault) }
  }

  // Nobody is rung twice or missed, and nobody who's reported out or has a supply is rung.
  claim if succeeds {
    listed = result.faults.flat_map(fault => fault.silent.map(each => each.name))
    names_once(@nodes, listed) and every node in @nodes {
      listed.has(node.name) == (is_silent(reports, node) and @is_out(result.suspects(), node.name))
    }
  }

  // Nothing is charged for silence but what's listed.
  claim if succeeds {
    result.cost_of_silence == result.faults.sum(fault => fault.silent.sum(each => each.cost))
  }

  // Just the overruled reports are doubted.
  claim if succeeds {
    cites_just(result.doubted, reports, report => @overrules(result.suspects(), report))
  }

  // No call is lost. Each outage report is either explained or doubted, and never both.
  claim if succeeds {
    every index, report in reports {
      report.is_working
        or cites(result.doubted, index)
          != any fault in result.faults { cites(fault.explains, index) }
    }
  }

  // A report that a node was found broken is never doubted, and a fault at or above it cites it.
  claim if succeeds {
    every index, report in reports {
      if report.is_found_broken {
        not cites(result.doubted, index) and any fault in result.faults {
          @supplies(fault.node, report.node) and cites(fault.explains, index)
        }
      }
    }
  }

  // Each fault lists just the nodes at it or beneath it that were found broken.
  claim if succeeds {
    every fault in result.faults {
      fault.found_broken == @found_broken_under(reports, fault.node, @nodes)
    }
  }

  // No broken node is left unrepaired, and no crew is sent twice or for nothing.
  claim if succeeds {
    names_once(@nodes, result.repairs()) and every node in @nodes {
      result.repairs().has(node.name)
        == (result.suspects().has(node.name) or was_found_broken(reports, node.name))
    }
  }

  // A node that was found broken isn't a suspect only if every cheapest explanation has a fault
  // above it.
  claim if succeeds {
    every other: List<Text> {
      if @is_cheapest(reports, silence, other) {
        @blames_found_broken(reports, result.suspects(), other)
      }
    }
  }

  // The ties hold just the nodes that it would be as cheap to blame, branch by branch.
  claim if succeeds {
    @lists_ties(
      reports,
      result.suspects(),
      @alternatives_to(reports, silence, result.suspects()),
      result.ties,
    ) and @are_in_order(result.ties)
  }

  // No tie puts in question a node that was found broken.
  claim if succeeds {
    every tie in result.ties {
      every name in tie.faults + tie.alternatives { not was_found_broken(reports, name) }
    }
  }

  // Any other cheapest explanation cuts off at least as much, and its highest faults are all
  // listed.
  claim if succeeds {
    alternatives = @alternatives_to(reports, silence, result.suspects())
    every other: List<Text> {
      if @is_cheapest(reports, silence, other) {
        @differs_only_in_ties(result.suspects(), alternatives, other)
      }
    }
  }

  // Of the tree's nodes, the flat lists have just the cut-off customers and the alternatives.
  claim if succeeds {
    every node in @nodes {
      result.affected().has(node.name)
          == (node.is_customer and @is_out(result.suspects(), node.name))
        and result.alternatives().has(node.name)
          == @is_alternative(reports, silence, result.suspects(), node.name)
    }
  }

  // They have no other names, and no repeats.
  claim if succeeds {
    names_once(@nodes, result.affected()) and names_once(@nodes, result.alternatives())
  }

  exception_costs = @place(silence.exceptions)
  spec placed = exception_costs
  evidence = @locate(reports)
  silence_costs = @keep_silent(@inherit(exception_costs, silence.usual_cost), evidence)
  is_found_broken = @mark_found_broken(reports, evidence)
  problem = Problem { links: @links, reports: evidence, silence_costs, is_found_broken }
  proof silence_costs_agree(self, reports, silence, placed, problem)
  proof contradictions_agree(self, reports, silence, problem)
  certain = Certainties.of(problem)
  conflicts = certainty.conflicts(problem, certain)
  if not conflicts.is_empty() {
    proof contradiction_allows_nothing(self, reports, conflicts[0].outage, conflicts[0].working)
    fail :contradictory(conflicts.map(pair => Contradiction {
      outage: cite(reports, pair.outage),
      working: cite(reports, pair.working),
    }))
  }

  solution = solver.solve(problem, certain)
  proof marked_names_agree(self, solution.is_fault)
  proof cheapest_by_names(
    self,
    reports,
    silence,
    problem,
    @marked(solution.is_fault),
    solution.is_fault,
  )
  proof costs_agree(self, reports, silence, problem, @marked(solution.is_fault), solution.is_fault)
  proof faults_are_not_nested(self, problem, solution.is_fault)
  proof groups_agree(self, problem, solution.is_fault, solution.causes)

  // Ties are grouped under their heads, as nodes that are out are under their faults.
  proof groups_agree(self, problem, solution.is_alternative, solution.tie_heads)
  proof alternatives_agree(self, reports, silence, problem, solution)
  proof others_agree(self, reports, silence, problem, solution)
  diagnosis = Diagnosis {
    cost: solution.cost,
    cost_of_faults: solution.cost_of_faults,
    cost_of_doubts: solution.cost_of_doubts,
    cost_of_silence: solution.cost_of_silence,
    faults: @faults_in(solution, reports, problem),
    doubted: solution.doubted.map(index => cite(reports, index)),
    ties: @ties_in(solution, reports, problem),
  }

  proof silent_lists_agree(self, reports, silence, problem, diagnosis.faults)
  proof silent_are_listed_once(self, reports, silence, diagnosis.faults)
  proof lists_add_up(self, reports, silence, diagnosis.faults)
  proof no_outage_is_lost(self, reports, diagnosis)
  proof found_broken_are_cited(self, reports, diagnosis)
  proof found_broken_are_blamed(self, reports, silence, diagnosis.suspects())
  proof repairs_agree(self, reports, diagnosis)
  proof ties_leave_out_found_broken(self, reports, silence, diagnosis)
  proof flat_lists_agree(self, reports, silence, diagnosis)
  proof flat_lists_have_no_repeats(self, reports, silence, diagnosis)
  diagnosis
}

// One more report that a node is working, anywhere in the list, never adds an affected customer.
pub proof fn working_report_adds_nobody(
  tree: SupplyTree,
  fewer: [Report],
  more: [Report],
  extra: Size,
  silence: Silence,
) {
  require extra < more.size, more[extra].is_working, fewer == more.without(extra)
  claim if tree.diagnose_with_silence(fewer, silence) returns before
      and tree.diagnose_with_silence(more, silence) returns after {
    every name in after.affected() { before.affected().has(name) }
  }

  if tree.diagnose_with_silence(fewer, silence) returns before
      and tree.diagnose_with_silence(more, silence) returns after {
    working_report_cuts_off_no_more(
      tree,
      fewer,
      more,
      extra,
      silence,
      before.suspects(),
      after.suspects(),
    )
  }
}

fn SupplyTree.locate(self, reports: [Report]) -> List<Evidence> fails ReportError {
  claim if succeeds { @locates(reports, result) }
  claim if fails ReportError(error) {
    error is :unknown_node(report) and @is_first_unknown(reports, report)
  }

  var evidence = List<Evidence>()
  for index, report in reports {
    row = @row_named.get(report.node) else fail :unknown_node(cite(reports, index))
    node = @position_of_row[row]
    evidence.push(Evidence { node, is_working: report.is_working, doubt_cost: report.doubt_cost })
  }

  evidence
}

// Marks the position of each node that was found broken.
fn SupplyTree.mark_found_broken(self, reports: [Report], evidence: [Evidence]) -> List<Bool> {
  proved require @locates(reports, evidence)
  claim never panics
  claim @marks_found_broken(reports, result)

  var is_marked = List.filled(@nodes.size, false)
  for index, report in reports {
    invariant @marks_found_broken(reports[..index], is_marked)

    if report.is_found_broken { is_marked[evidence[index].node] = true }
  }

  is_marked
}

// Puts each exception's cost at its node's position.
fn SupplyTree.place(self, exceptions: [Exception]) -> List<Cost?> fails SilenceError {
  claim never panics
  claim succeeds == @accepts(exceptions)
  claim if succeeds { @places(exceptions, result) }
  claim if fails SilenceError(error) { @is_first_wrong(exceptions, error) }

  var costs = List<Cost?>.filled(@nodes.size, none)
  for index, given in exceptions {
    invariant @accepts(exceptions[..index]) and @places(exceptions[..index], costs)

    row = @row_named.get(given.node)
      else fail :unknown_exception(Citation { index, node: given.node })
    position = @position_of_row[row]
    if costs[position] is not none {
      fail :repeated_exception(Citation { index, node: given.node })
    }

    costs[position] = given.cost
  }

  costs
}

// Gives each position with no cost of its own its parent's cost, or at a source, the usual one.
fn SupplyTree.inherit(self, take costs: List<Cost?>, usual_cost: Cost) -> List<Cost?> {
  proved require costs.size == @nodes.size
  claim never panics
  claim result.size == @nodes.size
  claim every position, cost in result { cost == @inherited(old costs, usual_cost, position) }

  for position, link in @links {
    invariant every at, cost in costs {
      if at < position {
        cost == @inherited(old costs, usual_cost, at)
      } else {
        cost == (old costs)[at]
      }
    }

    if costs[position] is none {
      costs[position] = if link.parent is some(parent) { costs[parent] } else { usual_cost }
    }
  }

  costs
}

// Given a silence cost at every position, keeps just those of the silent customers.
fn SupplyTree.keep_silent(self, take costs: List<Cost?>, evidence: [Evidence]) -> List<Cost?> {
  proved require costs.size == @nodes.size, every report in evidence { report.node < @nodes.size }
  claim never panics
  claim result.size == @nodes.size
  claim every row, node in @nodes {
    position = @position_of_row[row]
    is_kept = node.is_customer
      and every report in evidence { report.is_working or report.node != position }
    result[position] == if is_kept { (old costs)[position] } else { none }
  }

  for row, node in @nodes {
    invariant every each, position in @position_of_row {
      costs[position]
        == if each >= row or @nodes[each].is_customer { (old costs)[position] } else { none }
    }

    if not node.is_customer { costs[@position_of_row[row]] = none }
  }

  // A working report leaves the silence, or a weak one would make its customer cheaper to cut off.
  for report in evidence {
    if not report.is_working { costs[report.node] = none }
  }

  costs
}

fn SupplyTree.faults_in(
  self,
  solution: Solution,
  reports: [Report],
  problem: Problem,
) -> List<Fault> {
  proved require @is_grouped(solution), problem.links == @links, @locates(reports, problem.reports)
  proved require @marks_found_broken(reports, problem.is_found_broken)
  claim never panics
  claim result.map(fault => fault.node) == @marked(solution.is_fault)
  claim every fault in result {
    fault.customers == @customers_of(fault.node, @nodes) and @lists_outages(reports, fault)
  }

  claim every fault in result { @lists_charged(problem, @nodes, fault) }
  claim every fault in result {
    fault.found_broken == @found_broken_under(reports, fault.node, @nodes)
  }

  proof marked_names_agree(self, solution.is_fault)
  var fault_at = Map<Size, Fault>()
  for row, position in @position_of_row {
    invariant fault_at.values().map(fault => fault.node)
      == names_where(@nodes[..row], node => solution.is_fault.get(@position(node.name)) == true)
    invariant every each, at in @position_of_row {
      fault_at.has(at) == (each < row and solution.is_fault[at])
    }

    invariant every at, fault in fault_at {
      @position(fault.node) == at
        and solution.is_fault.get(at) == true
        and fault.customers.is_empty()
        and fault.explains.is_empty()
        and fault.silent.is_empty()
        and fault.found_broken.is_empty()
    }

    if solution.is_fault[position] { fault_at[position] = Fault { node: @nodes[row].name } }
  }

  for row, position in @position_of_row {
    invariant @holds_faults(solution.is_fault, fault_at)
    invariant every _, fault in fault_at {
      fault.customers == @customers_of(fault.node, @nodes[..row]) and fault.explains.is_empty()
    }

    invariant every _, fault in fault_at { @lists_charged(problem, @nodes[..row], fault) }
    invariant every _, fault in fault_at {
      fault.found_broken == @found_broken_under(reports, fault.node, @nodes[..row])
    }

    cause = solution.causes[position] else continue
    name = @nodes[row].name
    edit fault = fault_at[cause]
    if problem.is_found_broken[position] { fault.found_broken.push(name) }
    if @nodes[row].is_customer {
      fault.customers.push(name)
      if problem.silence_costs[position] is some(cost) {
        fault.silent.push(SilentCustomer { name, cost })
      }
    }
  }

  for index, report in problem.reports {
    invariant @holds_faults(solution.is_fault, fault_at)
    invariant every _, fault in fault_at { fault.customers == @customers_of(fault.node, @nodes) }
    invariant every _, fault in fault_at { @lists_charged(problem, @nodes, fault) }
    invariant every _, fault in fault_at { @lists_outages(reports[..index], fault) }
    invariant every _, fault in fault_at {
      fault.found_broken == @found_broken_under(reports, fault.node, @nodes)
    }

    if not report.is_working and solution.causes[report.node] is some(cause) {
      fault_at[cause].explains.push(cite(reports, index))
    }
  }

  fault_at.values()
}

fn SupplyTree.ties_in(self, solution: Solution, reports: [Report], problem: Problem) -> List<Tie> {
  proved require @is_grouped(solution), @marks_found_broken(reports, problem.is_found_broken)
  claim never panics
  claim @lists_ties(reports, @marked(solution.is_fault), @marked(solution.is_alternative), result)
  claim @are_in_order(result)

  var tie_at = Map<Size, Tie>()
  for row, node in @nodes {
    invariant @holds_ties(solution, problem, @nodes[..row], tie_at)
    invariant @begin_in_order(solution, tie_at.keys(), row)

    position = @position_of_row[row]
    head = solution.tie_heads[position] else continue
    prove tie_at.has(head) or @is_tie_at(solution, problem, @nodes[..row], head, Tie {})
    prove tie_at.has(head) or @first_row_under(solution, head) == row
    spec tops = tie_at.keys()
    spec is_new = not tie_at.has(head)
    proof order_is_kept(self, solution, tops, head, row)
    edit tie = tie_at.get_or_insert(head, Tie {})
    if solution.is_alternative[position] { tie.alternatives.push(node.name) }
    if solution.is_fault[position] and not problem.is_found_broken[position] {
      tie.faults.push(node.name)
    }

    if node.is_customer and solution.causes[position] is none { tie.maybe_affected.push(node.name) }
    prove tie_at.keys() == if is_new { tops + [head] } else { tops }
  }

  proof ties_agree(self, solution, reports, problem, tie_at)
  proof order_agrees(self, solution, reports, problem, tie_at)
  tie_at.values()
}

fn cite(reports: [Report], index: Size) -> Citation {
  Citation { index, node: reports[index].node }
}
