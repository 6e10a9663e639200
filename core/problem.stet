// The problem as the core sees it, with nodes and reports known by their positions.

// A cost can't be negative, or blaming a node that explains nothing would make an answer cheaper.
pub type Cost = Int where it >= 0

// What it costs to doubt a report. This isn't an optional, or a cost that's missing by mistake,
// such as the none from `Cost.of(-1)`, would make a report certain.
pub type DoubtCost = amount(Cost) | certain

// A node, and the position of the node that supplies it. A source has no parent.
pub data Link { parent: Size?, failure_cost: Cost }

// A report, with a position in place of its node's name.
pub data Evidence { node: Size, is_working: Bool, doubt_cost: DoubtCost }

pub fn Evidence.is_certainly_working(self) -> Bool { @is_working and @doubt_cost is :certain }
pub fn Evidence.is_certainly_out(self) -> Bool { not @is_working and @doubt_cost is :certain }

// Every node comes after its parent, so a loop over the links passes down the tree.
pub data Problem {
  links: [Link],
  reports: List<Evidence>,
  silence_costs: List<Cost>,  // What each node would cost to cut off, if it were a silent customer.
  is_silent: List<Bool>,
  is_found_broken: List<Bool>,
}
  where is_ordered(links)
    and reports.all(report => report.node < links.size)
    and silence_costs.size == links.size
    and is_silent.size == links.size
    and is_found_broken.size == links.size

// A failure that has been seen costs nothing to believe.
pub fn Problem.cost_to_blame(self, node: Size) -> Cost {
  if @is_found_broken[node] { 0 } else { @links[node].failure_cost }
}

pub fn Problem.cost_to_cut_off(self, node: Size) -> Cost {
  require node < @links.size  // This spares the solver's loops two guards.

  if @is_silent[node] { @silence_costs[node] } else { 0 }
}

pub fn is_ordered(links: [Link]) -> Bool {
  every node, link in links { link.parent is not some(parent) or parent < node }
}

// The claims are written in the terms below, which are never compiled.

pub spec fn Problem.parent(self, node: Int) -> Size? {
  claim if result is some(parent) { parent < node < @links.size }

  if 0 <= node < @links.size { @links[node].parent } else { none }
}

// Whether `lower` is `upper` itself, or is beneath it.
pub spec fn Problem.supplies(self, upper: Int, lower: Int) -> Bool {
  decreases max(lower, 0)
  claim if result { upper <= lower }

  upper == lower or @parent(lower) is some(parent) and @supplies(upper, parent)
}

// Whether a report is certain that `node`, or a node above it, is out.
pub spec fn Problem.forces_out(self, report: Int, node: Int) -> Bool {
  0 <= report < @reports.size
    and @reports[report].doubt_cost is :certain
    and not @reports[report].is_working
    and @supplies(@reports[report].node, node)
}

// Whether a report is certain that `node`, or a node beneath it, is working.
pub spec fn Problem.forces_working(self, report: Int, node: Int) -> Bool {
  0 <= report < @reports.size
    and @reports[report].doubt_cost is :certain
    and @reports[report].is_working
    and @supplies(node, @reports[report].node)
}

pub spec fn Problem.contradict(self, outage: Int, working: Int) -> Bool {
  0 <= working < @reports.size
    and @forces_out(outage, @reports[working].node)
    and @forces_working(working, @reports[working].node)
}

pub spec fn Problem.is_consistent(self) -> Bool {
  every outage in 0..@reports.size {
    every working in 0..@reports.size { not @contradict(outage, working) }
  }
}

// An explanation is a list that says, for each node, whether it has failed.
pub spec fn Problem.is_out(self, failed: [Bool], node: Int) -> Bool {
  decreases max(node, 0)

  failed.get(node) == true or @parent(node) is some(parent) and @is_out(failed, parent)
}

// Whether a node is beneath a fault.
pub spec fn Problem.is_cut_off(self, failed: [Bool], node: Int) -> Bool {
  @parent(node) is some(parent) and @is_out(failed, parent)
}

// Whether a node is marked, and none above it is.
pub spec fn Problem.is_top_mark(self, is_marked: [Bool], node: Int) -> Bool {
  is_marked.get(node) == true and not @is_cut_off(is_marked, node)
}

// Whether no marked node is beneath another.
pub spec fn Problem.are_separate(self, is_marked: [Bool]) -> Bool {
  is_marked.size == @links.size and every upper in 0..is_marked.size {
    every lower in 0..is_marked.size {
      if is_marked[upper] and is_marked[lower] and @supplies(upper, lower) { upper == lower }
    }
  }
}

// Whether `tops` gives, for each node, the highest marked node at it or above it.
pub spec fn Problem.groups_by_top(self, is_marked: [Bool], tops: [Size?]) -> Bool {
  tops.size == @links.size and every node in 0..tops.size {
    (tops[node] is not some(top) or top < tops.size) and every top in 0..tops.size {
      (tops[node] == top) == (@is_top_mark(is_marked, top) and @supplies(top, node))
    }
  }
}

pub spec fn Problem.overrules(self, failed: [Bool], report: Evidence) -> Bool {
  report.is_working == @is_out(failed, report.node)
}

// Whether an explanation overrules no certain report.
pub spec fn Problem.allows(self, failed: [Bool]) -> Bool {
  failed.size == @links.size and every report in @reports {
    report.doubt_cost is not :certain or not @overrules(failed, report)
  }
}

pub spec fn Problem.failure_at(self, node: Int) -> Int {
  claim 0 <= result <= Int.max_value()

  if @is_found_broken.get(node) == true { 0 } else { @links.get(node)?.failure_cost else 0 }
}

pub spec fn Problem.failure_cost(self, failed: [Bool], node: Int) -> Int {
  claim result >= 0

  if failed.get(node) == true { @failure_at(node) } else { 0 }
}

pub spec fn Problem.doubt_cost(self, failed: [Bool], report: Evidence) -> Int {
  if @overrules(failed, report) and report.doubt_cost is :amount(cost) { cost } else { 0 }
}

pub spec fn Problem.silence_at(self, node: Int) -> Int {
  claim 0 <= result <= Int.max_value()

  if @is_silent.get(node) == true { @silence_costs.get(node) else 0 } else { 0 }
}

pub spec fn Problem.silence_cost(self, failed: [Bool], node: Int) -> Int {
  if @is_out(failed, node) { @silence_at(node) } else { 0 }
}

pub spec fn Problem.cost_of_faults(self, failed: [Bool]) -> Int {
  range_list(0, @links.size).sum(node => @failure_cost(failed, node))
}

pub spec fn Problem.cost_of_doubts(self, failed: [Bool]) -> Int {
  @reports.sum(report => @doubt_cost(failed, report))
}

pub spec fn Problem.cost_of_silence(self, failed: [Bool]) -> Int {
  range_list(0, @links.size).sum(node => @silence_cost(failed, node))
}

pub spec fn Problem.cost(self, failed: [Bool]) -> Int {
  @cost_of_faults(failed) + @cost_of_doubts(failed) + @cost_of_silence(failed)
}

pub spec fn Problem.is_cheapest(self, failed: [Bool]) -> Bool {
  @allows(failed)
    and every other: List<Bool> { not @allows(other) or @cost(failed) <= @cost(other) }
}

// The explanation that has a fault at `node`, in place of any that are beneath it.
pub spec fn Problem.blaming(self, failed: [Bool], node: Int) -> [Bool] {
  range_list(0, failed.size)
    .map(each => each == node or failed.get(each) == true and not @supplies(node, each))
}

pub proof fn outage_spreads_down(problem: Problem, failed: [Bool], upper: Int, lower: Int) {
  decreases max(lower, 0)
  claim if problem.supplies(upper, lower) and problem.is_out(failed, upper) {
    problem.is_out(failed, lower)
  }

  if problem.parent(lower) is some(parent) { outage_spreads_down(problem, failed, upper, parent) }
}

pub proof fn supplies_is_transitive(problem: Problem, upper: Int, middle: Int, lower: Int) {
  require problem.supplies(upper, middle), problem.supplies(middle, lower)
  decreases max(lower, 0)
  claim problem.supplies(upper, lower)

  if middle != lower and problem.parent(lower) is some(parent) {
    supplies_is_transitive(problem, upper, middle, parent)
  }
}
