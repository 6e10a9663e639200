// A slow model that tries every set of faults. It's written from the spec's words, and shares no
// code with the package, or with the terms of its claims.
import faultfinder { Citation, Cost, Fault, Node, Report, Silence, SilentCustomer }

// All that a caller gives. Without a `silence`, the call is `diagnose`.
pub data World { nodes: List<Node>, reports: List<Report>, silence: Silence? = none }

pub fn World.is_found_broken(self, name: Str) -> Bool {
  @reports.any(report => report.is_found_broken and report.node == name)
}

pub fn World.node(self, name: Str) -> Node {
  @nodes.first_where(node => node.name == name) else panic("every name is in the world")
}

pub fn World.supplies(self, upper: Str, lower: Str) -> Bool {
  upper == lower or @node(lower).parent is some(parent) and @supplies(upper, parent)
}

pub fn World.is_out(self, faults: [Text], name: Str) -> Bool {
  faults.any(fault => @supplies(fault, name))
}

pub fn World.is_nested(self, faults: [Text]) -> Bool {
  faults.any(upper => faults.any(lower => upper != lower and @supplies(upper, lower)))
}

pub fn World.reports_where(self, matches: fn(Report) -> Bool) -> List<Citation> {
  var citations = List<Citation>()
  for index, report in @reports {
    if matches(report) { citations.push(Citation { index, node: report.node }) }
  }

  citations
}

pub fn World.doubted(self, faults: [Text]) -> List<Citation> {
  @reports_where(report => report.is_working == @is_out(faults, report.node))
}

pub fn World.cost_of_faults(self, faults: [Text]) -> i128 {
  var total: i128 = 0
  for fault in faults {
    if not @is_found_broken(fault) { total += @node(fault).failure_cost }
  }

  total
}

// Returns none if the faults overrule a certain report.
pub fn World.cost_of_doubts(self, faults: [Text]) -> i128? {
  var total: i128 = 0
  for doubted in @doubted(faults) {
    :amount(cost) = @reports[doubted.index].doubt_cost else return none
    total += cost
  }

  total
}

// Of the exceptions at or above a node, the nearest is the one that's beneath all the rest.
fn World.silence_cost(self, name: Str) -> Cost {
  silence = @silence else return 0
  above = silence.exceptions.filter(each => @supplies(each.node, name))
  nearest = above.first_where(each => above.all(other => @supplies(other.node, each.node)))
  nearest?.cost else silence.usual_cost
}

// The silent customers whom the faults cut off.
pub fn World.silent(self, faults: [Text]) -> List<Text> {
  cut_off = @nodes.filter(node => node.is_customer and @is_out(faults, node.name))
  outages = @reports.filter(report => not report.is_working)
  cut_off.map(node => node.name).filter(name => outages.all(report => report.node != name))
}

pub fn World.cost_of_silence(self, faults: [Text]) -> i128 {
  var total: i128 = 0
  for name in @silent(faults) { total += @silence_cost(name) }
  total
}

pub fn World.cost(self, faults: [Text]) -> i128? {
  doubts = try @cost_of_doubts(faults)
  @cost_of_faults(faults) + doubts + @cost_of_silence(faults)
}

// Every set of faults that has the lowest cost, with each in the order of the nodes.
pub fn World.cheapest(self) -> List<List<Text>> {
  var sets: List<List<Text>> = [[]]
  for node in @nodes { sets += sets.map(set => set + [node.name]) }
  lowest = sets.filter_map(set => @cost(set)).min() else return []
  sets.filter(set => @cost(set) == lowest)
}

pub fn World.contradicts(self, outage: Report, working: Report) -> Bool {
  outage.doubt_cost is :certain
    and not outage.is_working
    and working.doubt_cost is :certain
    and working.is_working
    and @supplies(outage.node, working.node)
}

pub fn World.describe(self, fault: Str) -> Fault {
  customers = @nodes.filter(node => node.is_customer and @supplies(fault, node.name))
  Fault {
    node: fault,
    customers: customers.map(node => node.name),
    explains: @reports_where(report => not report.is_working and @supplies(fault, report.node)),
    silent: @silent([fault]).map(name => SilentCustomer { name, cost: @silence_cost(name) }),
    found_broken: @nodes
      .map(node => node.name)
      .filter(name => @is_found_broken(name) and @supplies(fault, name)),
  }
}
