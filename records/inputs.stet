// What a caller gives: nodes, reports and silence costs.

part of faultfinder

// How reluctant you are to believe something: a whole number from 0 up, in any unit.
pub type Cost = problem.Cost

// What it costs to doubt a report: `:amount(cost)`, or `:certain` if it must never be overruled.
pub type DoubtCost = problem.DoubtCost

pub data Node {
  name: Text,
  parent: Text?,  // The node that supplies this one. A source has none.
  failure_cost: Cost,
  is_customer: Bool,
}

pub fn source(name: Str, failure_cost: Cost) -> Node {
  Node { name, parent: none, failure_cost, is_customer: false }
}

pub fn equipment(name: Str, parent: Str, failure_cost: Cost) -> Node {
  Node { name, parent, failure_cost, is_customer: false }
}

// A customer can fail like any other node, as when their own line is down.
pub fn customer(name: Str, parent: Str, failure_cost: Cost) -> Node {
  Node { name, parent, failure_cost, is_customer: true }
}

// What someone says about a node. It can be any node, and a node can have any number of reports.
pub data Report {
  node: Text,
  is_working: Bool,
  doubt_cost: DoubtCost,
  is_found_broken: Bool = false,  // The node itself has failed, and doesn't just lack a supply.
} where not is_found_broken or (not is_working and doubt_cost is :certain)

pub fn working(node: Str, doubt_cost: Cost) -> Report {
  Report { node, is_working: true, doubt_cost: :amount(doubt_cost) }
}

pub fn outage(node: Str, doubt_cost: Cost) -> Report {
  Report { node, is_working: false, doubt_cost: :amount(doubt_cost) }
}

pub fn certainly_working(node: Str) -> Report {
  Report { node, is_working: true, doubt_cost: :certain }
}

pub fn certain_outage(node: Str) -> Report {
  Report { node, is_working: false, doubt_cost: :certain }
}

// A certain outage whose failure has been seen, so the node costs nothing to blame. It's always
// among the repairs, and is a suspected fault unless it's beneath another.
pub fn found_broken(node: Str) -> Report {
  Report { node, is_working: false, doubt_cost: :certain, is_found_broken: true }
}

// What it costs to cut off a silent customer, which is one whom no outage report names.
pub data Silence { usual_cost: Cost, exceptions: List<Exception> = [] }

// The silence cost for the customers at or beneath a node, unless another exception is nearer.
pub data Exception { node: Text, cost: Cost }

pub fn exception(node: Str, cost: Cost) -> Exception { Exception { node, cost } }
