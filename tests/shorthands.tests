// The proofs start from records, so these check the functions that make them.
import faultfinder {
  Cost, Exception, Node, Report, certain_outage, certainly_working, customer, equipment, exception,
  found_broken, outage, source, working,
}

test "a node holds just what it was given" (name: Text, parent: Text, failure_cost: Cost) {
  node = Node { name, parent, failure_cost, is_customer: false }
  expect equipment(name, parent, failure_cost) == node
  expect customer(name, parent, failure_cost) == Node { ..node, is_customer: true }
  expect source(name, failure_cost) == Node { ..node, parent: none }
}

test "a report holds just what it was given" (node: Text, doubt_cost: Cost) {
  expect working(node, doubt_cost)
    == Report { node, is_working: true, doubt_cost: :amount(doubt_cost) }
  expect outage(node, doubt_cost)
    == Report { node, is_working: false, doubt_cost: :amount(doubt_cost) }
  expect certainly_working(node) == Report { node, is_working: true, doubt_cost: :certain }
  expect certain_outage(node) == Report { node, is_working: false, doubt_cost: :certain }
  expect found_broken(node) == Report { ..certain_outage(node), is_found_broken: true }
  expect not certain_outage(node).is_found_broken
}

test "an exception holds just what it was given" (node: Text, cost: Cost) {
  expect exception(node, cost) == Exception { node, cost }
}
