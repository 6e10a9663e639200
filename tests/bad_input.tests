// Gives the package any nodes, reports and exceptions, and checks that just the bad ones are
// refused.
import faultfinder {
  Citation, Cost, Node, Report, ReportError, Silence, SilenceError, SupplyTree, TreeError,
  exception, source,
}
import ./helpers { town }

// With so few names, repeats, missing parents and loops are all common.
const names: List<Text> = ["well", "Well", "", "pump"]

fn parent_of(nodes: [Node], name: Str) -> Text? {
  nodes.first_where(node => node.name == name)?.parent
}

fn reaches_a_source(nodes: [Node], start: Node) -> Bool {
  var node = start
  for _ in nodes {
    parent = node.parent else return true
    node = nodes.first_where(each => each.name == parent) else return false
  }

  false
}

fn is_tree(nodes: [Node]) -> Bool {
  nodes.all(node => {
    nodes.count(other => other.name == node.name) == 1 and reaches_a_source(nodes, node)
  })
}

fn check_refusal(nodes: [Node], error: TreeError) {
  match error {
    :duplicate_name(name) => expect nodes.count(node => node.name == name) > 1
    :unknown_parent(name, parent) =>
      expect parent_of(nodes, name) == parent and nodes.all(node => node.name != parent)
    :supply_loop(ring) => {
      expect not ring.is_empty() and Set.of(ring).size == ring.size
      for at, name in ring { expect parent_of(nodes, name) == ring[(at + 1) % ring.size] }
    }
  }
}

fn check(nodes: [Node]) {
  tree = SupplyTree(nodes) catch e {
    expect not is_tree(nodes)
    check_refusal(nodes, e)
    return
  }

  expect is_tree(nodes) and tree.nodes == nodes
}

// Checks `nodes`, and every way of adding up to `more` nodes to it.
fn check_extensions(nodes: [Node], more: Size) {
  check(nodes)
  if more == 0 { return }
  for name in names {
    for choice in 0..=names.size {
      node = Node { name, parent: names.get(choice), failure_cost: 1, is_customer: false }
      check_extensions(nodes + [node], more - 1)
    }
  }
}

test "every list of up to three nodes is accepted, or refused for a true reason" {
  check_extensions([], 3)
}

test "a generated list of nodes is accepted, or refused for a true reason" (nodes: List<Node>) {
  check(nodes)
}

test "the first report about an unknown node is named, even after a contradiction" {
  stray = Report {
    node: each("", "Ann", "ann "),
    is_working: each(true, false),
    doubt_cost: :amount(0),
  }

  out = Report { node: "ann", is_working: false, doubt_cost: :certain }
  reports = [out, Report { ..out, is_working: true }, stray, Report { ..stray, node: "zed" }]
  expect town().diagnose(reports) fails ReportError.unknown_node(Citation {
    index: 2,
    node: stray.node,
  })
}

test "any exceptions are accepted, or the first bad one is named" (picks: List<u8>, cost: Cost) {
  tree = SupplyTree([source("well", 1), source("", 1), source("pump", 1)])
  given = picks.map(pick => names[pick % 4])
  silence = Silence { usual_cost: 1, exceptions: given.map(node => exception(node, cost)) }
  for index, node in given {
    cited = Citation { index, node }
    if node == "Well" {
      expect tree.diagnose_with_silence([], silence) fails SilenceError.unknown_exception(cited)
      return
    }

    if given[..index].has(node) {
      expect tree.diagnose_with_silence([], silence) fails SilenceError.repeated_exception(cited)
      return
    }
  }

  expect tree.diagnose_with_silence([], silence).cost == 0
}
