// Infers which nodes of a supply tree have failed, from reports of what is and isn't working.

pub module

import ./core/order
import ./core/problem { Link }

// How reluctant you are to believe something: a whole number from 0 up, in any unit.
pub type Cost = problem.Cost

pub data Node {
  name: Text,
  parent: Text?,  // The node that supplies this one. A source has none.
  failure_cost: Cost,
  is_customer: Bool,
}

pub fn source(name: Str, failure_cost: Cost) -> Node {
  Node { name, parent: none, failure_cost, is_customer: false }
}

pub fn equipment(name: Str, parent: Str, failure_cost: Cost) -> Node {
  Node { name, parent, failure_cost, is_customer: false }
}

// A customer can fail like any other node, as when their own line is down.
pub fn customer(name: Str, parent: Str, failure_cost: Cost) -> Node {
  Node { name, parent, failure_cost, is_customer: true }
}

pub type TreeError =
  | duplicate_name(Text)
  | unknown_parent(node: Text, parent: Text)
  | supply_loop(List<Text>)  // Each is supplied by the next, and the last by the first.

TreeError is Shown {
  fn text(self) -> Text {
    match self {
      :duplicate_name(name) => "two nodes are named {name}"
      :unknown_parent(node, parent) => "{node} is supplied by {parent}, which isn't in the tree"
      :supply_loop(names) => "the supply runs in a loop through {names.join(", ")}"
    }
  }
}

// A row is a place in the caller's list of nodes, and a position is a place in `links`, where every
// node comes after its parent.
pub type SupplyTree {
  pub readonly nodes: List<Node>,
  row_named: Map<Text, Size>,
  position_of_row: List<Size>,
  links: List<Link>,
}

// The nodes can be in any order, and there can be several sources.
pub fn SupplyTree.new(take nodes: List<Node>) -> SupplyTree fails TreeError {
  var row_named = Map<Text, Size>()
  for row, node in nodes {
    if row_named.has(node.name) { fail :duplicate_name(node.name) }
    row_named[node.name] = row
  }

  var parent_rows = List<Size?>()
  for node in nodes { parent_rows.push(parent_row(node, row_named)) }
  rows = order.parents_first(parent_rows) catch found {
    fail :supply_loop(found.rows.map(row => nodes[row].name))
  }

  var position_of_row = List.filled(nodes.size, Size(0))
  for position, row in rows { position_of_row[row] = position }
  links = rows.map(row => Link {
    parent: parent_rows[row].map(parent => position_of_row[parent]),
    failure_cost: nodes[row].failure_cost,
  })

  SupplyTree { nodes, row_named, position_of_row, links }
}

fn parent_row(node: Node, row_named: Map<Text, Size>) -> Size? fails TreeError {
  parent = try node.parent
  row = row_named.get(parent) else fail :unknown_parent(node.name, parent)
  row
}
