// Checks the caller's nodes, and numbers them so that the core can pass down the tree in one loop.

part of faultfinder

// A row is a place in the caller's list of nodes, and a position is a place in `links`, where every
// node comes after its parent.
pub type SupplyTree {
  pub readonly nodes: List<Node>,
  row_named: Map<Text, Size>,
  position_of_row: List<Size>,
  links: List<Link>,
}
  claim indexes_names(@nodes, @row_named)
  claim is_renumbering(@position_of_row, @nodes.size)
  claim links_match(@nodes, @row_named, @position_of_row, @links)
  claim problem.is_ordered(@links)

// The nodes can be in any order, and there can be several sources.
pub fn SupplyTree.new(take nodes: List<Node>) -> SupplyTree fails TreeError {
  claim terminates
  claim never panics
  claim if succeeds { result.nodes == old nodes }
  claim if fails TreeError(error) { is_true_of(old nodes, error) }

  var row_named = Map<Text, Size>()
  for row, node in nodes {
    invariant indexes_names(nodes[..row], row_named)

    if row_named.has(node.name) { fail :duplicate_name(node.name) }
    row_named[node.name] = row
  }

  var parent_rows = List<Size?>()
  for at, node in nodes {
    invariant parent_rows.size == at
    invariant every row, parent in parent_rows { is_parent_row(nodes[row], row_named, parent) }

    parent_rows.push(parent_row(node, row_named))
  }

  rows = order.parents_first(parent_rows) catch ring {
    fail :supply_loop(ring.rows.map(row => nodes[row].name))
  }

  var position_of_row = List.filled(nodes.size, Size(0))
  for position, row in rows {
    invariant every done in 0..position { position_of_row[rows[done]] == done }

    position_of_row[row] = position
  }

  prove every row, position in position_of_row { position < rows.size and rows[position] == row }
  links = rows.map(row => Link {
    parent: parent_rows[row].map(parent => position_of_row[parent]),
    failure_cost: nodes[row].failure_cost,
  })

  SupplyTree { nodes, row_named, position_of_row, links }
}

fn parent_row(node: Node, row_named: Map<Text, Size>) -> Size? fails TreeError {
  parent = try node.parent
  row = row_named.get(parent) else fail :unknown_parent(node.name, parent)
  row
}
