// How a tree's private fields stand for the caller's nodes.

part of faultfinder

// Whether `row_named` has each node's name and row, and nothing else.
spec fn indexes_names(nodes: [Node], row_named: Map<Text, Size>) -> Bool {
  (every row, node in nodes { row_named.get(node.name) == row })
    and every name, row in row_named { row < nodes.size and nodes[row].name == name }
}

spec fn is_parent_row(node: Node, row_named: Map<Text, Size>, row: Size?) -> Bool {
  parent = node.parent else return row is none
  row is not none and row == row_named.get(parent)
}

// Whether each row has a position of its own, and each position has a row.
spec fn is_renumbering(position_of_row: [Size], size: Int) -> Bool {
  position_of_row.size == size
    and (every position in position_of_row { position < size })
    and position_of_row.all_distinct(position => position)
    and every position in 0..size { position_of_row.has(position) }
}

// Whether each node's link has its cost and its parent.
spec fn links_match(
  nodes: [Node],
  row_named: Map<Text, Size>,
  position_of_row: [Size],
  links: [Link],
) -> Bool {
  links.size == nodes.size and position_of_row.size == nodes.size and every row, node in nodes {
    links.get(position_of_row[row]) is some(link)
      and link.failure_cost == node.failure_cost
      and if node.parent is some(parent) {
        row_named.get(parent) is some(above)
          and above < nodes.size
          and link.parent == position_of_row[above]
      } else {
        link.parent is none
      }
  }
}
