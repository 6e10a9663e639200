// General facts about lists, most of them lists of names.

part of faultfinder

proof fn names_where_has(tree: SupplyTree, matches: fn(Node) -> Bool, row: Size) {
  require row < tree.nodes.size
  claim names_where(tree.nodes, matches).has(tree.nodes[row].name) == matches(tree.nodes[row])
}

proof fn some_names_once(tree: SupplyTree, matches: fn(Node) -> Bool) {
  claim names_once(tree.nodes, names_where(tree.nodes, matches))
}

proof fn joined_names_once<T: Exact>(nodes: [Node], groups: [T], names_of: fn(T) -> List<Text>) {
  require every group in groups { names_once(nodes, names_of(group)) }
  require every later in 0..groups.size {
    every earlier in 0..later {
      every name in names_of(groups[earlier]) { not names_of(groups[later]).has(name) }
    }
  }

  decreases groups.size
  claim names_once(nodes, groups.flat_map(names_of))

  if groups.size > 0 {
    joined_names_once(nodes, groups[..groups.size - 1], names_of)
  }
}

proof fn same_members_are_permutation(a: [Int], b: [Int]) {
  require a.all_distinct(each => each), b.all_distinct(each => each)
  require every number in a { b.has(number) }, every number in b { a.has(number) }
  claim is_permutation(a, b)
}
