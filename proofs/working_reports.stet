// Why one more working report cuts off nothing that wasn't cut off before.
//
// Take the answers before and after the report. Their overlap and their union together cost no more
// than the two do. The union costs at least as much as the old answer, so the overlap costs no more
// than the new one, and the report can't change that. So the overlap is a cheapest explanation too,
// and it has to cut off all that the new answer does.

part of faultfinder

// The explanation that cuts off just what both do.
spec fn SupplyTree.overlap(self, one: [Text], other: [Text]) -> [Text] {
  names_where(
    @nodes,
    node => one.has(node.name) and @is_out(other, node.name)
      or other.has(node.name) and @is_out(one, node.name),
  )
}

// The explanation that cuts off just what either does.
spec fn SupplyTree.union(self, one: [Text], other: [Text]) -> [Text] {
  names_where(
    @nodes,
    node => one.has(node.name) and (other.has(node.name) or not @is_out(other, node.name))
      or other.has(node.name) and not @is_out(one, node.name),
  )
}

proof fn overlap_cuts_off_both(tree: SupplyTree, one: [Text], other: [Text], name: Text) {
  require has_node(tree.nodes, name)
  decreases tree.position(name)
  claim tree.is_out(tree.overlap(one, other), name)
    == (tree.is_out(one, name) and tree.is_out(other, name))

  if parent_of(tree.nodes, name) is some(parent) { overlap_cuts_off_both(tree, one, other, parent) }
}

proof fn union_cuts_off_either(tree: SupplyTree, one: [Text], other: [Text], name: Text) {
  require has_node(tree.nodes, name)
  decreases tree.position(name)
  claim tree.is_out(tree.union(one, other), name)
    == (tree.is_out(one, name) or tree.is_out(other, name))

  if parent_of(tree.nodes, name) is some(parent) { union_cuts_off_either(tree, one, other, parent) }
}

proof fn overlap_and_union_cost_no_more(
  tree: SupplyTree,
  reports: [Report],
  silence: Silence,
  one: [Text],
  other: [Text],
) {
  spec overlap = tree.overlap(one, other)
  spec union = tree.union(one, other)

  require tree.allows(reports, one), tree.allows(reports, other)
  require every report in reports { has_node(tree.nodes, report.node) }

  claim tree.allows(reports, overlap) and tree.allows(reports, union)
  claim tree.cost(reports, silence, overlap) + tree.cost(reports, silence, union)
    <= tree.cost(reports, silence, one) + tree.cost(reports, silence, other)

  prove every node in tree.nodes {
    name = node.name
    tree.is_out(overlap, name) == (tree.is_out(one, name) and tree.is_out(other, name))
      and tree.is_out(union, name) == (tree.is_out(one, name) or tree.is_out(other, name))
  } by {
    overlap_cuts_off_both(tree, one, other, node.name)
    union_cuts_off_either(tree, one, other, node.name)
  }

  prove tree.cost_of_faults(reports, overlap) + tree.cost_of_faults(reports, union)
    <= tree.cost_of_faults(reports, one) + tree.cost_of_faults(reports, other)

  // Doubts and silence depend only on what's cut off, so those totals are the same.
  prove tree.cost_of_doubts(reports, overlap) + tree.cost_of_doubts(reports, union)
    == tree.cost_of_doubts(reports, one) + tree.cost_of_doubts(reports, other)
  prove tree.cost_of_silence(reports, silence, overlap)
      + tree.cost_of_silence(reports, silence, union)
    == tree.cost_of_silence(reports, silence, one) + tree.cost_of_silence(reports, silence, other)
}

// The report changes nobody's silence, so all that it adds is its own doubt.
proof fn working_report_adds_its_doubt(
  tree: SupplyTree,
  fewer: [Report],
  more: [Report],
  extra: Size,
  silence: Silence,
  faults: [Text],
) {
  require extra < more.size, more[extra].is_working, fewer == more.without(extra)

  spec added = [more[extra]]
  claim tree.allows(more, faults) == (tree.allows(fewer, faults) and tree.allows(added, faults))
  claim tree.cost(more, silence, faults)
    == tree.cost(fewer, silence, faults) + tree.cost_of_doubts(added, faults)
}

proof fn overlap_is_cheapest(
  tree: SupplyTree,
  fewer: [Report],
  more: [Report],
  extra: Size,
  silence: Silence,
  before: [Text],
  after: [Text],
) {
  require extra < more.size, more[extra].is_working, fewer == more.without(extra)
  require every report in more { has_node(tree.nodes, report.node) }
  require tree.is_cheapest(fewer, silence, before), tree.is_cheapest(more, silence, after)
  claim tree.is_cheapest(more, silence, tree.overlap(before, after))

  overlap = tree.overlap(before, after)
  working_report_adds_its_doubt(tree, fewer, more, extra, silence, after)
  working_report_adds_its_doubt(tree, fewer, more, extra, silence, overlap)
  overlap_and_union_cost_no_more(tree, fewer, silence, before, after)

  // The union can't beat the old answer, so the overlap is no dearer than the new one.
  prove tree.cost(fewer, silence, before) <= tree.cost(fewer, silence, tree.union(before, after))
  overlap_cuts_off_both(tree, before, after, more[extra].node)
}

proof fn working_report_cuts_off_no_more(
  tree: SupplyTree,
  fewer: [Report],
  more: [Report],
  extra: Size,
  silence: Silence,
  before: [Text],
  after: [Text],
) {
  require extra < more.size, more[extra].is_working, fewer == more.without(extra)
  require every report in more { has_node(tree.nodes, report.node) }
  require tree.is_cheapest(fewer, silence, before), tree.is_cheapest(more, silence, after)
  require every other: List<Text> {
    if tree.is_cheapest(more, silence, other) {
      tree.differs_only_in_ties(after, tree.alternatives_to(more, silence, after), other)
    }
  }

  claim every node in tree.nodes {
    if tree.is_out(after, node.name) { tree.is_out(before, node.name) }
  } by {
    overlap_cuts_off_both(tree, before, after, node.name)
  }

  overlap_is_cheapest(tree, fewer, more, extra, silence, before, after)
}
