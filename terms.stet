// The terms in which the public calls' claims are written. They speak of the caller's own nodes,
// names and reports, and are never compiled.

part of faultfinder

// Whether a reason for refusing a list of nodes is true.
spec fn is_true_of(nodes: [Node], error: TreeError) -> Bool {
  match error {
    :duplicate_name(name) => any row in 0..nodes.size {
      nodes[row].name == name and any earlier in 0..row { nodes[earlier].name == name }
    }
    :unknown_parent(name, parent) => has_link(nodes, name, parent) and not has_node(nodes, parent)
    :supply_loop(names) => names.size > 0
      and names.all_distinct(name => name)
      and (every at in 1..names.size { has_link(nodes, names[at - 1], names[at]) })
      and has_link(nodes, names[names.size - 1], names[0])
  }
}

spec fn has_node(nodes: [Node], name: Str) -> Bool {
  any node in nodes { node.name == name }
}

spec fn has_link(nodes: [Node], name: Str, parent: Str) -> Bool {
  any node in nodes { node.name == name and node.parent == parent }
}

spec fn parent_of(nodes: [Node], name: Str) -> Text? {
  nodes.first_where(node => node.name == name)?.parent
}

// Whether `lower` is `upper` itself, or is beneath it.
spec fn SupplyTree.supplies(self, upper: Str, lower: Str) -> Bool {
  decreases @position(lower)

  upper == lower or parent_of(@nodes, lower) is some(parent) and @supplies(upper, parent)
}

// Whether a citation has a report's index, and the node that that report is about.
spec fn Citation.is_from(self, reports: [Report]) -> Bool {
  @index < reports.size and @node == reports[@index].node
}

// Whether a citation is of the first report whose node isn't in the tree.
spec fn SupplyTree.is_first_unknown(self, reports: [Report], citation: Citation) -> Bool {
  citation.is_from(reports)
    and not has_node(@nodes, citation.node)
    and every earlier in 0..citation.index { has_node(@nodes, reports[earlier].node) }
}

// Whether the exceptions are about different nodes of the tree.
spec fn SupplyTree.accepts(self, exceptions: [Exception]) -> Bool {
  every index, given in exceptions {
    has_node(@nodes, given.node)
      and every earlier in 0..index { exceptions[earlier].node != given.node }
  }
}

// Whether an error cites the first exception that's wrong, and says what's wrong with it.
spec fn SupplyTree.is_first_wrong(self, exceptions: [Exception], error: SilenceError) -> Bool {
  cited = match error {
    :unknown_exception(each) | :repeated_exception(each) => each
  }

  cited.index < exceptions.size
    and cited.node == exceptions[cited.index].node
    and @accepts(exceptions[..cited.index])
    and match error {
      :unknown_exception(_) => not has_node(@nodes, cited.node)
      :repeated_exception(_) => any earlier in 0..cited.index {
        exceptions[earlier].node == cited.node
      }
    }
}

spec fn SupplyTree.contradict(self, outage: Report, working: Report) -> Bool {
  outage.doubt_cost is :certain
    and not outage.is_working
    and working.doubt_cost is :certain
    and working.is_working
    and @supplies(outage.node, working.node)
}

// Whether the pairs are different contradictions, and every contradicted report is in one.
spec fn SupplyTree.lists_contradictions(self, reports: [Report], pairs: [Contradiction]) -> Bool {
  (every pair in pairs {
    pair.outage.is_from(reports)
      and pair.working.is_from(reports)
      and @contradict(reports[pair.outage.index], reports[pair.working.index])
  })
    and pairs.all_distinct(pair => pair)
    and every outage in 0..reports.size {
      every working in 0..reports.size {
        if @contradict(reports[outage], reports[working]) {
          (any pair in pairs { pair.outage.index == outage })
            and any pair in pairs { pair.working.index == working }
        }
      }
    }
}

// An explanation is a list of the names of the nodes that have failed.
spec fn SupplyTree.is_out(self, faults: [Text], name: Str) -> Bool {
  any fault in faults { @supplies(fault, name) }
}

spec fn SupplyTree.overrules(self, faults: [Text], report: Report) -> Bool {
  report.is_working == @is_out(faults, report.node)
}

// Whether an explanation overrules no certain report.
spec fn SupplyTree.allows(self, reports: [Report], faults: [Text]) -> Bool {
  every report in reports {
    report.doubt_cost is not :certain or not @overrules(faults, report)
  }
}

spec fn is_silent(reports: [Report], node: Node) -> Bool {
  node.is_customer and every report in reports { report.is_working or report.node != node.name }
}

// The cost of the nearest exception at or above a node, or else the usual one.
spec fn SupplyTree.silence_cost(self, silence: Silence, name: Str) -> Cost {
  decreases @position(name)

  if silence.exceptions.first_where(given => given.node == name) is some(own) { return own.cost }
  parent = parent_of(@nodes, name) else return silence.usual_cost
  @silence_cost(silence, parent)
}

spec fn was_found_broken(reports: [Report], name: Str) -> Bool {
  any report in reports { report.is_found_broken and report.node == name }
}

spec fn SupplyTree.cost_of_faults(self, reports: [Report], faults: [Text]) -> Int {
  @nodes.sum(node => {
    if faults.has(node.name) and not was_found_broken(reports, node.name) {
      node.failure_cost
    } else {
      0
    }
  })
}

spec fn SupplyTree.cost_of_doubts(self, reports: [Report], faults: [Text]) -> Int {
  reports.sum(report => {
    if @overrules(faults, report) and report.doubt_cost is :amount(cost) { cost } else { 0 }
  })
}

spec fn SupplyTree.cost_of_silence(
  self,
  reports: [Report],
  silence: Silence,
  faults: [Text],
) -> Int {
  @nodes.sum(node => {
    if is_silent(reports, node) and @is_out(faults, node.name) {
      @silence_cost(silence, node.name)
    } else {
      0
    }
  })
}

spec fn SupplyTree.cost(self, reports: [Report], silence: Silence, faults: [Text]) -> Int {
  @cost_of_faults(reports, faults)
    + @cost_of_doubts(reports, faults)
    + @cost_of_silence(reports, silence, faults)
}

spec fn SupplyTree.is_cheapest(self, reports: [Report], silence: Silence, faults: [Text]) -> Bool {
  @allows(reports, faults) and every other: List<Text> {
    not @allows(reports, other) or @cost(reports, silence, faults) <= @cost(reports, silence, other)
  }
}

// The names of some of the nodes, in the order in which they were given.
spec fn names_where(nodes: [Node], matches: fn(Node) -> Bool) -> [Text] {
  nodes.filter(matches).map(node => node.name)
}

// Whether `names` are those of different nodes.
spec fn names_once(nodes: [Node], names: [Text]) -> Bool {
  names.all_distinct(name => name) and every name in names { has_node(nodes, name) }
}

// Whether `citations` are just the reports that match, once each and in order.
spec fn cites_just(citations: [Citation], reports: [Report], matches: fn(Report) -> Bool) -> Bool {
  (every at, citation in citations {
    citation.is_from(reports)
      and matches(reports[citation.index])
      and every earlier in 0..at { citations[earlier].index < citation.index }
  }) and every index, report in reports { not matches(report) or cites(citations, index) }
}

spec fn cites(citations: [Citation], index: Int) -> Bool {
  any citation in citations { citation.index == index }
}

// The customers among `nodes` that a fault cuts off.
spec fn SupplyTree.customers_of(self, fault: Str, nodes: [Node]) -> [Text] {
  names_where(nodes, node => node.is_customer and @supplies(fault, node.name))
}

// Whether a fault lists just the silent customers whom it cuts off, each with their own cost.
spec fn SupplyTree.lists_silent(self, reports: [Report], silence: Silence, fault: Fault) -> Bool {
  fault.silent.map(each => each.name)
      == names_where(@nodes, node => is_silent(reports, node) and @supplies(fault.node, node.name))
    and every each in fault.silent { each.cost == @silence_cost(silence, each.name) }
}

// The nodes among `nodes` that were found broken, and are at a fault or beneath it.
spec fn SupplyTree.found_broken_under(
  self,
  reports: [Report],
  fault: Str,
  nodes: [Node],
) -> [Text] {
  names_where(nodes, node => was_found_broken(reports, node.name) and @supplies(fault, node.name))
}

// Whether a fault lists just the outage reports at it or beneath it.
spec fn SupplyTree.lists_outages(self, reports: [Report], fault: Fault) -> Bool {
  cites_just(
    fault.explains,
    reports,
    report => not report.is_working and @supplies(fault.node, report.node),
  )
}

// Whether a name is one of `names`, and no other of them is above it.
spec fn SupplyTree.is_highest(self, names: [Text], name: Text) -> Bool {
  names.has(name) and every upper in names { upper == name or not @supplies(upper, name) }
}

// Whether `faults` have each node that was found broken, unless `other` has a fault above it.
spec fn SupplyTree.blames_found_broken(
  self,
  reports: [Report],
  faults: [Text],
  other: [Text],
) -> Bool {
  every report in reports {
    if report.is_found_broken and not faults.has(report.node) {
      any upper in other { upper != report.node and @supplies(upper, report.node) }
    }
  }
}

// The explanation that has a fault at `name`, in place of any that are beneath it.
spec fn SupplyTree.blaming(self, faults: [Text], name: Text) -> [Text] {
  faults.filter(fault => not @supplies(name, fault)) + [name]
}

// Whether `faults` leave a node working, though it would be cheapest to blame it too.
spec fn SupplyTree.is_alternative(
  self,
  reports: [Report],
  silence: Silence,
  faults: [Text],
  name: Text,
) -> Bool {
  not @is_out(faults, name) and @is_cheapest(reports, silence, @blaming(faults, name))
}

spec fn SupplyTree.alternatives_to(
  self,
  reports: [Report],
  silence: Silence,
  faults: [Text],
) -> [Text] {
  names_where(@nodes, node => @is_alternative(reports, silence, faults, node.name))
}

// Whether a tie lists just what's at or beneath `head`, apart from faults that were found broken.
spec fn SupplyTree.is_tie_under(
  self,
  reports: [Report],
  faults: [Text],
  alternatives: [Text],
  head: Str,
  tie: Tie,
) -> Bool {
  tie.alternatives
      == names_where(@nodes, node => @supplies(head, node.name) and alternatives.has(node.name))
    and tie.faults == names_where(
      @nodes,
      node => @supplies(head, node.name)
        and faults.has(node.name)
        and not was_found_broken(reports, node.name),
    )
    and tie.maybe_affected == names_where(
      @nodes,
      node => @supplies(head, node.name) and node.is_customer and not @is_out(faults, node.name),
    )
}

// Whether each tie is the branch of a highest alternative, and each alternative is in a tie.
spec fn SupplyTree.lists_ties(
  self,
  reports: [Report],
  faults: [Text],
  alternatives: [Text],
  ties: [Tie],
) -> Bool {
  (every tie in ties {
    any head in alternatives {
      @is_highest(alternatives, head) and @is_tie_under(reports, faults, alternatives, head, tie)
    }
  })
    and every name in alternatives {
      any tie in ties { tie.alternatives.has(name) }
    }
}

// The place, in the caller's list, of the first node in a tie's branch.
spec fn SupplyTree.first_row(self, tie: Tie) -> Int {
  @nodes.find_where(node => @is_out(tie.alternatives, node.name)) else @nodes.size
}

spec fn SupplyTree.are_in_order(self, ties: [Tie]) -> Bool {
  every later in 0..ties.size {
    every earlier in 0..later { @first_row(ties[earlier]) < @first_row(ties[later]) }
  }
}

// Whether another explanation cuts off all that `faults` do, blames only faults and alternatives
// (apart from nodes that it has cut off), and keeps each fault that has no alternative above it.
spec fn SupplyTree.differs_only_in_ties(
  self,
  faults: [Text],
  alternatives: [Text],
  other: [Text],
) -> Bool {
  every node in @nodes {
    (not @is_out(faults, node.name) or @is_out(other, node.name))
      and (not @is_highest(other, node.name)
        or faults.has(node.name)
        or alternatives.has(node.name))
      and (not faults.has(node.name) or @is_out(alternatives, node.name) or other.has(node.name))
  }
}
