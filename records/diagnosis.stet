// What a caller gets back.

part of faultfinder

// Nodes and reports are listed in the order in which they were given.
pub data Diagnosis {
  cost: i128,  // The parts below, added up.
  cost_of_faults: i128 = 0,
  cost_of_doubts: i128 = 0,
  cost_of_silence: i128 = 0,
  faults: List<Fault>,
  // The outage reports that no fault explains, and the working reports at or beneath a fault.
  doubted: List<Citation>,
  ties: List<Tie>,  // In the order of each branch's first node, whether or not the tie names it.
}

pub data Fault {
  node: Text,
  customers: List<Text> = [],         // The customers that it cuts off, whether or not they called.
  explains: List<Citation> = [],      // The outage reports at it or beneath it.
  silent: List<SilentCustomer> = [],  // Those of its customers whom no outage report names.
  found_broken: List<Text> = [],      // The nodes at it or beneath it that were found broken.
}

// A silent customer who's cut off, and what their silence cost.
pub data SilentCustomer { name: Text, cost: Cost }

// A branch of the tree in which the reports can't tell the cheapest explanations apart. Ties don't
// overlap. A fault that's in no tie was found broken, or is in every cheapest explanation.
pub data Tie {
  // Each could have failed at the same total cost, in place of any faults that are beneath it.
  alternatives: List<Text> = [],
  // The suspected faults in this branch, apart from those that were found broken, which need repair
  // either way. There may be none.
  faults: List<Text> = [],
  // The customers that no suspected fault cuts off, but an alternative would.
  maybe_affected: List<Text> = [],
}

// The nodes that are suspected of having failed.
pub fn Diagnosis.suspects(self) -> List<Text> {
  claim never panics

  @faults.map(fault => fault.node)
}

// The nodes to repair, fault by fault: its own node, and then the others that were found broken.
pub fn Diagnosis.repairs(self) -> List<Text> {
  claim never panics

  @faults.flat_map(fault => [fault.node] + fault.found_broken.filter(name => name != fault.node))
}

// The customers who are probably affected, fault by fault.
pub fn Diagnosis.affected(self) -> List<Text> {
  claim never panics

  @faults.flat_map(fault => fault.customers)
}

// The other nodes that would explain the reports equally well, tie by tie.
pub fn Diagnosis.alternatives(self) -> List<Text> {
  claim never panics

  @ties.flat_map(tie => tie.alternatives)
}

// A report or an exception, by its index in the list that was given and the node that it's about.
pub data Citation { index: Size, node: Text }

fn cite(reports: [Report], index: Size) -> Citation {
  Citation { index, node: reports[index].node }
}
