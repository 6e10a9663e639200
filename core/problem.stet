// The problem as the core sees it, with nodes and reports known by their positions.

// A cost can't be negative, or blaming a node that explains nothing would make an answer cheaper.
pub type Cost = Int where it >= 0

// A node, and the position of the node that supplies it. A source has no parent.
pub data Link { parent: Size?, failure_cost: Cost }

// A report. One that has no cost for doubting it is certain.
pub data Evidence { node: Size, is_working: Bool, doubt_cost: Cost? }

pub fn Evidence.is_certainly_working(self) -> Bool { @is_working and @doubt_cost is none }
pub fn Evidence.is_certainly_out(self) -> Bool { not @is_working and @doubt_cost is none }

// Every node comes after its parent, so a loop over the links passes down the tree.
pub data Problem { links: [Link], reports: [Evidence] }
  where every node, link in links {
    if link.parent is some(parent) { parent < node }
  },
    every report in reports { report.node < links.size }
