// The problem as the core sees it, with nodes and reports known by their positions.

// A cost can't be negative, or blaming a node that explains nothing would make an answer cheaper.
pub type Cost = Int where it >= 0

// A node, and the position of the node that supplies it. A source has no parent.
pub data Link { parent: Size?, failure_cost: Cost }
