// Why a call can be refused, and the words for it.

part of faultfinder

pub type TreeError =
  | duplicate_name(Text)
  | unknown_parent(node: Text, parent: Text)
  | supply_loop(List<Text>)  // Each is supplied by the next, and the last by the first.

TreeError is Shown {
  fn text(self) -> Text {
    match self {
      :duplicate_name(name) => "two nodes are named {name}"
      :unknown_parent(node, parent) => "{node} is supplied by {parent}, which isn't in the tree"
      :supply_loop(names) => "the supply runs in a loop through {names.join(", ")}"
    }
  }
}

// Two certain reports that can't both be true, since `working` is at or beneath `outage`.
pub data Contradiction { outage: Citation, working: Citation }

Contradiction is Shown {
  fn text(self) -> Text {
    "report {@outage.index} is certain that {@outage.node} is out, "
      + "but report {@working.index} is certain that {@working.node} is working"
  }
}

pub type ReportError =
  | unknown_node(Citation)
  | contradictory(List<Contradiction>)  // Every contradicted report is in at least one.

ReportError is Shown {
  fn text(self) -> Text {
    match self {
      :unknown_node(report) =>
        "report {report.index} is about {report.node}, which isn't in the tree"
      :contradictory(pairs) => pairs.map(pair => "{pair}").join("; ")
    }
  }
}

pub type SilenceError =
  | unknown_exception(Citation)   // Its node isn't in the tree.
  | repeated_exception(Citation)  // An earlier exception names its node.

SilenceError is Shown {
  fn text(self) -> Text {
    match self {
      :unknown_exception(cited) =>
        "exception {cited.index} is about {cited.node}, which isn't in the tree"
      :repeated_exception(cited) => "exception {cited.index} repeats {cited.node}"
    }
  }
}
