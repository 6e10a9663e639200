import faultfinder {
  SupplyTree, Tie, certainly_working, customer, equipment, outage, source, working,
}
import ./helpers { town }

// Three poles in a row, which are equally likely to fail, and a customer on each.
fn lane() -> SupplyTree {
  SupplyTree([
    source("first", 5),
    equipment("second", "first", 5),
    equipment("third", "second", 5),
    customer("ann", "first", 9),
    customer("bo", "second", 9),
    customer("cy", "third", 9),
  ])
}

test "of equal nodes in a row, the lowest is blamed and the rest are alternatives" {
  diagnosis = lane().diagnose([outage("cy", 20)])
  expect diagnosis.suspects() == ["third"] and diagnosis.affected() == ["cy"]
  expect diagnosis.ties
    == [Tie { alternatives: ["first", "second"], faults: ["third"], maybe_affected: ["ann", "bo"] }]
}

test "another report tells them apart" {
  expect lane().diagnose([outage("cy", 20), working("ann", 1)]).alternatives() == ["second"]
  expect lane().diagnose([outage("cy", 20), certainly_working("bo")]).ties == []
}

test "one fault can tie with several" {
  diagnosis = town().diagnose([outage("ann", 8), outage("bo", 8), working("cy", 2)])
  expect diagnosis.ties
    == [Tie { alternatives: ["north"], faults: ["ann", "bo"], maybe_affected: ["cy"] }]
}

test "a fault can tie with doubting a report, and separate branches have separate ties" {
  diagnosis = town().diagnose([outage("dee", 6), outage("ann", 6)])
  expect diagnosis.faults == [] and diagnosis.doubted.size == 2
  expect diagnosis.ties == [
    Tie { alternatives: ["ann"], maybe_affected: ["ann"] },
    Tie { alternatives: ["dee"], maybe_affected: ["dee"] },
  ]
}

test "ties come in the order of each branch's first node, even one that the tie doesn't name" {
  tree = SupplyTree([
    equipment("hydrant", "west", 9),
    source("east", 5),
    source("west", 5),
    source("center", 5),
  ])

  diagnosis = tree.diagnose([outage("center", 5), outage("east", 5), outage("west", 5)])
  expect diagnosis.ties.map(tie => tie.alternatives.join(" ")) == ["west", "east", "center"]
}

test "a node that costs nothing is an alternative, unless it's already cut off" {
  tree = SupplyTree([source("well", 3), equipment("tap", "well", 0)])
  expect tree.diagnose([]).suspects() == [] and tree.diagnose([]).alternatives() == ["tap"]
  diagnosis = tree.diagnose([outage("well", 4)])
  expect diagnosis.suspects() == ["well"] and diagnosis.alternatives() == []
}
