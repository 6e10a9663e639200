import faultfinder { Cost, SupplyTree, TreeError, customer, equipment, source }
import ./helpers { refusal }

test "nodes can come in any order, under several sources" {
  nodes = [
    customer("ann", "main", 3),
    source("well", 9),
    equipment("main", "well", 5),
    source("spring", 9),
  ]
  expect SupplyTree(nodes).nodes == nodes
}

test "a tree can be empty" { expect SupplyTree([]).nodes.is_empty() }

test "a name can't be used twice" {
  expect refusal(() => SupplyTree([source("well", 1), customer("well", "well", 1)]))
    == "two nodes are named well"
}

test "a parent has to be in the tree" {
  expect refusal(() => SupplyTree([source("well", 1), customer("ann", "Well", 1)]))
    == "ann is supplied by Well, which isn't in the tree"
}

test "a loop is named" {
  expect SupplyTree([equipment("a", "a", 1)]) fails TreeError.supply_loop(["a"])
  expect refusal(() => SupplyTree([
    customer("ann", "a", 1),
    equipment("a", "b", 1),
    equipment("b", "a", 1),
  ])) == "the supply runs in a loop through a, b"
}

test "a cost can be zero, but not negative" { expect Cost.of(0) == 0 and Cost.of(-1) is none }
