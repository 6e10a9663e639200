import faultfinder {
  Citation, Diagnosis, Fault, SilentCustomer, SupplyTree, certain_outage, certainly_working,
  customer, equipment, outage, source, working,
}
import ./helpers { refusal, town }

test "no reports, no faults" {
  expect town().diagnose([]) == Diagnosis { cost: 0, faults: [], doubted: [], ties: [] }
  expect SupplyTree([]).diagnose([]).cost == 0
}

test "one call points to the caller's own line" {
  diagnosis = town().diagnose([outage("ann", 8)])
  expect diagnosis.suspects() == ["ann"] and diagnosis.affected() == ["ann"] and diagnosis.cost == 6
}

test "two calls point to their main, and a silent neighbor is affected too" {
  diagnosis = town().diagnose([outage("ann", 8), outage("bo", 8)])
  explains = [Citation { index: 0, node: "ann" }, Citation { index: 1, node: "bo" }]
  silent = [SilentCustomer { name: "cy", cost: 0 }]
  expect diagnosis.faults
    == [Fault { node: "north", customers: ["ann", "bo", "cy"], explains, silent }]
  expect diagnosis.cost == 10 and diagnosis.doubted == []
}

test "the customers of every fault are affected, fault by fault" {
  diagnosis = town().diagnose([certain_outage("ann"), certain_outage("south")])
  expect diagnosis.suspects() == ["south", "ann"] and diagnosis.affected() == ["dee", "eli", "ann"]
}

test "a weak outage report is doubted" {
  diagnosis = town().diagnose([outage("dee", 5)])
  expect diagnosis.faults == [] and diagnosis.doubted == [Citation { index: 0, node: "dee" }]
}

test "a weak working report is doubted, and a strong one splits the fault" {
  calls = [outage("ann", 8), outage("bo", 8)]
  weak = town().diagnose(calls + [working("cy", 1)])
  expect weak.suspects() == ["north"] and weak.doubted == [Citation { index: 2, node: "cy" }]
  expect town().diagnose(calls + [working("cy", 3)]).suspects() == ["ann", "bo"]
}

test "the cost is split between the faults and the doubted reports" {
  diagnosis =
    town().diagnose([outage("ann", 8), outage("bo", 8), working("cy", 1), outage("dee", 5)])
  expect diagnosis.cost == 16 and diagnosis.cost_of_faults == 10 and diagnosis.cost_of_doubts == 6
}

test "reports about one node add up" {
  expect town().diagnose([outage("dee", 4), outage("dee", 4)]).suspects() == ["dee"]
}

test "a fault beneath another isn't suspected" {
  diagnosis = town().diagnose([certain_outage("ann"), certain_outage("north")])
  expect diagnosis.suspects() == ["north"] and diagnosis.faults[0].explains.size == 2
}

test "a certain report outweighs costs that add up past an Int" {
  most = Int.max_value()
  diagnosis = town().diagnose([certain_outage("north"), working("ann", most), working("bo", most)])
  expect diagnosis.suspects() == ["north"] and diagnosis.cost == i128(most) * 2 + 10

  cleared =
    town().diagnose([certainly_working("ann"), outage("north", most), outage("plant", most)])
  expect cleared.faults == [] and cleared.cost == i128(most) * 2
}

test "no cost is capped, rounded or taken for certainty" {
  var costs = List.filled_by(1_000, n => n + 1) + [Int.max_value() - 1]
  for power in 3..=18 { costs.push(Int(10).pow(power)) }
  for cost in costs {
    dearer = cost + 1
    blamed = SupplyTree([source("well", cost)]).diagnose([outage("well", dearer)])
    expect blamed.suspects() == ["well"] and blamed.cost == cost

    spared = SupplyTree([source("well", dearer)]).diagnose([outage("well", cost)])
    expect spared.suspects() == [] and spared.ties == [] and spared.cost == cost

    denied = town().diagnose([certain_outage("ann"), working("ann", cost)])
    expect denied.doubted == [Citation { index: 1, node: "ann" }] and denied.cost == i128(cost) + 6
  }
}

test "a customer can supply another, and a leaf needn't be a customer" {
  tree = SupplyTree([
    customer("barn", "farm", 9),
    equipment("hydrant", "farm", 9),
    customer("farm", "well", 2),
    source("well", 9),
  ])

  expect tree.diagnose([outage("hydrant", 5)]).affected() == ["barn", "farm"]
}

test "contradictory certain reports are named" {
  reports = [
    certainly_working("bo"),
    certain_outage("dee"),
    certain_outage("north"),
    certainly_working("north"),
  ]
  expect refusal(() => town().diagnose(reports))
    == "report 2 is certain that north is out, but report 0 is certain that bo is working; "
      + "report 2 is certain that north is out, but report 3 is certain that north is working"
}

test "a report about an unknown node is refused" {
  expect refusal(() => town().diagnose([outage("ann", 1), working("zed", 1)]))
    == "report 1 is about zed, which isn't in the tree"
}
