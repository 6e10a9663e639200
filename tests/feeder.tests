// The tree that the tickets' cases use, and the way that they write a cost.
import faultfinder { Diagnosis, SupplyTree, customer, equipment, source }

pub fn feeder() -> SupplyTree {
  SupplyTree([
    source("feeder", 30),
    equipment("east", "feeder", 20),
    equipment("west", "feeder", 20),
    equipment("north", "feeder", 20),
    customer("Ada", "east", 25),
    customer("Ben", "east", 25),
    customer("Cleo", "west", 25),
    customer("Dev", "west", 25),
    customer("Eve", "north", 25),
    customer("Fay", "north", 25),
    customer("Gus", "north", 25),
  ])
}

pub fn sum_of(found: Diagnosis) -> Text {
  "{found.cost} = {found.cost_of_faults} + {found.cost_of_doubts} + {found.cost_of_silence}"
}
