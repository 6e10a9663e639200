// A small network that the examples share.
import faultfinder { SupplyTree, customer, equipment, source }

// A plant supplies two mains. North has three customers, and south has two.
pub fn town() -> SupplyTree {
  SupplyTree([
    source("plant", 30),
    equipment("north", "plant", 10),
    equipment("south", "plant", 10),
    customer("ann", "north", 6),
    customer("bo", "north", 6),
    customer("cy", "north", 6),
    customer("dee", "south", 6),
    customer("eli", "south", 6),
  ])
}
