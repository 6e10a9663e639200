// The trees that the tests share, and short ways to write down what a call gave.
import faultfinder { Diagnosis, SupplyTree, customer, equipment, source }

// Use this tree in a new test. A customer costs more to blame than the equipment above them, so one
// call is enough to suspect a whole branch.
pub fn feeder() -> SupplyTree {
  SupplyTree([
    source("feeder", 30),
    equipment("east", "feeder", 20),
    equipment("west", "feeder", 20),
    equipment("north", "feeder", 20),
    customer("Ada", "east", 25),
    customer("Ben", "east", 25),
    customer("Cleo", "west", 25),
    customer("Dev", "west", 25),
    customer("Eve", "north", 25),
    customer("Fay", "north", 25),
    customer("Gus", "north", 25),
  ])
}

// Use this one only if the test needs the opposite: one call points to the caller's own line, and
// it takes two to suspect their main.
pub fn town() -> SupplyTree {
  SupplyTree([
    source("plant", 30),
    equipment("north", "plant", 10),
    equipment("south", "plant", 10),
    customer("ann", "north", 6),
    customer("bo", "north", 6),
    customer("cy", "north", 6),
    customer("dee", "south", 6),
    customer("eli", "south", 6),
  ])
}

// The cost, as "total = faults + doubted reports + silence".
pub fn sum_of(diagnosis: Diagnosis) -> Text {
  "{diagnosis.cost} = {diagnosis.cost_of_faults} + {diagnosis.cost_of_doubts} + {diagnosis.cost_of_silence}"
}

// Each fault with the reports that it explains, as in "east [0, 2]".
pub fn explained_by_fault(diagnosis: Diagnosis) -> List<Text> {
  diagnosis.faults.map(fault => "{fault.node} {fault.explains.map(report => report.index)}")
}

// Each fault with its silent customers and their costs, as in "west (Cleo 4, Dev 4)".
pub fn silent_by_fault(diagnosis: Diagnosis) -> List<Text> {
  diagnosis.faults.map(fault => {
    "{fault.node} ({fault.silent.map(each => "{each.name} {each.cost}").join(", ")})"
  })
}

// Whether nothing is doubted or tied.
pub fn is_clear(diagnosis: Diagnosis) -> Bool {
  diagnosis.doubted.is_empty() and diagnosis.ties.is_empty()
}

// The words with which a call is refused, or else "accepted".
pub fn refusal<T, E: Shown>(call: fn() -> T fails E) -> Text {
  _ = call() catch e { return "{e}" }
  "accepted"
}
