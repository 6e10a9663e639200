// Diagnoses a small power network after a storm, and then again once a crew has reported in.
import faultfinder {
  Diagnosis, Report, SupplyTree, certain_outage, certainly_working, customer, equipment, outage,
  source, working,
}

fn grid() -> SupplyTree {
  SupplyTree([
    source("substation", 60),
    equipment("hill feeder", "substation", 20),
    equipment("hill fuse", "hill feeder", 20),
    customer("school", "hill feeder", 15),
    customer("Ada", "hill fuse", 15),
    customer("Ben", "hill fuse", 15),
    customer("Cleo", "hill fuse", 15),
    equipment("river feeder", "substation", 20),
    customer("mill", "river feeder", 15),
    customer("Dev", "river feeder", 15),
  ])
}

fn print(title: Str, diagnosis: Diagnosis) {
  Console.print("{title} (cost {diagnosis.cost})")
  for fault in diagnosis.faults {
    Console.print("  Suspect {fault.node}, which cuts off {fault.customers.join(", ")}.")
  }

  for tie in diagnosis.ties {
    Console.print("  It could as well be {tie.alternatives.join(" or ")}.")
    for name in tie.maybe_affected { Console.print("  Then {name} would be out too.") }
  }

  for report in diagnosis.doubted {
    Console.print("  Doubt report {report.index}, about {report.node}.")
  }
}

fn main() {
  tree = grid()
  var reports: List<Report> = [
    outage("Ada", 25),
    outage("Ben", 25),
    working("mill", 25),
    outage("Dev", 5),
  ]
  print("From the calls", tree.diagnose(reports))

  reports.push(certainly_working("school"))
  print("After a crew finds the school lit", tree.diagnose(reports))

  reports.push(certain_outage("hill feeder"))
  _ = tree.diagnose(reports) catch e { Console.print("After a faulty sensor reports: {e}") }
}
