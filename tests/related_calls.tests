// Changes a random world in one way, and compares the package's answers before and after.
import faultfinder {
  Cost, Diagnosis, Fault, Node, ReportError, Tie, certain_outage, certainly_working, working,
}
import random
import ./model { World }
import ./model_checks { diagnose }
import ./random_worlds { random_world, small_costs }

test "finding a node broken is a certain outage on a tree where it costs nothing" (seed: u64) {
  world = random_world(:silence_and_found_broken, seed, small_costs)
  rebuilt = World {
    ..world,
    nodes: world.nodes.map(node => {
      if world.is_found_broken(node.name) { Node { ..node, failure_cost: 0 } } else { node }
    }),
    reports: world.reports.map(report => {
      if report.is_found_broken { certain_outage(report.node) } else { report }
    }),
  }

  expected = diagnose(rebuilt) catch ReportError(refusal) {
    expect diagnose(world) fails ReportError(same) and same == refusal
    return
  }

  // The only differences are that the faults list those nodes, and the ties leave them out.
  faults = expected.faults.map(fault => {
    Fault { ..fault, found_broken: world.describe(fault.node).found_broken }
  })

  ties = expected.ties.map(tie => {
    Tie { ..tie, faults: tie.faults.filter(name => not world.is_found_broken(name)) }
  })

  expect diagnose(world) == Diagnosis { ..expected, faults, ties }
}

// Tries a working report of every strength about every node, at one place in the list.
fn check_working_reports(seed: u64, costs: [Cost]) {
  world =
    random_world(if seed % 2 == 0 { :silence } else { :silence_and_found_broken }, seed, costs)
  before = diagnose(world) catch ReportError(_) { return }
  var rng = random.new(seed)
  at = rng.below(world.reports.size + 1)
  for node in world.nodes {
    for extra in costs.map(cost => working(node.name, cost)) + [certainly_working(node.name)] {
      reports = world.reports[..at] + [extra] + world.reports[at..]
      after = diagnose(World { ..world, reports }) catch ReportError(_) {
        expect world.reports.any(report => world.contradicts(report, extra))
        continue
      }

      expect after.affected().all(name => before.affected().has(name))
    }
  }
}

test "one more working report never adds an affected customer" {
  set_time_limit(120s)
  for seed in 0..1_000 { check_working_reports(u64(seed), small_costs) }
}

test "a working report adds nobody, with generated costs" (seed: u64, costs: [Cost; 3]) {
  check_working_reports(seed, costs)
}
