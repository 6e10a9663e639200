// Runs trees of a million nodes, in the shapes that would overflow a stack or take quadratic time.
import faultfinder {
  Node, Report, Silence, SupplyTree, certain_outage, certainly_working, customer, equipment,
  exception, found_broken, outage, source,
}

const half = 500_000

fn confirm(holds: Bool, what: Str) {
  if not holds { panic("expected that {what}") }
}

// A chain of poles with every customer at its far end, listed from the bottom up.
fn broom() -> SupplyTree {
  var nodes = List<Node>()
  for n in 0..half { nodes.push(customer("home {n}", "pole {half - 1}", 1)) }
  for n in reverse 1..half { nodes.push(equipment("pole {n}", "pole {n - 1}", half)) }
  nodes.push(source("pole 0", half))
  SupplyTree(nodes)
}

fn every_pole_ties_with_every_home(tree: SupplyTree) {
  diagnosis = tree.diagnose(List.filled_by(half, n => outage("home {n}", 2)))
  confirm(diagnosis.cost == half and diagnosis.faults.size == half, "every home is a fault")
  confirm(
    diagnosis.ties.size == 1 and diagnosis.alternatives().size == half,
    "every pole is an alternative",
  )
}

fn every_pole_contradicts_every_home(tree: SupplyTree) {
  var reports = List<Report>()
  for n in 0..half {
    reports += [certain_outage("pole {n}"), certainly_working("home {n}")]
  }

  _ = tree.diagnose(reports) catch e {
    :contradictory(pairs) = e else panic("every report is about a known node")
    named = Set.of(pairs.flat_map(pair => [pair.outage.index, pair.working.index]))
    confirm(named.size == reports.size and pairs.size <= reports.size, "every report is named")
    return
  }

  panic("expected a contradiction")
}

// A thousand feeders have a thousand homes each, and a few homes call from every hundredth feeder.
fn few_calls_locate_feeders() {
  var nodes: List<Node> = [source("plant", 500)], reports = List<Report>()
  for feeder in 0..1_000 {
    nodes.push(equipment("feeder {feeder}", "plant", 20))
    for n in 0..1_000 {
      nodes.push(customer("home {feeder}/{n}", "feeder {feeder}", 10))
      if feeder % 100 == 0 and n < 3 { reports.push(outage("home {feeder}/{n}", 15)) }
    }
  }

  diagnosis = SupplyTree(nodes).diagnose(reports)
  confirm(
    diagnosis.suspects() == List.filled_by(10, n => "feeder {n * 100}"),
    "ten feeders are faults",
  )
  confirm(
    diagnosis.affected().size == 10_000 and diagnosis.doubted.is_empty(),
    "their homes are affected",
  )
}

// A chain of customers, where every second one has an exception and only the first is heard from.
fn a_chain_is_silent() {
  var nodes: List<Node> = [
    Node { name: "home 0", parent: none, failure_cost: 5, is_customer: true },
  ]
  for n in 1..2 * half { nodes.push(customer("home {n}", "home {n - 1}", 5)) }
  exceptions = List.filled_by(half, n => exception("home {2 * n + 1}", 3))
  silence = Silence { usual_cost: 1, exceptions }
  diagnosis = SupplyTree(nodes).diagnose_with_silence([certain_outage("home 0")], silence)
  confirm(diagnosis.suspects() == ["home 0"], "the first home is the fault")
  confirm(diagnosis.doubted.is_empty() and diagnosis.ties.is_empty(), "nothing is doubted or tied")

  silent = diagnosis.faults[0].silent
  confirm(
    silent.size == 999_999 and silent.all(each => each.cost == 3),
    "the rest are silent, at 3",
  )
  confirm(
    (diagnosis.cost, diagnosis.cost_of_faults, diagnosis.cost_of_doubts, diagnosis.cost_of_silence)
      == (3_000_002, 5, 0, 2_999_997),
    "3000002 = 5 + 0 + 2999997",
  )
}

fn one_far_exception_reaches_every_home(tree: SupplyTree) {
  silence = Silence { usual_cost: 1, exceptions: [exception("pole 0", 7)] }
  diagnosis = tree.diagnose_with_silence([certain_outage("pole 1")], silence)
  confirm(diagnosis.cost_of_silence == 7 * half, "every home pays the exception's cost")
}

fn every_home_is_found_broken(tree: SupplyTree) {
  diagnosis = tree.diagnose(List.filled_by(half, n => found_broken("home {n}")))
  confirm(
    diagnosis.cost == 0 and diagnosis.faults.size == half,
    "every home is a fault, at no cost",
  )
  confirm(diagnosis.doubted.is_empty() and diagnosis.ties.is_empty(), "nothing is doubted or tied")
}

fn every_node_is_found_broken(tree: SupplyTree) {
  diagnosis = tree.diagnose(tree.nodes.map(node => found_broken(node.name)))
  confirm(
    diagnosis.cost == 0 and diagnosis.suspects() == ["pole 0"],
    "the source is the fault, at no cost",
  )
  confirm(diagnosis.faults[0].explains.size == 2 * half, "it cites every report")
}

// The chain is listed from its far end up, so the source is the last node, but the first repair.
fn a_chain_is_found_broken() {
  var nodes = List<Node>()
  for n in reverse 1..2 * half { nodes.push(equipment("pole {n}", "pole {n - 1}", 5)) }
  nodes.push(source("pole 0", 5))
  names = nodes.map(node => node.name)
  diagnosis = SupplyTree(nodes).diagnose(names.map(name => found_broken(name)))
  confirm(
    diagnosis.cost == 0 and diagnosis.suspects() == ["pole 0"],
    "the source is the fault, at no cost",
  )
  confirm(diagnosis.doubted.is_empty() and diagnosis.ties.is_empty(), "nothing is doubted or tied")
  confirm(diagnosis.faults[0].found_broken == names, "it lists every node, with itself last")

  repairs = diagnosis.repairs()
  confirm(
    repairs[0] == "pole 0" and repairs[1..] == names[..names.size - 1],
    "the repairs are the source, and then the rest from the far end up",
  )
}

fn main() {
  tree = broom()
  every_pole_ties_with_every_home(tree)
  every_pole_contradicts_every_home(tree)
  one_far_exception_reaches_every_home(tree)
  every_home_is_found_broken(tree)
  every_node_is_found_broken(tree)
  few_calls_locate_feeders()
  a_chain_is_silent()
  a_chain_is_found_broken()
}
