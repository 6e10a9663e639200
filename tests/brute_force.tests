// Compares the package with a model that tries every set of faults. The model is written from the
// spec's words, and shares no code with the package.
import faultfinder {
  Citation, Contradiction, Cost, Diagnosis, Exception, Fault, Node, Report, ReportError, Silence,
  SilentCustomer, SupplyTree, Tie, certain_outage, certainly_working, found_broken, working,
}
import random

data World { nodes: List<Node>, reports: List<Report>, silence: Silence? = none }

// With these, ties and zeros are common.
const small_costs: List<Cost> = [0, 1, 2, 3, 4]

// Large costs that tie, or miss a tie by 1, and costs of different sizes side by side.
fn costs_around(unit: Cost) -> List<Cost> {
  [0, 1, 100, unit - 1, unit, unit, unit + 1, unit * 2, Int.max_value()]
}

// A forest of up to 7 nodes in any order, with each cost drawn from `costs`.
fn random_world(seed: u64, costs: [Cost]) -> World {
  var rng = random.new(seed), nodes = List<Node>(), reports = List<Report>()
  size = 1 + rng.below(7)
  for n in 0..size {
    parent: Text? = if n == 0 or rng.below(8) == 0 { none } else { "n{rng.below(n)}" }
    nodes.push(Node {
      name: "n{n}",
      parent,
      failure_cost: costs[rng.below(costs.size)],
      is_customer: rng.below(3) > 0,
    })
  }

  rng.shuffle(edit nodes)
  for _ in 0..rng.below(9) {
    reports.push(Report {
      node: "n{rng.below(size)}",
      is_working: rng.below(3) == 0,
      doubt_cost: if rng.below(4) == 0 { :certain } else { :amount(costs[rng.below(costs.size)]) },
    })
  }

  World { nodes, reports }
}

// The same world, with a usual silence cost, and exceptions for some of its nodes in any order.
fn World.with_silence(self, seed: u64, costs: [Cost]) -> World {
  var rng = random.new(~seed), exceptions = List<Exception>()
  for node in @nodes {
    if rng.below(3) == 0 {
      exceptions.push(Exception { node: node.name, cost: costs[rng.below(costs.size)] })
    }
  }

  rng.shuffle(edit exceptions)
  World { ..self, silence: Silence { usual_cost: costs[rng.below(costs.size)], exceptions } }
}

// The same world, with one to three reports that a node was found broken, anywhere in the list.
fn World.with_findings(self, seed: u64) -> World {
  var rng = random.new(seed +% (1 << 32)), reports = @reports
  for _ in 0..=rng.below(3) {
    finding = found_broken(@nodes[rng.below(@nodes.size)].name)
    reports.insert(rng.below(reports.size + 1), finding)
  }

  World { ..self, reports }
}

fn World.is_found_broken(self, name: Str) -> Bool {
  @reports.any(report => report.is_found_broken and report.node == name)
}

fn World.node(self, name: Str) -> Node {
  @nodes.first_where(node => node.name == name) else panic("every name is in the world")
}

fn World.supplies(self, upper: Str, lower: Str) -> Bool {
  upper == lower or @node(lower).parent is some(parent) and @supplies(upper, parent)
}

fn World.is_out(self, faults: [Text], name: Str) -> Bool {
  faults.any(fault => @supplies(fault, name))
}

fn World.is_nested(self, faults: [Text]) -> Bool {
  faults.any(upper => faults.any(lower => upper != lower and @supplies(upper, lower)))
}

fn World.reports_where(self, matches: fn(Report) -> Bool) -> List<Citation> {
  var found = List<Citation>()
  for index, report in @reports {
    if matches(report) { found.push(Citation { index, node: report.node }) }
  }

  found
}

fn World.doubted(self, faults: [Text]) -> List<Citation> {
  @reports_where(report => report.is_working == @is_out(faults, report.node))
}

fn World.cost_of_faults(self, faults: [Text]) -> i128 {
  var total: i128 = 0
  for fault in faults {
    if not @is_found_broken(fault) { total += @node(fault).failure_cost }
  }

  total
}

// Returns none if the faults overrule a certain report.
fn World.cost_of_doubts(self, faults: [Text]) -> i128? {
  var total: i128 = 0
  for doubted in @doubted(faults) {
    :amount(cost) = @reports[doubted.index].doubt_cost else return none
    total += cost
  }

  total
}

// Of the exceptions at or above a node, the nearest is the one that's beneath all the rest.
fn World.silence_cost(self, name: Str) -> Cost {
  silence = @silence else return 0
  above = silence.exceptions.filter(each => @supplies(each.node, name))
  nearest = above.first_where(each => above.all(other => @supplies(other.node, each.node)))
  nearest?.cost else silence.usual_cost
}

// The silent customers whom the faults cut off.
fn World.silent(self, faults: [Text]) -> List<Text> {
  cut_off = @nodes.filter(node => node.is_customer and @is_out(faults, node.name))
  outages = @reports.filter(report => not report.is_working)
  cut_off.map(node => node.name).filter(name => outages.all(report => report.node != name))
}

fn World.cost_of_silence(self, faults: [Text]) -> i128 {
  var total: i128 = 0
  for name in @silent(faults) { total += @silence_cost(name) }
  total
}

fn World.cost(self, faults: [Text]) -> i128? {
  doubts = try @cost_of_doubts(faults)
  @cost_of_faults(faults) + doubts + @cost_of_silence(faults)
}

// Every set of faults that has the lowest cost, with each in the order of the nodes.
fn World.cheapest(self) -> List<List<Text>> {
  var sets: List<List<Text>> = [[]]
  for node in @nodes { sets += sets.map(set => set + [node.name]) }
  lowest = sets.filter_map(set => @cost(set)).min() else return []
  sets.filter(set => @cost(set) == lowest)
}

fn World.contradicts(self, outage: Report, working: Report) -> Bool {
  outage.doubt_cost is :certain
    and not outage.is_working
    and working.doubt_cost is :certain
    and working.is_working
    and @supplies(outage.node, working.node)
}

fn World.describe(self, fault: Str) -> Fault {
  customers = @nodes.filter(node => node.is_customer and @supplies(fault, node.name))
  Fault {
    node: fault,
    customers: customers.map(node => node.name),
    explains: @reports_where(report => not report.is_working and @supplies(fault, report.node)),
    silent: @silent([fault]).map(name => SilentCustomer { name, cost: @silence_cost(name) }),
    found_broken: @nodes
      .map(node => node.name)
      .filter(name => @is_found_broken(name) and @supplies(fault, name)),
  }
}

fn diagnose(world: World) -> Diagnosis {
  tree = SupplyTree(world.nodes)
  silence = world.silence else return tree.diagnose(world.reports)
  tree.diagnose_with_silence(world.reports, silence)
}

fn check(world: World) {
  cheapest = world.cheapest()
  found = diagnose(world) catch ReportError(e) {
    :contradictory(pairs) = e else panic("every report is about a known node")
    expect cheapest.is_empty()
    check_contradictions(world, pairs)
    return
  }

  faults = found.suspects()
  expect cheapest.has(faults) and not world.is_nested(faults)
  expect world.cost(faults) is some(cost) and found.cost == cost
  expect found.cost_of_faults == world.cost_of_faults(faults)
  expect world.cost_of_doubts(faults) == found.cost_of_doubts
  expect found.cost_of_silence == world.cost_of_silence(faults)
  expect found.faults == faults.map(fault => world.describe(fault))
  expect found.doubted == world.doubted(faults)
  expect found.affected() == faults.flat_map(fault => world.describe(fault).customers)

  // Whatever is blamed is out in every cheapest explanation.
  expect cheapest.all(other => faults.all(fault => world.is_out(other, fault)))

  // Each outage report is explained or doubted, and only once.
  listed = found.doubted + found.faults.flat_map(fault => fault.explains)
  for report in world.reports_where(report => not report.is_working) {
    expect listed.count(each => each == report) == 1
  }

  // Each silent customer who's cut off is listed once, and just those who are listed are charged.
  silent = found.faults.flat_map(fault => fault.silent)
  expect silent.map(each => each.name).sorted() == world.silent(faults).sorted()
  expect silent.sum(each => i128(each.cost)) == found.cost_of_silence

  // A finding is never doubted, and its node is a fault unless it's always beneath another.
  for report in world.reports_where(report => report.is_found_broken) {
    expect not found.doubted.has(report)
    expect faults.has(report.node) == cheapest.any(other => {
      not world.is_out(other.filter(fault => fault != report.node), report.node)
    })
  }

  check_repairs(world, found)
  check_ties(world, found, cheapest.filter(other => not world.is_nested(other)))
}

fn check_repairs(world: World, found: Diagnosis) {
  names = world.nodes.map(node => node.name)
  faults = found.suspects()

  // No break is left unrepaired, and no crew is sent twice or for nothing.
  broken = names.filter(name => faults.has(name) or world.is_found_broken(name))
  expect found.repairs().sorted() == broken.sorted()

  // Each fault comes before the breaks beneath it.
  expect found.repairs() == faults.flat_map(fault => {
    [fault] + broken.filter(name => name != fault and world.supplies(fault, name))
  })
}

fn check_ties(world: World, found: Diagnosis, cheapest: [List<Text>]) {
  names = world.nodes.map(node => node.name)
  faults = found.suspects()
  alternatives =
    names.filter(name => not faults.has(name) and cheapest.any(other => other.has(name)))
  expect found.alternatives().sorted() == alternatives.sorted()

  // What a crew has seen is never put in question.
  named = found.ties.flat_map(tie => tie.faults + tie.alternatives)
  expect not named.any(name => world.is_found_broken(name))

  guessed = faults.filter(fault => not world.is_found_broken(fault))
  unsure = guessed.filter(fault => cheapest.any(other => not other.has(fault)))
  expect found.ties.flat_map(tie => tie.faults).sorted() == unsure.sorted()

  spared = names.filter(name => world.node(name).is_customer and not world.is_out(faults, name))
  at_risk = spared.filter(name => cheapest.any(other => world.is_out(other, name)))
  expect found.ties.flat_map(tie => tie.maybe_affected).sorted() == at_risk.sorted()

  // Each tie holds just what's beneath one of the highest alternatives. They come in the order of
  // each branch's first node.
  heads = alternatives
    .filter(name => not alternatives.any(upper => upper != name and world.supplies(upper, name)))
    .sorted_by(head => names.find_where(name => world.supplies(head, name)) else panic("no head"))
  ties = heads.map(head => Tie {
    alternatives: alternatives.filter(name => world.supplies(head, name)),
    faults: unsure.filter(name => world.supplies(head, name)),
    maybe_affected: at_risk.filter(name => world.supplies(head, name)),
  })

  expect found.ties == ties
  expect found.alternatives() == ties.flat_map(tie => tie.alternatives)

  for alternative in alternatives {
    kept = faults.filter(fault => not world.supplies(alternative, fault))
    expect world.cost(kept + [alternative]) == world.cost(faults)
  }
}

fn check_contradictions(world: World, pairs: [Contradiction]) {
  for pair in pairs {
    expect world.contradicts(world.reports[pair.outage.index], world.reports[pair.working.index])
    expect pairs.count(other => other == pair) == 1
  }

  contradicted = world.reports_where(report => {
    world.reports.any(other => world.contradicts(report, other) or world.contradicts(other, report))
  })

  expect Set.of(pairs.flat_map(pair => [pair.outage, pair.working])) == Set.of(contradicted)
}

test "agrees with trying every set of faults, on fixed worlds" {
  set_time_limit(120s)
  for seed in 0..3_000 { check(random_world(u64(seed), small_costs)) }
}

test "agrees with trying every set of faults, on generated worlds" (seed: u64) {
  check(random_world(seed, small_costs))
}

test "agrees with trying every set of faults, with costs of every size" {
  set_time_limit(120s)
  for seed in 0..1_240 {
    check(random_world(u64(seed), costs_around(1 << (seed % 62))))
  }
}

test "agrees with trying every set of faults, with generated costs" (seed: u64, costs: [Cost; 3]) {
  check(random_world(seed, costs))
}

fn check_with_silence(seed: u64, costs: [Cost]) {
  check(random_world(seed, costs).with_silence(seed, costs))
}

test "agrees with trying every set of faults, with silence counted" {
  set_time_limit(120s)
  for seed in 0..3_000 { check_with_silence(u64(seed), small_costs) }
}

test "agrees with trying every set of faults, with silence costs of every size" {
  set_time_limit(120s)
  for seed in 0..1_240 {
    check_with_silence(u64(seed), costs_around(1 << (seed % 62)))
  }
}

test "agrees with the model, with generated silence costs" (seed: u64, costs: [Cost; 3]) {
  check_with_silence(seed, costs)
}

fn check_with_findings(seed: u64, costs: [Cost]) {
  world = random_world(seed, costs).with_findings(seed)
  check(world)
  check(world.with_silence(seed, costs))
}

test "agrees with trying every set of faults, with nodes found broken" {
  set_time_limit(120s)
  for seed in 0..1_500 { check_with_findings(u64(seed), small_costs) }
}

test "agrees with the model, with findings and generated costs" (seed: u64, costs: [Cost; 3]) {
  check_with_findings(seed, costs)
}

test "a finding is a certain outage on a tree where its node costs nothing" (seed: u64) {
  world = random_world(seed, small_costs).with_findings(seed).with_silence(seed, small_costs)
  rebuilt = World {
    ..world,
    nodes: world.nodes.map(node => {
      if world.is_found_broken(node.name) { Node { ..node, failure_cost: 0 } } else { node }
    }),
    reports: world.reports.map(report => {
      if report.is_found_broken { certain_outage(report.node) } else { report }
    }),
  }

  expected = diagnose(rebuilt) catch ReportError(refusal) {
    expect diagnose(world) fails ReportError(same) and same == refusal
    return
  }

  // The only differences are that the faults list the found nodes, and the ties leave them out.
  faults = expected.faults.map(fault => {
    Fault { ..fault, found_broken: world.describe(fault.node).found_broken }
  })

  ties = expected.ties.map(tie => {
    Tie { ..tie, faults: tie.faults.filter(name => not world.is_found_broken(name)) }
  })

  expect diagnose(world) == Diagnosis { ..expected, faults, ties }
}

// Tries a working report of every strength about every node, at one place in the list.
fn check_working_reports(seed: u64, costs: [Cost]) {
  plain = random_world(seed, costs).with_silence(seed, costs)
  world = if seed % 2 == 0 { plain } else { plain.with_findings(seed) }
  before = diagnose(world) catch ReportError(_) { return }
  var rng = random.new(seed)
  at = rng.below(world.reports.size + 1)
  for node in world.nodes {
    for extra in costs.map(cost => working(node.name, cost)) + [certainly_working(node.name)] {
      reports = world.reports[..at] + [extra] + world.reports[at..]
      after = diagnose(World { ..world, reports }) catch ReportError(_) {
        expect world.reports.any(report => world.contradicts(report, extra))
        continue
      }

      expect after.affected().all(name => before.affected().has(name))
    }
  }
}

test "one more working report never adds an affected customer" {
  set_time_limit(120s)
  for seed in 0..1_000 { check_working_reports(u64(seed), small_costs) }
}

test "a working report adds nobody, with generated costs" (seed: u64, costs: [Cost; 3]) {
  check_working_reports(seed, costs)
}
