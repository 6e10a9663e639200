// Compares all of the package's answer for one world, or its refusal, with the model.
import faultfinder { Contradiction, Diagnosis, ReportError, SupplyTree, Tie }
import ./model { World }

pub fn diagnose(world: World) -> Diagnosis {
  tree = SupplyTree(world.nodes)
  silence = world.silence else return tree.diagnose(world.reports)
  tree.diagnose_with_silence(world.reports, silence)
}

pub fn check_against_model(world: World) {
  cheapest = world.cheapest()
  diagnosis = diagnose(world) catch ReportError(e) {
    :contradictory(pairs) = e else panic("every report is about a known node")
    expect cheapest.is_empty()
    check_contradictions(world, pairs)
    return
  }

  faults = diagnosis.suspects()
  expect cheapest.has(faults) and not world.is_nested(faults)
  expect world.cost(faults) is some(cost) and diagnosis.cost == cost
  expect diagnosis.cost_of_faults == world.cost_of_faults(faults)
  expect world.cost_of_doubts(faults) == diagnosis.cost_of_doubts
  expect diagnosis.cost_of_silence == world.cost_of_silence(faults)
  expect diagnosis.faults == faults.map(fault => world.describe(fault))
  expect diagnosis.doubted == world.doubted(faults)
  expect diagnosis.affected() == faults.flat_map(fault => world.describe(fault).customers)

  // Whatever is blamed is out in every cheapest explanation.
  expect cheapest.all(other => faults.all(fault => world.is_out(other, fault)))

  // Each outage report is explained or doubted, and only once.
  listed = diagnosis.doubted + diagnosis.faults.flat_map(fault => fault.explains)
  for report in world.reports_where(report => not report.is_working) {
    expect listed.count(each => each == report) == 1
  }

  // Each silent customer who's cut off is listed once, and just those who are listed are charged.
  silent = diagnosis.faults.flat_map(fault => fault.silent)
  expect silent.map(each => each.name).sorted() == world.silent(faults).sorted()
  expect silent.sum(each => i128(each.cost)) == diagnosis.cost_of_silence

  // A node that was found broken is never in doubt, and is a fault unless it's always beneath one.
  for report in world.reports_where(report => report.is_found_broken) {
    expect not diagnosis.doubted.has(report)
    expect faults.has(report.node) == cheapest.any(other => {
      not world.is_out(other.filter(fault => fault != report.node), report.node)
    })
  }

  check_repairs(world, diagnosis)
  check_ties(world, diagnosis, cheapest.filter(other => not world.is_nested(other)))
}

fn check_repairs(world: World, diagnosis: Diagnosis) {
  names = world.nodes.map(node => node.name)
  faults = diagnosis.suspects()

  // No broken node is left unrepaired, and no crew is sent twice or for nothing.
  broken = names.filter(name => faults.has(name) or world.is_found_broken(name))
  expect diagnosis.repairs().sorted() == broken.sorted()

  // Each fault comes before the nodes that were found broken beneath it.
  expect diagnosis.repairs() == faults.flat_map(fault => {
    [fault] + broken.filter(name => name != fault and world.supplies(fault, name))
  })
}

fn check_ties(world: World, diagnosis: Diagnosis, cheapest: [List<Text>]) {
  names = world.nodes.map(node => node.name)
  faults = diagnosis.suspects()
  alternatives =
    names.filter(name => not faults.has(name) and cheapest.any(other => other.has(name)))
  expect diagnosis.alternatives().sorted() == alternatives.sorted()

  // No tie puts in question a node that was found broken.
  named = diagnosis.ties.flat_map(tie => tie.faults + tie.alternatives)
  expect not named.any(name => world.is_found_broken(name))

  guessed = faults.filter(fault => not world.is_found_broken(fault))
  unsure = guessed.filter(fault => cheapest.any(other => not other.has(fault)))
  expect diagnosis.ties.flat_map(tie => tie.faults).sorted() == unsure.sorted()

  spared = names.filter(name => world.node(name).is_customer and not world.is_out(faults, name))
  at_risk = spared.filter(name => cheapest.any(other => world.is_out(other, name)))
  expect diagnosis.ties.flat_map(tie => tie.maybe_affected).sorted() == at_risk.sorted()

  // Each tie holds just what's beneath one of the highest alternatives. They come in the order of
  // each branch's first node.
  heads = alternatives
    .filter(name => not alternatives.any(upper => upper != name and world.supplies(upper, name)))
    .sorted_by(head => names.find_where(name => world.supplies(head, name)) else panic("no head"))
  ties = heads.map(head => Tie {
    alternatives: alternatives.filter(name => world.supplies(head, name)),
    faults: unsure.filter(name => world.supplies(head, name)),
    maybe_affected: at_risk.filter(name => world.supplies(head, name)),
  })

  expect diagnosis.ties == ties
  expect diagnosis.alternatives() == ties.flat_map(tie => tie.alternatives)

  for alternative in alternatives {
    kept = faults.filter(fault => not world.supplies(alternative, fault))
    expect world.cost(kept + [alternative]) == world.cost(faults)
  }
}

fn check_contradictions(world: World, pairs: [Contradiction]) {
  for pair in pairs {
    expect world.contradicts(world.reports[pair.outage.index], world.reports[pair.working.index])
    expect pairs.count(other => other == pair) == 1
  }

  contradicted = world.reports_where(report => {
    world.reports.any(other => world.contradicts(report, other) or world.contradicts(other, report))
  })

  expect Set.of(pairs.flat_map(pair => [pair.outage, pair.working])) == Set.of(contradicted)
}
