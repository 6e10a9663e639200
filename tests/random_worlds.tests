// Draws worlds that are small enough for the model.
import faultfinder { Cost, Exception, Node, Report, Silence, found_broken }
import random
import ./model { World }

// With these, ties and zeros are common.
pub const small_costs: List<Cost> = [0, 1, 2, 3, 4]

// Large costs that tie, or miss a tie by 1, and costs of different sizes side by side.
pub fn costs_around(unit: Cost) -> List<Cost> {
  [0, 1, 100, unit - 1, unit, unit, unit + 1, unit * 2, Int.max_value()]
}

pub type Kind = plain | silence | found_broken | silence_and_found_broken

// One seed gives the same nodes and the same ordinary reports for every kind.
pub fn random_world(kind: Kind, seed: u64, costs: [Cost]) -> World {
  plain = plain_world(seed, costs)
  match kind {
    :plain => plain
    :silence => with_silence(plain, seed, costs)
    :found_broken => with_found_broken(plain, seed)
    :silence_and_found_broken => with_silence(with_found_broken(plain, seed), seed, costs)
  }
}

// A forest of up to 7 nodes in any order, with each cost drawn from `costs`.
fn plain_world(seed: u64, costs: [Cost]) -> World {
  var rng = random.new(seed), nodes = List<Node>(), reports = List<Report>()
  size = 1 + rng.below(7)
  for n in 0..size {
    parent: Text? = if n == 0 or rng.below(8) == 0 { none } else { "n{rng.below(n)}" }
    nodes.push(Node {
      name: "n{n}",
      parent,
      failure_cost: costs[rng.below(costs.size)],
      is_customer: rng.below(3) > 0,
    })
  }

  rng.shuffle(edit nodes)
  for _ in 0..rng.below(9) {
    reports.push(Report {
      node: "n{rng.below(size)}",
      is_working: rng.below(3) == 0,
      doubt_cost: if rng.below(4) == 0 { :certain } else { :amount(costs[rng.below(costs.size)]) },
    })
  }

  World { nodes, reports }
}

// The same world, with a usual silence cost, and exceptions for some of its nodes in any order.
fn with_silence(world: World, seed: u64, costs: [Cost]) -> World {
  var rng = random.new(~seed), exceptions = List<Exception>()
  for node in world.nodes {
    if rng.below(3) == 0 {
      exceptions.push(Exception { node: node.name, cost: costs[rng.below(costs.size)] })
    }
  }

  rng.shuffle(edit exceptions)
  World { ..world, silence: Silence { usual_cost: costs[rng.below(costs.size)], exceptions } }
}

// The same world, with one to three reports that a node was found broken, anywhere in the list.
fn with_found_broken(world: World, seed: u64) -> World {
  var rng = random.new(seed +% (1 << 32)), reports = world.reports
  for _ in 0..=rng.below(3) {
    report = found_broken(world.nodes[rng.below(world.nodes.size)].name)
    reports.insert(rng.below(reports.size + 1), report)
  }

  World { ..world, reports }
}
