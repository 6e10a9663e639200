import ./problem { Cost, Link }

// Node 0 supplies 1 and 3, and node 1 supplies 2. Node 4 is another source.
fn conflicts_among(reports: [Evidence]) -> List<Conflict> {
  parents: List<Size?> = [none, 0, 1, 0, none]
  links = parents.map(parent => Link { parent, failure_cost: 1 })
  silence_costs = List<Cost>.filled(links.size, 0)
  unmarked = List.filled(links.size, false)
  problem = Problem {
    links,
    reports,
    silence_costs,
    is_silent: unmarked,
    is_found_broken: unmarked,
  }

  conflicts(problem, Certainties.of(problem))
}

fn out(node: Size) -> Evidence { Evidence { node, is_working: false, doubt_cost: :certain } }
fn works(node: Size) -> Evidence { Evidence { node, is_working: true, doubt_cost: :certain } }

test "a node can't be out while it, or one beneath it, works" {
  expect conflicts_among([out(0), works(each(0, 1, 2, 3))]) == [Conflict { outage: 0, working: 1 }]
}

test "a node can be out while one above it or beside it works" {
  expect conflicts_among([out(1), works(each(0, 3, 4))]) == []
}

test "a report that can be doubted contradicts nothing" {
  expect conflicts_among([Evidence { ..out(0), doubt_cost: :amount(5) }, works(2)]) == []
  expect conflicts_among([out(0), Evidence { ..works(2), doubt_cost: :amount(5) }]) == []
}

test "every contradicted report is named, and no other" {
  expect conflicts_among([out(0), out(1), out(4), works(2), works(3)])
    == [Conflict { outage: 0, working: 4 }, Conflict { outage: 1, working: 3 }]
}
