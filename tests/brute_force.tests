// Checks that the package agrees with trying every set of faults, on every kind of random world.
import faultfinder { Cost }
import ./model_checks { check_against_model }
import ./random_worlds { Kind, costs_around, random_world, small_costs }

fn check_every_kind(seed: u64, costs: [Cost]) {
  for kind in Kind.all { check_against_model(random_world(kind, seed, costs)) }
}

test "agrees with the model on fixed worlds" {
  set_time_limit(120s)
  for seed in 0..3_000 { check_every_kind(u64(seed), small_costs) }
}

test "agrees with the model on fixed worlds with costs of every size" {
  set_time_limit(120s)
  for seed in 0..1_240 { check_every_kind(u64(seed), costs_around(1 << (seed % 62))) }
}

test "agrees with the model on generated worlds" (seed: u64) { check_every_kind(seed, small_costs) }

test "agrees with the model on generated worlds with generated costs" (
  seed: u64,
  costs: [Cost; 3],
) {
  check_every_kind(seed, costs)
}
