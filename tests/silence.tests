import faultfinder {
  Citation, Diagnosis, Exception, Report, Silence, SupplyTree, Tie, certain_outage,
  certainly_working, customer, equipment, exception, outage, source, working,
}
import ./helpers { feeder, is_clear, refusal, silent_by_fault, sum_of }

fn two_calls() -> List<Report> { [outage("Ada", 50), outage("Cleo", 50)] }

test "silence moves the blame down the tree, for one diagnosis only" {
  tree = feeder()
  diagnosis = tree.diagnose_with_silence(two_calls(), Silence { usual_cost: 4 })
  expect silent_by_fault(diagnosis) == ["east (Ben 4)", "west (Dev 4)"]
  expect diagnosis.affected() == ["Ada", "Ben", "Cleo", "Dev"]
  expect sum_of(diagnosis) == "48 = 40 + 0 + 8" and is_clear(diagnosis)

  plain = tree.diagnose(two_calls())
  expect silent_by_fault(plain) == ["feeder (Ben 0, Dev 0, Eve 0, Fay 0, Gus 0)"]
  expect sum_of(plain) == "30 = 30 + 0 + 0" and is_clear(plain)
}

test "an exception covers the customers beneath it" {
  silence = Silence { usual_cost: 4, exceptions: [exception("north", 0)] }
  diagnosis = feeder().diagnose_with_silence(two_calls(), silence)
  expect silent_by_fault(diagnosis) == ["feeder (Ben 4, Dev 4, Eve 0, Fay 0, Gus 0)"]
  expect sum_of(diagnosis) == "38 = 30 + 0 + 8" and is_clear(diagnosis)
}

test "the nearest exception counts, in either order, and ties go by the total" {
  given: List<Exception> = [exception("Gus", 10), exception("north", 0)]
  silence = Silence {
    usual_cost: 4,
    exceptions: if each(true, false) { given } else { given.reversed() },
  }

  diagnosis = feeder().diagnose_with_silence(two_calls(), silence)
  expect silent_by_fault(diagnosis) == ["east (Ben 4)", "west (Dev 4)"]
  expect sum_of(diagnosis) == "48 = 40 + 0 + 8" and diagnosis.doubted == []
  expect diagnosis.ties == [
    Tie {
      alternatives: ["feeder"],
      faults: ["east", "west"],
      maybe_affected: ["Eve", "Fay", "Gus"],
    },
  ]
}

test "a report that a customer is working doesn't get them cut off" {
  reports: List<Report> = [outage("Ada", 50)] + each(List<Report>(), [working("Ben", 2)])
  diagnosis = feeder().diagnose_with_silence(reports, Silence { usual_cost: 23 })
  expect silent_by_fault(diagnosis) == ["Ada ()"] and diagnosis.affected() == ["Ada"]
  expect sum_of(diagnosis) == "25 = 25 + 0 + 0" and is_clear(diagnosis)
}

test "a working report counts on top of a customer's silence, and ties go by the total" {
  reports = two_calls() + [working("Ben", 1), working("north", 0)]
  diagnosis = feeder().diagnose_with_silence(reports, Silence { usual_cost: 4 })
  expect silent_by_fault(diagnosis) == ["west (Dev 4)", "Ada ()"]
    and diagnosis.repairs() == ["west", "Ada"]
  expect sum_of(diagnosis) == "49 = 45 + 0 + 4" and diagnosis.doubted == []
  expect diagnosis.ties
    == [Tie { alternatives: ["east"], faults: ["Ada"], maybe_affected: ["Ben"] }]
}

test "an outage report that costs nothing ends a customer's silence, but a working one doesn't" {
  reports = [certain_outage("east"), outage("Ada", 0), working("Ben", 2)]
  diagnosis = feeder().diagnose_with_silence(reports, Silence { usual_cost: 4 })
  expect silent_by_fault(diagnosis) == ["east (Ben 4)"] and sum_of(diagnosis) == "26 = 20 + 2 + 4"
  expect diagnosis.doubted == [Citation { index: 2, node: "Ben" }] and diagnosis.ties == []

  plain = feeder().diagnose(reports)
  expect silent_by_fault(plain) == ["east (Ben 0)"] and sum_of(plain) == "22 = 20 + 2 + 0"
  expect plain.doubted == diagnosis.doubted and plain.ties == []
}

test "an outage report ends a customer's silence even beside a working one" {
  reports = [certain_outage("east"), outage("Ada", 1), working("Ada", 2), certain_outage("Ben")]
  diagnosis = feeder().diagnose_with_silence(reports, Silence { usual_cost: 4 })
  expect silent_by_fault(diagnosis) == ["east ()"] and sum_of(diagnosis) == "22 = 20 + 2 + 0"
}

test "an outage report that's doubted ends a customer's silence" {
  diagnosis = feeder().diagnose_with_silence([outage("Ada", 24)], Silence { usual_cost: 4 })
  expect diagnosis.faults == [] and diagnosis.doubted == [Citation { index: 0, node: "Ada" }]

  // East only ties because Ben's silence is the only one that it pays for.
  expect diagnosis.ties == [Tie { alternatives: ["east"], maybe_affected: ["Ada", "Ben"] }]
}

test "silence never overrules a certain report, however much it costs" {
  most = 9223372036854775807
  diagnosis =
    feeder().diagnose_with_silence([certain_outage("north")], Silence { usual_cost: most })
  expect silent_by_fault(diagnosis) == ["north (Eve {most}, Fay {most}, Gus {most})"]
  expect diagnosis.faults[0].explains == [Citation { index: 0, node: "north" }]
  expect sum_of(diagnosis) == "27670116110564327441 = 20 + 0 + 27670116110564327421"
  expect is_clear(diagnosis)
}

test "a customer who is the fault pays for their own silence" {
  tree =
    SupplyTree([source("plant", 60), customer("shop", "plant", 10), customer("flat", "shop", 15)])
  diagnosis = tree.diagnose_with_silence([outage("flat", 50)], Silence { usual_cost: 4 })
  expect silent_by_fault(diagnosis) == ["shop (shop 4)"]
    and diagnosis.affected() == ["shop", "flat"]
  expect sum_of(diagnosis) == "14 = 10 + 0 + 4" and is_clear(diagnosis)
}

test "silent customers come in the order of the nodes, and a report above them ends nothing" {
  tree = SupplyTree([
    customer("attic", "flat", 9),
    equipment("meter", "shop", 9),
    customer("flat", "shop", 9),
    customer("shop", "plant", 9),
    source("plant", 60),
  ])

  diagnosis = tree.diagnose_with_silence([certain_outage("shop")], Silence { usual_cost: 2 })
  expect silent_by_fault(diagnosis) == ["shop (attic 2, flat 2)"]
    and sum_of(diagnosis) == "13 = 9 + 0 + 4"
}

test "a report about a customer doesn't stop their exception from reaching those beneath" {
  tree =
    SupplyTree([source("plant", 60), customer("shop", "plant", 10), customer("flat", "shop", 15)])
  silence = Silence { usual_cost: 4, exceptions: [exception("shop", 7)] }
  expect silent_by_fault(tree.diagnose_with_silence([outage("shop", 50)], silence))
    == ["shop (flat 7)"]
}

test "an exception about a customer who called changes nothing" {
  calls = [outage("Ada", 50)]
  silence = Silence { usual_cost: 4, exceptions: [exception("Ada", 1_000)] }
  diagnosis = feeder().diagnose_with_silence(calls, silence)
  expect silent_by_fault(diagnosis) == ["east (Ben 4)"]
  expect sum_of(diagnosis) == "24 = 20 + 0 + 4" and is_clear(diagnosis)
  expect diagnosis == feeder().diagnose_with_silence(calls, Silence { usual_cost: 4 })
}

test "an exception at one source doesn't reach the customers of another" {
  tree = SupplyTree(feeder().nodes + [source("well", 10), customer("Hal", "well", 25)])
  silence = Silence { usual_cost: 1, exceptions: [exception("feeder", 9)] }
  diagnosis = tree.diagnose_with_silence([certain_outage("well"), certain_outage("west")], silence)
  expect silent_by_fault(diagnosis) == ["west (Cleo 9, Dev 9)", "well (Hal 1)"]
  expect sum_of(diagnosis) == "49 = 30 + 0 + 19" and is_clear(diagnosis)
}

// Diagnoses the reports with an exception at each of the nodes that are named.
fn with_exceptions(reports: [Report], names: [Str]) -> Diagnosis {
  silence = Silence { usual_cost: 0, exceptions: names.map(name => exception(name, 1)) }
  feeder().diagnose_with_silence(reports, silence)
}

test "the first exception that's repeated or unknown is refused" {
  expect refusal(() => with_exceptions([], ["north", "north", "south"]))
    == "exception 1 repeats north"
  expect refusal(() => with_exceptions([], ["north", "south"]))
    == "exception 1 is about south, which isn't in the tree"
  expect refusal(() => with_exceptions([], ["south", "south"]))
    == "exception 0 is about south, which isn't in the tree"
  expect refusal(() => with_exceptions([], ["north", "Gus", "feeder"])) == "accepted"
}

test "exceptions are checked before reports" {
  expect refusal(() => with_exceptions([outage("Zed", 1)], ["north", "south"]))
    == "exception 1 is about south, which isn't in the tree"
  expect refusal(() => with_exceptions([outage("Zed", 1)], ["north"]))
    == "report 0 is about Zed, which isn't in the tree"

  contradictory = [certain_outage("east"), certainly_working("Ada")]
  expect refusal(() => with_exceptions(contradictory, ["north", "north"]))
    == "exception 1 repeats north"
}
