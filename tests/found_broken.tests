import faultfinder {
  Citation, Contradiction, Report, ReportError, Silence, SilentCustomer, Tie, certain_outage,
  certainly_working, exception, found_broken, outage, working,
}
import sim
import tasks
import ./helpers { explained_by_fault, feeder, is_clear, refusal, silent_by_fault, sum_of }

test "a node that was found broken costs nothing, for one diagnosis only" {
  tree = feeder()
  calls: List<Report> = [outage("Ada", 50), outage("Cleo", 50)]
  diagnosis = tree.diagnose(calls + [found_broken("east")])
  expect explained_by_fault(diagnosis) == ["east [0, 2]", "west [1]"]
  expect sum_of(diagnosis) == "20 = 20 + 0 + 0" and is_clear(diagnosis)

  later = tree.diagnose(calls + [certain_outage("east")])
  expect explained_by_fault(later) == ["feeder [0, 1, 2]"]
  expect sum_of(later) == "30 = 30 + 0 + 0" and is_clear(later)
}

test "the silent customers beneath a node that was found broken are charged and listed" {
  diagnosis = feeder().diagnose_with_silence([found_broken("north")], Silence { usual_cost: 4 })
  expect explained_by_fault(diagnosis) == ["north [0]"]
  expect diagnosis.faults[0].silent
    == ["Eve", "Fay", "Gus"].map(name => SilentCustomer { name, cost: 4 })
  expect sum_of(diagnosis) == "12 = 0 + 0 + 12" and is_clear(diagnosis)
}

test "a crew's report outweighs a working report, and lets no other node off" {
  diagnosis = feeder().diagnose([found_broken("east"), working("Ben", 100), outage("Cleo", 10)])
  expect explained_by_fault(diagnosis) == ["east [0]"] and diagnosis.affected() == ["Ada", "Ben"]
  expect diagnosis.doubted
    == [Citation { index: 1, node: "Ben" }, Citation { index: 2, node: "Cleo" }]
  expect sum_of(diagnosis) == "110 = 0 + 110 + 0" and diagnosis.ties == []
}

test "two crews who find one customer broken are both cited, and end their silence" {
  reports = [found_broken("Gus"), found_broken("Gus")]
  diagnosis = feeder().diagnose_with_silence(reports, Silence { usual_cost: 4 })
  expect explained_by_fault(diagnosis) == ["Gus [0, 1]"] and diagnosis.faults[0].silent == []
  expect sum_of(diagnosis) == "0 = 0 + 0 + 0" and is_clear(diagnosis)
}

test "a customer who was found broken isn't silent, even beside a working report" {
  reports = [found_broken("Ada"), working("Ada", 7)]
  diagnosis = feeder().diagnose_with_silence(reports, Silence { usual_cost: 4 })
  expect silent_by_fault(diagnosis) == ["Ada ()"] and diagnosis.repairs() == ["Ada"]
  expect diagnosis.doubted == [Citation { index: 1, node: "Ada" }] and diagnosis.ties == []
  expect sum_of(diagnosis) == "7 = 0 + 7 + 0"
}

test "faults that were found broken come in the order of the nodes" {
  diagnosis = feeder().diagnose([found_broken("west"), found_broken("east")])
  expect explained_by_fault(diagnosis) == ["east [1]", "west [0]"]
  expect sum_of(diagnosis) == "0 = 0 + 0 + 0" and is_clear(diagnosis)
}

test "another branch can still have a tie" {
  diagnosis = feeder().diagnose([found_broken("east"), outage("Cleo", 20)])
  expect explained_by_fault(diagnosis) == ["east [0]"]
  expect diagnosis.doubted == [Citation { index: 1, node: "Cleo" }]
  expect sum_of(diagnosis) == "20 = 0 + 20 + 0"
  expect diagnosis.ties == [Tie { alternatives: ["west"], maybe_affected: ["Cleo", "Dev"] }]
}

test "a crew's report contradicts a certain working report at or beneath its node, but not above" {
  node = each("Ada", "east")
  pair = Contradiction {
    outage: Citation { index: 0, node: "east" },
    working: Citation { index: 1, node },
  }

  expect feeder()
    .diagnose([found_broken("east"), certainly_working(node)]) fails ReportError.contradictory([
      pair,
    ])

  diagnosis = feeder().diagnose([found_broken("east"), certainly_working("feeder")])
  expect explained_by_fault(diagnosis) == ["east [0]"]
  expect sum_of(diagnosis) == "0 = 0 + 0 + 0" and is_clear(diagnosis)
}

test "a contradiction with a node that was found broken is worded as for a certain outage" {
  reports = [outage("Cleo", 50), found_broken("east"), certainly_working("Ada")]
  expect refusal(() => feeder().diagnose(reports))
    == "report 1 is certain that east is out, but report 2 is certain that Ada is working"
}

test "a report that an unknown node was found broken is refused" {
  expect feeder()
    .diagnose([outage("Ada", 50), found_broken("south")]) fails ReportError.unknown_node(Citation {
      index: 1,
      node: "south",
    })
}

test "a record can't say that a node was found broken, and also be working or open to doubt" {
  sim.allow_panics(1)
  report = each(certainly_working("east"), working("east", 5), outage("east", 5), outage("east", 0))
  expect tasks.isolated(() => Report { ..report, is_found_broken: true }) fails tasks.StopReport {
    reason: :panic,
    ..,
  }
}

// No suspected fault lies beneath another, so in these the higher one lists the lower one.

test "a node that was found broken gives way to one above it that's found broken or certainly out" {
  both = feeder().diagnose([found_broken("east"), found_broken("feeder")])
  expect explained_by_fault(both) == ["feeder [0, 1]"]
  expect sum_of(both) == "0 = 0 + 0 + 0" and is_clear(both)

  out = feeder().diagnose([found_broken("east"), certain_outage("feeder")])
  expect explained_by_fault(out) == ["feeder [0, 1]"]
  expect sum_of(out) == "30 = 30 + 0 + 0" and is_clear(out)
}

test "a node that was found broken gives way to a cheaper fault above it" {
  diagnosis = feeder().diagnose([found_broken("east"), outage("Cleo", 50), outage("Eve", 50)])
  expect explained_by_fault(diagnosis) == ["feeder [0, 1, 2]"]
  expect sum_of(diagnosis) == "30 = 30 + 0 + 0" and is_clear(diagnosis)
}

test "a node that was found broken beneath a fault is listed, and is among the repairs" {
  diagnosis = feeder().diagnose([found_broken("Ada"), outage("Ben", 50)])
  expect explained_by_fault(diagnosis) == ["east [0, 1]"]
    and diagnosis.faults[0].found_broken == ["Ada"]
  expect diagnosis.repairs() == ["east", "Ada"]
  expect sum_of(diagnosis) == "20 = 20 + 0 + 0" and is_clear(diagnosis)
}

test "the repairs go fault by fault, each before the nodes that were found broken beneath it" {
  reports = [found_broken("Gus"), found_broken("Ada"), outage("Eve", 50), outage("Ben", 50)]
  silence = Silence { usual_cost: 4, exceptions: [exception("west", 10)] }
  diagnosis = feeder().diagnose_with_silence(reports, silence)
  expect explained_by_fault(diagnosis) == ["east [1, 3]", "north [0, 2]"]
  expect silent_by_fault(diagnosis) == ["east ()", "north (Fay 4)"]
  expect diagnosis.faults[0].found_broken == ["Ada"] and diagnosis.faults[1].found_broken == ["Gus"]
  expect diagnosis.repairs() == ["east", "Ada", "north", "Gus"]
  expect sum_of(diagnosis) == "44 = 40 + 0 + 4" and is_clear(diagnosis)
}

test "a fault lists what was found broken once each and in order, and is repaired once itself" {
  diagnosis = feeder().diagnose(["Gus", "feeder", "east", "Gus"].map(name => found_broken(name)))
  expect explained_by_fault(diagnosis) == ["feeder [0, 1, 2, 3]"]
  expect diagnosis.faults[0].found_broken == ["feeder", "east", "Gus"]
  expect diagnosis.repairs() == ["feeder", "east", "Gus"]
  expect sum_of(diagnosis) == "0 = 0 + 0 + 0" and is_clear(diagnosis)
}

test "a higher node that only ties doesn't replace one found broken, or put it in question" {
  diagnosis = feeder().diagnose([found_broken("east"), outage("Cleo", 50), outage("Eve", 10)])
  expect explained_by_fault(diagnosis) == ["east [0]", "west [1]"]
    and sum_of(diagnosis) == "30 = 20 + 10 + 0"
  expect diagnosis.faults[0].found_broken == ["east"] and diagnosis.faults[1].found_broken == []
  expect diagnosis.repairs() == ["east", "west"]
  expect diagnosis.doubted == [Citation { index: 2, node: "Eve" }]
  expect diagnosis.ties
    == [Tie { alternatives: ["feeder"], faults: ["west"], maybe_affected: ["Eve", "Fay", "Gus"] }]
}

test "a tie is still given if its only fault was found broken" {
  diagnosis = feeder().diagnose([found_broken("Ada"), outage("Ben", 20)])
  expect explained_by_fault(diagnosis) == ["Ada [0]"] and sum_of(diagnosis) == "20 = 0 + 20 + 0"
  expect diagnosis.faults[0].found_broken == ["Ada"] and diagnosis.repairs() == ["Ada"]
  expect diagnosis.doubted == [Citation { index: 1, node: "Ben" }]
  expect diagnosis.ties == [Tie { alternatives: ["east"], maybe_affected: ["Ben"] }]
}

test "a tie can put a fault in question, but not the node that was found broken beneath it" {
  diagnosis = feeder().diagnose([found_broken("Ada"), outage("Ben", 50), outage("Cleo", 10)])
  expect diagnosis.suspects() == ["east"] and diagnosis.faults[0].found_broken == ["Ada"]
  expect diagnosis.repairs() == ["east", "Ada"] and sum_of(diagnosis) == "30 = 20 + 10 + 0"
  expect diagnosis.doubted == [Citation { index: 2, node: "Cleo" }]

  maybe_affected: List<Text> = ["Cleo", "Dev", "Eve", "Fay", "Gus"]
  expect diagnosis.ties == [Tie { alternatives: ["feeder"], faults: ["east"], maybe_affected }]
}
