// Infers which nodes of a supply tree have failed, from reports of what is and isn't working.
//
// This file has the calls that diagnose, and what's proved of them. The public records are in
// records/, and the steps from the caller's names to core/ and back are in steps/. The claims
// are written in the terms of terms.stet, and the lemmas that prove them are in proofs/.

pub module

import ./core/certainty { Certainties }
import ./core/order
import ./core/problem { Evidence, Link, Problem }
import ./core/solver { Solution }

part records/inputs, records/diagnosis, records/errors
part steps/building, steps/posing, steps/gathering
part terms
part proofs/lists, proofs/supplies, proofs/separate_faults
part proofs/building, proofs/numbering, proofs/solution, proofs/alternatives
part proofs/gathering, proofs/ties, proofs/flat_lists
part proofs/silence, proofs/found_broken, proofs/working_reports

// Diagnoses from the reports alone, as if every silence cost were 0.
pub fn SupplyTree.diagnose(self, reports: [Report]) -> Diagnosis fails ReportError {
  claim terminates
  claim never panics

  // It has the same answers and the same refusals as that call, so that call's claims hold of it.
  claim if succeeds {
    result == @diagnose_with_silence(reports, Silence { usual_cost: 0 })
  }

  claim if fails ReportError(error) {
    @diagnose_with_silence(reports, Silence { usual_cost: 0 }) fails ReportError(same)
      and same == error
  }

  @diagnose_with_silence(reports, Silence { usual_cost: 0 }) catch SilenceError(_) {
    panic("only an exception can be refused, and there are none")
  }
}

// Returns the cheapest explanation that overrules no certain report. Of several that cost the same,
// it's the one that cuts off the least.
pub fn SupplyTree.diagnose_with_silence(self, reports: [Report], silence: Silence) -> Diagnosis
    fails SilenceError | ReportError {
  claim terminates
  claim never panics

  // --- Refusals ---

  // The exceptions are checked first, and the first that's unknown or repeated is named.
  claim (fails SilenceError(_)) == not @accepts(silence.exceptions)
  claim if fails SilenceError(error) { @is_first_wrong(silence.exceptions, error) }

  // Otherwise it's refused just if a report's node is unknown, or certain reports contradict each
  // other.
  claim if fails ReportError(error) {
    match error {
      :unknown_node(report) => @is_first_unknown(reports, report)
      :contradictory(pairs) => pairs.size > 0
        and @lists_contradictions(reports, pairs)
        and every report in reports { has_node(@nodes, report.node) }
    }
  }

  claim if succeeds {
    every report in reports {
      has_node(@nodes, report.node) and every other in reports { not @contradict(report, other) }
    }
  }

  // Nobody is denied an answer that exists. Every explanation would overrule a certain report.
  claim if fails ReportError(error) {
    error is :unknown_node(_) or every faults: List<Text> { not @allows(reports, faults) }
  }

  // --- The cheapest explanation ---

  // No certain report is overruled, and no explanation that honors them costs less.
  claim if succeeds {
    @is_cheapest(reports, silence, result.suspects())
      and result.cost == @cost(reports, silence, result.suspects())
  }

  // Each part of the cost is true, and they add up to it. Of the faults, just those that were found
  // broken are let off.
  claim if succeeds {
    result.cost_of_faults == @cost_of_faults(reports, result.suspects())
      and result.cost_of_doubts == @cost_of_doubts(reports, result.suspects())
      and result.cost_of_silence == @cost_of_silence(reports, silence, result.suspects())
      and result.cost == result.cost_of_faults + result.cost_of_doubts + result.cost_of_silence
  }

  // --- Faults and reports ---

  // The faults are nodes of the tree, once each and in order, and none is beneath another.
  claim if succeeds {
    result.suspects() == names_where(@nodes, node => result.suspects().has(node.name))
      and every fault in result.suspects() { @is_highest(result.suspects(), fault) }
  }

  // Each fault lists just its own customers and outage reports.
  claim if succeeds {
    every fault in result.faults {
      fault.customers == @customers_of(fault.node, @nodes) and @lists_outages(reports, fault)
    }
  }

  // Just the overruled reports are doubted.
  claim if succeeds {
    cites_just(result.doubted, reports, report => @overrules(result.suspects(), report))
  }

  // No call is lost. Each outage report is either explained or doubted, and never both.
  claim if succeeds {
    every index, report in reports {
      report.is_working
        or cites(result.doubted, index)
          != any fault in result.faults { cites(fault.explains, index) }
    }
  }

  // --- Silence ---

  // Each fault lists just its own silent customers, with their costs.
  claim if succeeds {
    every fault in result.faults { @lists_silent(reports, silence, fault) }
  }

  // Nobody is rung twice or missed, and nobody who's reported out or has a supply is rung.
  claim if succeeds {
    listed = result.faults.flat_map(fault => fault.silent.map(each => each.name))
    names_once(@nodes, listed) and every node in @nodes {
      listed.has(node.name) == (is_silent(reports, node) and @is_out(result.suspects(), node.name))
    }
  }

  // Nothing is charged for silence but what's listed.
  claim if succeeds {
    result.cost_of_silence == result.faults.sum(fault => fault.silent.sum(each => each.cost))
  }

  // --- Nodes that were found broken ---

  // A report that a node was found broken is never doubted, and a fault at or above it cites it.
  claim if succeeds {
    every index, report in reports {
      if report.is_found_broken {
        not cites(result.doubted, index) and any fault in result.faults {
          @supplies(fault.node, report.node) and cites(fault.explains, index)
        }
      }
    }
  }

  // A node that was found broken isn't a suspect only if every cheapest explanation has a fault
  // above it.
  claim if succeeds {
    every other: List<Text> {
      if @is_cheapest(reports, silence, other) {
        @blames_found_broken(reports, result.suspects(), other)
      }
    }
  }

  // Each fault lists just the nodes at it or beneath it that were found broken.
  claim if succeeds {
    every fault in result.faults {
      fault.found_broken == @found_broken_under(reports, fault.node, @nodes)
    }
  }

  // No broken node is left unrepaired, and no crew is sent twice or for nothing.
  claim if succeeds {
    names_once(@nodes, result.repairs()) and every node in @nodes {
      result.repairs().has(node.name)
        == (result.suspects().has(node.name) or was_found_broken(reports, node.name))
    }
  }

  // No tie puts in question a node that was found broken.
  claim if succeeds {
    every tie in result.ties {
      every name in tie.faults + tie.alternatives { not was_found_broken(reports, name) }
    }
  }

  // --- Ties ---

  // The ties hold just the nodes that it would be as cheap to blame, branch by branch.
  claim if succeeds {
    @lists_ties(
      reports,
      result.suspects(),
      @alternatives_to(reports, silence, result.suspects()),
      result.ties,
    ) and @are_in_order(result.ties)
  }

  // Any other cheapest explanation cuts off at least as much, and its highest faults are all
  // listed.
  claim if succeeds {
    alternatives = @alternatives_to(reports, silence, result.suspects())
    every other: List<Text> {
      if @is_cheapest(reports, silence, other) {
        @differs_only_in_ties(result.suspects(), alternatives, other)
      }
    }
  }

  // --- The flat lists ---

  // Of the tree's nodes, the flat lists have just the cut-off customers and the alternatives.
  claim if succeeds {
    every node in @nodes {
      result.affected().has(node.name)
          == (node.is_customer and @is_out(result.suspects(), node.name))
        and result.alternatives().has(node.name)
          == @is_alternative(reports, silence, result.suspects(), node.name)
    }
  }

  // They have no other names, and no repeats.
  claim if succeeds {
    names_once(@nodes, result.affected()) and names_once(@nodes, result.alternatives())
  }

  // --- The steps ---

  problem = @pose(reports, silence)
  certain = @certainties(reports, problem)
  solution = solver.solve(problem, certain)
  proof solution_agrees(self, reports, silence, problem, solution)
  diagnosis = Diagnosis {
    cost: solution.cost,
    cost_of_faults: solution.cost_of_faults,
    cost_of_doubts: solution.cost_of_doubts,
    cost_of_silence: solution.cost_of_silence,
    faults: @faults_in(solution, reports, problem),
    doubted: solution.doubted.map(index => cite(reports, index)),
    ties: @ties_in(solution, reports, problem),
  }

  proof faults_agree(self, reports, silence, problem, diagnosis.faults)
  proof silent_lists_agree(self, reports, silence, diagnosis.faults)
  proof no_outage_is_lost(self, reports, diagnosis)
  proof found_broken_agree(self, reports, silence, diagnosis)
  proof flat_lists_agree(self, reports, silence, diagnosis)
  diagnosis
}

// One more report that a node is working, anywhere in the list, never adds an affected customer.
pub proof fn working_report_adds_nobody(
  tree: SupplyTree,
  fewer: [Report],
  more: [Report],
  extra: Size,
  silence: Silence,
) {
  require extra < more.size, more[extra].is_working, fewer == more.without(extra)
  claim if tree.diagnose_with_silence(fewer, silence) returns before
      and tree.diagnose_with_silence(more, silence) returns after {
    every name in after.affected() { before.affected().has(name) }
  }

  if tree.diagnose_with_silence(fewer, silence) returns before
      and tree.diagnose_with_silence(more, silence) returns after {
    working_report_cuts_off_no_more(
      tree,
      fewer,
      more,
      extra,
      silence,
      before.suspects(),
      after.suspects(),
    )
  }
}
