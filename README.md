# faultfinder
faultfinder is a Stet package that infers which nodes of a supply tree have failed, from scattered
reports of what is and isn't working. It suits water, power or data, where one broken node cuts off
all that's beneath it, only a few customers call, and some of them are mistaken.

You give a cost for believing that each node has failed, and a cost for doubting each report. It
finds the cheapest explanation, and tells you what to repair, who is probably affected, and which
other nodes would explain the reports equally well.

## Using it
Add this folder to your program with `stet add DIR local/faultfinder`. Then put this in
src/main.stet, and run it with `stet run src/main.stet`.

```stet
import local/faultfinder { SupplyTree, customer, equipment, found_broken, outage, source, working }

fn main() {
  tree = SupplyTree([
    source("plant", 60),  // Each number is the cost of believing that the node has failed.
    equipment("main", "plant", 20),
    equipment("valve", "main", 20),
    customer("Ada", "valve", 30),
    customer("Ben", "valve", 30),
    customer("Cleo", "valve", 30),
    customer("Dev", "plant", 30),
  ])

  // Each number is the cost of doubting the report.
  calls = [outage("Ada", 40), outage("Ben", 40), working("Cleo", 5)]
  diagnosis = tree.diagnose(calls)
  Console.print(diagnosis.repairs().join(", "))                   // valve
  Console.print(diagnosis.affected().join(", "))                  // Ada, Ben, Cleo
  Console.print(diagnosis.alternatives().join(", "))              // main
  for report in diagnosis.doubted { Console.print(report.node) }  // Cleo

  // A crew sees that Ada's own pipe has burst, but that doesn't explain Ben's call.
  later = tree.diagnose(calls + [found_broken("Ada")])
  Console.print(later.suspects().join(", "))  // valve
  Console.print(later.repairs().join(", "))   // valve, Ada
}
```

**Send your crews by `repairs()`.** It has the suspected faults and every node that a crew found
broken, while `suspects()` leaves out a broken node that's beneath another fault. Look at
`alternatives()` first, since the reports point to those nodes just as well.

**Count silence if customers who are cut off would probably have called by now.** With `diagnose`,
it costs nothing to cut off someone who has said nothing, so a few scattered calls can put the blame
high in the tree. [`diagnose_with_silence`](#counting-silence) charges for each of them.

[demo/main.stet](demo/main.stet) is a longer program, which `stet run demo/main.stet` runs.

## What you give
**The tree** is a list of `source`, `equipment` and `customer` nodes, or of `Node` records, in any
order and under any number of sources. Build it once, and diagnose as often as you like. Time and
memory grow in line with the input, however deep the tree is, and a million nodes take about a
second.

**A report** can be about any node. Reports are named by their index in your list, from 0.

| Report | What it says |
|-|-|
| `outage(node, cost)` | The node has no supply, because it or a node above it has failed. |
| `working(node, cost)` | The node has a supply. |
| `certain_outage(node)`, `certainly_working(node)` | These say the same, and are never doubted. |
| `found_broken(node)` | A crew saw that the node itself has failed. This is a certain outage, and the node's own failure cost counts as 0 in that diagnosis. |

In a `Report` record made from your own table, `doubt_cost` is `:amount(cost)` or `:certain`. You
can leave out `is_found_broken`, and it's a panic to set it on anything but a certain outage.

**Costs** are Ints from 0 up, in any unit. A negative one is a panic, so check a number from outside
with `Cost.of(n)`. If a node fails, or a report is wrong, with a chance `p` of at most a half,
`10 * ln((1 - p) / p)` rounded is a good cost: 22 for one in ten, and 69 for one in a thousand. The
cheapest explanation is then about the likeliest.

**Drop repeated and stale reports yourself,** since reports have no sender or time. One that's given
twice counts twice, and a later one never replaces an earlier one. So once a node is repaired, drop
the outage reports at or beneath it, and the reports that it was found broken. Otherwise it can stay
a fault, or contradict a certain working report. Keep the `found_broken` reports of nodes that are
still broken, even those beneath it.

## What you get
| Field | What it holds |
|-|-|
| `cost` | The total of `cost_of_faults`, `cost_of_doubts` and `cost_of_silence`. |
| `faults` | Each suspected `node`, the `customers` that it cuts off, the `name` and `cost` of those who are `silent`, the outage reports that it `explains`, and the nodes at or beneath it that were `found_broken`. |
| `doubted` | The outage reports that no fault explains, and the working reports at or beneath a fault. |
| `ties` | Each branch that the reports can't settle, with its `alternatives`, the suspected `faults` that they put in question, and the customers who aren't cut off but are `maybe_affected`. |

When explanations tie, you get the one that cuts off the least. An alternative is a node that isn't
cut off, and would cost just the same to blame in place of any faults beneath it. A tie is the
branch that starts at an alternative with no other above it. Only exactly equal totals tie, so
coarser costs give more alternatives.

A node that was found broken is a fault, unless a node above it was found broken too, is certainly
out, or explains the reports for less. It needs repair in any case, so a tie's `faults` leave it
out, and the tie is still given if that leaves none.

Nodes and reports come in the order in which you gave them, and ties in the order of each branch's
first node, whether or not the tie names it. `alternatives()` goes tie by tie. `affected()` and
`repairs()` go fault by fault, and `repairs()` has each fault before the nodes beneath it.

A call that's refused gives no answer for any part of the tree.

| Error | When you get it |
|-|-|
| `TreeError` | A name is repeated, a parent is unknown, or the supply runs in a loop. |
| `SilenceError` | An exception is about an unknown node (`:unknown_exception`), or about the same node as an earlier one, whatever its cost (`:repeated_exception`). The first such exception is named by its index, before any report is checked. |
| `ReportError` | A report is about an unknown node, and the first such report is named. Failing that, a node is certainly working at or beneath a certain outage, and each contradicted report is named in a pair. |

## Counting silence
A customer is silent unless an outage report names that very node. Any such report counts, even one
that's doubted or costs 0, and so does `found_broken`. A working report doesn't end their silence,
so cutting them off costs both its doubt and the silence.

An explanation pays for each silent customer whom it cuts off, including one who is the fault, and
ties go by that total. Silence isn't a report, so it's never doubted and never makes a
contradiction. `diagnose` takes every silence cost as 0, and lists the silent customers too.

```stet
import local/faultfinder { Silence, SupplyTree, customer, equipment, exception, outage, source }

fn main() {
  tree = SupplyTree([
    source("feeder", 30),
    equipment("east", "feeder", 20),
    equipment("west", "feeder", 20),
    customer("Ada", "east", 25),
    customer("Ben", "east", 25),
    customer("Cleo", "west", 25),
    customer("Dev", "west", 25),
    customer("mill", "feeder", 25),
  ])

  calls = [outage("Ada", 50), outage("Cleo", 50)]
  Console.print(tree.diagnose(calls).repairs().join(", "))  // feeder

  // Few homes would have called by now, but the mill's meter reports by itself.
  silence = Silence { usual_cost: 2, exceptions: [exception("mill", 23)] }
  diagnosis = tree.diagnose_with_silence(calls, silence)
  Console.print(diagnosis.repairs().join(", "))                     // east, west
  Console.print("{diagnosis.cost_of_silence} of {diagnosis.cost}")  // 4 of 44
}
```

If a customer who's cut off would have reported the outage by now with chance `q`, a good cost is
`10 * ln(1 / (1 - q))`, rounded. That's 2 for 15%, and 23 for 90%. The costs belong to one
diagnosis, so they can differ at noon and at night.

An exception can name any node, such as a district or an empty house, and their order doesn't
matter. A customer's cost is that of the nearest exception at or above them, or else the usual one.

## What's proved
These promises hold for all nodes, reports and silence costs, and for both ways to diagnose. Their
exact words are the claims in faultfinder.stet and on `SupplyTree.new`, and terms.stet defines the
terms.

1. **You get the cheapest explanation.** It overrules no certain report, and no other set of faults
   that honors those reports costs less. The cost and its three parts are its real ones, and no
   fault lies beneath another.
2. **Every report and customer is accounted for.** Each outage report is either explained or
   doubted, and never both. The faults' lists, `doubted` and `affected()` hold just what's described
   above, with no repeats. Each silent customer who's cut off is listed and charged once, at their
   own cost, and nobody else is.
3. **A node that was found broken is never lost.** `repairs()` has just those nodes and the
   suspects, once each. Such a node is a suspect unless every cheapest explanation has a fault above
   it, and no tie names it as a fault or an alternative.
4. **No equally good explanation is hidden.** `ties` and `alternatives()` hold just what's described
   above. Any other cheapest explanation cuts off all that yours does, and its highest faults are
   all among your suspects and alternatives. It has each suspect that has no alternative above it.
5. **A working report never adds an affected customer.** If you add one anywhere in the list, and
   both calls give a diagnosis, then nobody is in `affected()` who wasn't before.
6. **You get an answer, or a true reason why not.** Building and diagnosing always end, and never
   panic or overflow. They're refused just in the cases that are listed above, and a tree that's
   accepted has your nodes. Certain reports are called contradictory only if no explanation honors
   them all.

The proofs start from `Node`, `Report` and `Silence` records, and stop at the `Diagnosis` or the
error. A negative cost or a wrong `is_found_broken` is checked at run time instead, where you make
the record. The proofs assume that memory doesn't run out, and that Stet's standard library keeps
its claims.

## What's only tested
- `source`, `outage`, `exception` and the like make the records that they should, and a cost that
  may be missing doesn't compile in a report.
- The errors are worded as they should be.
- `affected()`, `alternatives()` and `repairs()` come in the order given above. The order of
  `faults`, `doubted`, `ties` and the lists inside them is proved.
- Reordering the exceptions leaves the whole diagnosis the same.
- Finding a node broken gives the same diagnosis or refusal as a certain outage would on a tree
  where that node costs 0, apart from the faults listing it and the ties leaving it out.
- Deep and wide trees of a million nodes are diagnosed quickly.

As a check on the claims themselves, whole diagnoses are compared with a model that tries every set
of faults, on thousands of small trees. `stet prove` checks the proofs, and `stet test --scripts`
runs the tests.
