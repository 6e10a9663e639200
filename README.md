# faultfinder
A Stet package that infers which nodes of a supply tree have failed, from scattered reports of what
is and isn't working. It suits water, power or data: anything where one broken node silences all
that's beneath it, only a few customers call, and some of them are mistaken.

You give a cost for believing that each node has failed, and a cost for doubting each report. It
returns the cheapest explanation, and says what the reports can't tell apart. It can also count the
silence of customers who haven't called, and take a crew's word that a node is broken.

## Using it
Add this folder to your program with `stet add DIR local/faultfinder`.

```stet
import local/faultfinder { SupplyTree, customer, equipment, outage, source, working }

fn main() {
  tree = SupplyTree([
    source("plant", 60),  // Each number is the cost of believing that the node has failed.
    equipment("main", "plant", 20),
    equipment("valve", "main", 20),
    customer("Ada", "valve", 15),
    customer("Ben", "valve", 15),
    customer("Cleo", "valve", 15),
    customer("Dev", "plant", 15),
  ])

  // Each number is the cost of doubting the report.
  found = tree.diagnose([outage("Ada", 25), outage("Ben", 25), working("Cleo", 5)])

  Console.print(found.suspects().join(", "))      // valve
  Console.print(found.affected().join(", "))      // Ada, Ben, Cleo
  Console.print(found.alternatives().join(", "))  // main
  for report in found.doubted { Console.print(report.node) }  // Cleo
}
```
[demo/main.stet](demo/main.stet) is a longer program. To try it, build it with
`stet build demo/main.stet -o tmp/demo`, and run `tmp/demo`.

**The tree** is a list of `source`, `equipment` and `customer` nodes, or of `Node` records made from
your own table. They can be in any order, under any number of sources. `SupplyTree(nodes)` fails
with a `TreeError` for a repeated name, an unknown parent or a loop. Build it once, and diagnose as
often as you like.

**A report** is `outage(node, cost)`, `working(node, cost)`, `certain_outage(node)`,
`certainly_working(node)` or `found_broken(node)`, about any node. In a `Report` record made from
your own table, `doubt_cost` is `:amount(cost)` or `:certain`. An outage says that the node has no
supply, because it or a node above it has failed. `tree.diagnose(reports)` fails with a
`ReportError` if a node is unknown, or if certain reports contradict each other. Reports are named
by their index in your list, from 0.

**The diagnosis** has:

| Field | What it holds |
|-|-|
| `cost` | The total of three parts, which are `cost_of_faults`, `cost_of_doubts` and `cost_of_silence`. |
| `faults` | Each suspected `node`, the `customers` that it cuts off, those of them who are `silent`, the outage reports that it `explains`, and the nodes at it or beneath it that were `found_broken`. |
| `doubted` | The outage reports that no fault explains, and the working reports at or beneath a fault. |
| `ties` | Each branch where the reports can't settle it: the `alternatives` that would cost the same, the suspected `faults` that they put in question, and the customers who are `maybe_affected`. |

`suspects()`, `affected()` and `alternatives()` give those names as flat lists, and `repairs()` has
both the suspects and the nodes that were found broken. When explanations tie, you get the one that
cuts off the least, so look at `ties` before you send a crew. An alternative takes the place of
whichever suspected faults are beneath it, which may be none. A tie's `faults` leave out the nodes
that were found broken, since those need repair whichever explanation is true. The tie is still
given if that leaves it with none.

Nodes and reports are listed in the order in which you gave them. Ties come in the order of each
branch's first node in your list, whether or not the tie names that node. `affected()` goes fault by
fault, and `alternatives()` tie by tie. `repairs()` goes fault by fault too, with the fault's own
node first, and then the others that it lists as found broken.

**Costs** are Ints from 0 up, in any unit. A negative one is a panic, so check a number from outside
with `Cost.of(n)`. If a node fails, or a report is wrong, with a chance `p` of at most a half,
`10 * ln((1 - p) / p)` rounded is a good cost: 22 for one in ten, and 69 for one in a thousand. The
cheapest explanation is then about the likeliest. Only exactly equal totals tie, so coarser costs
give more alternatives.

Time and memory grow in line with the number of nodes, reports and exceptions, however deep the tree
is. Building and diagnosing a tree of a million nodes takes about a second.

## Counting silence
With `diagnose`, it costs nothing to cut off a customer who has said nothing, so a few scattered
calls can put the blame high in the tree. `diagnose_with_silence` charges for each such customer.

```stet
import local/faultfinder { Silence, SupplyTree, customer, equipment, exception, outage, source }

fn main() {
  tree = SupplyTree([
    source("feeder", 30),
    equipment("east", "feeder", 20),
    equipment("west", "feeder", 20),
    customer("Ada", "east", 25),
    customer("Ben", "east", 25),
    customer("Cleo", "west", 25),
    customer("Dev", "west", 25),
    customer("mill", "feeder", 25),
  ])

  calls = [outage("Ada", 50), outage("Cleo", 50)]
  Console.print(tree.diagnose(calls).suspects().join(", "))  // feeder

  // Few homes would have called by now, but the mill's meter reports by itself.
  silence = Silence { usual_cost: 2, exceptions: [exception("mill", 23)] }
  found = tree.diagnose_with_silence(calls, silence)

  Console.print(found.suspects().join(", "))                // east, west
  Console.print("{found.cost_of_silence} of {found.cost}")  // 4 of 44
  for fault in found.faults {
    for each in fault.silent { Console.print("{each.name} {each.cost}") }  // Ben 2, then Dev 2
  }
}
```

**To choose the cost:** if a customer who's cut off would have reported the outage by now with
chance `q`, use `10 * ln(1 / (1 - q))`, rounded. That's 2 for 15%, and 23 for 90%. The costs belong
to one diagnosis, so you can use different ones at noon and at night on the same tree.

**A customer is silent** if no outage report names that very node. Any such report ends it, even one
that's certain, is a finding, costs 0 or is doubted, but one about a node above or beneath them
doesn't. Nor does a working report. Cutting off a customer whom only working reports name costs both
the doubt of those reports and their silence, so a working report never adds anyone to `affected()`.

An explanation pays for each silent customer whom it cuts off, including one who is the fault, and
the alternatives and ties go by that total. Silence isn't a report, so it's never doubted, never
makes a contradiction and never overrules a certain report. `diagnose` is the same call with every
silence cost at 0, so it lists the silent customers too.

**An exception** can name any node, such as a district or an empty house. A customer's cost is that
of the nearest exception at or above them, or else the usual one, so the order of the exceptions
doesn't matter. They're checked before the reports. The call fails with a `SilenceError` for the
first one that's about an unknown node (`:unknown_exception`) or a node that an earlier one names
(`:repeated_exception`), with its node and its index from 0.

## When a crew finds a node broken
`certain_outage(node)` says only that the node has no supply. The fault may be above it, and blaming
the node still costs its failure cost. `found_broken(node)` says that the node itself has failed, so
its failure cost counts as 0, in that diagnosis only. No other node is let off.

```stet
import local/faultfinder {
  SupplyTree, certain_outage, customer, equipment, found_broken, outage, source,
}

fn main() {
  tree = SupplyTree([
    source("feeder", 30),
    equipment("east", "feeder", 20),
    equipment("west", "feeder", 20),
    customer("Ada", "east", 25),
    customer("Cleo", "west", 25),
  ])

  calls = [outage("Ada", 50), outage("Cleo", 50)]
  out = tree.diagnose(calls + [certain_outage("east")])
  Console.print("{out.suspects().join(", ")} at {out.cost}")  // feeder at 30

  broken = tree.diagnose(calls + [found_broken("east")])
  Console.print("{broken.suspects().join(", ")} at {broken.cost}")  // east, west at 20

  beneath = tree.diagnose([found_broken("Ada"), outage("east", 50)])
  Console.print(beneath.suspects().join(", "))  // east
  Console.print(beneath.repairs().join(", "))   // east, Ada
}
```

It also counts as a certain outage, with or without silence costs. It's never doubted, it ends that
customer's silence, and it contradicts a certain working report at or beneath the node. In a
`Report` record, it's a certain outage with `is_found_broken: true`. Other reports can leave that
field out.

**Send your crews by `repairs()`, which always has the node.** It's missing from `suspects()` if
it's beneath a fault, since no fault is ever listed beneath another. A node above it is still blamed
if that one was found broken too, is certainly out, or explains the reports for less. Whether the
fault is the node itself or one above it, that fault lists the node in `found_broken`, and cites the
crew's report in `explains`.

## Repeated and stale reports
Reports have no sender or time, so nothing shows that one is repeated or stale. That's left to you.

**Drop repeats,** since a report that's given twice counts twice. If east costs 20 and its customer
Ada costs 25, then an outage at Ada at 15 is doubted, but two of them blame east.

**Drop what a repair has made stale,** since a later report never replaces an earlier one. A finding
that's left in after its repair keeps the node a fault, or contradicts a certain working report and
fails the whole call. So once a node is repaired, drop its findings, and the outage reports at or
beneath it. But keep the findings of other nodes that are still broken, even those beneath it.

## What's proved
These hold for every list of nodes, every list of reports and all silence costs. They're claims on
the calls that you make, in faultfinder.stet, and are about your own names, costs and reports.
terms.stet defines their terms.

An *explanation* is any set of failed nodes. It *overrules* a working report about a node that it
cuts off, and an outage report about a node that it doesn't. A *cheapest* one overrules no certain
report, and no other such explanation costs less, with silence counted. A report that a node was
found broken counts as a certain outage throughout.

**`SupplyTree(nodes)`**
- It's refused just if a name is repeated, a parent is unknown or the supply runs in a loop, and the
  reason that it gives is true. A loop's nodes are named once each.
- A tree that's accepted has your nodes, with their parents and costs.

**`tree.diagnose_with_silence(reports, silence)`**
- It fails with a `SilenceError` just if an exception's node is unknown or repeated, whatever the
  reports are. The first such exception is named, with a true reason.
- Otherwise it's refused just if a report's node is unknown, or certain reports contradict each
  other so that no explanation honors them all.
- If any report's node is unknown, the first such report is named. Otherwise each pair that's named
  can't both be true, no pair is repeated, and every contradicted report is in a pair.
- The suspects are a cheapest explanation, so no certain report is overruled. The cost and its three
  parts are that explanation's real ones, and the parts add up to the cost.
- You pay the failure cost of every suspect, except those that were found broken.
- A report that a node was found broken is never doubted, and a fault at the node or above it cites
  it. The node is a suspect, unless every cheapest explanation has a fault above it.
- Each fault lists just the nodes at it or beneath it that were found broken. `repairs()` has just
  the suspects and the nodes that were found broken, once each.
- Each fault lists just the silent customers at it or beneath it, each at the cost of the nearest
  exception, or else the usual one. So every silent customer who's cut off is listed exactly once,
  and nobody else is. The listed costs add up to `cost_of_silence`.
- No suspected fault lies beneath another.
- Each fault lists just the customers and the outage reports at it or beneath it. The doubted
  reports are just those that the faults overrule. So every outage report is either explained or
  doubted, and never both.
- A node is an alternative just if no suspect cuts it off, and blaming it in place of the suspects
  beneath it gives another cheapest explanation.
- No equally good fault is missed. In any cheapest explanation, each fault that isn't beneath
  another is one of your suspects or alternatives.
- Whatever the suspects cut off is cut off in every cheapest explanation, and a suspect with no
  alternative above it is a fault in all of them.
- Every alternative is in a tie. A tie is the branch that starts at an alternative with no other
  above it. It lists just that branch's alternatives, its suspects that weren't found broken, and
  its customers who aren't cut off.
- No tie names a node that was found broken among its faults or alternatives.
- The faults, the doubted reports, the ties and the lists inside them have no repeats, and come in
  the order that's described above.
- `affected()` has just the customers who are cut off, and `alternatives()` just the alternatives,
  once each.
- If you add one working report anywhere in the list, and both calls give a diagnosis, then nobody
  is in `affected()` who wasn't before.

**`tree.diagnose(reports)`** gives the same answer or refusal as that call does with a usual cost of
0 and no exceptions.

All three calls always end, and never panic, so no sum overflows however large the costs are.

The proofs start from `Node`, `Report` and `Silence` records, whose costs can't be negative and
whose findings are always certain outages, and stop at the `Diagnosis` or the error. They assume
that memory doesn't run out, and that Stet's standard library keeps its claims.

## What's only tested
- That `source`, `customer`, `outage`, `found_broken`, `exception` and the like make the records
  that they should.
- That a cost that may be missing, such as an unchecked `Cost.of(n)`, doesn't compile in a report.
- The wording of errors.
- The order of `affected()`, `alternatives()` and `repairs()`.
- That reordering the exceptions leaves the whole diagnosis the same.
- That finding a node broken gives the very same diagnosis or refusal as a certain outage would, on
  a tree where that node costs 0, except that the faults list it as found broken, and the ties leave
  it out.
- Speed, on deep and wide trees of a million nodes.

As a check on the claims themselves, whole diagnoses are compared with a model that tries every set
of faults, on thousands of small trees with and without silence and nodes found broken, and with
costs of every size.

## What's checked at run time
A cost that's negative panics where you make the node, the report, the exception or the `Silence`,
before any call. So does a `Report` record that has `is_found_broken: true` but isn't a certain
outage.
