# faultfinder
A Stet package that infers which nodes of a supply tree have failed, from scattered reports of what
is and isn't working. It suits water, power or data: anything where one broken node silences all
that's beneath it, only a few customers call, and some of them are mistaken.

You give a cost for believing that each node has failed, and a cost for doubting each report. It
returns the cheapest explanation, and says what the reports can't tell apart.

## Using it
Add this folder to your program with `stet add DIR local/faultfinder`.

```stet
import local/faultfinder { SupplyTree, customer, equipment, outage, source, working }

fn main() {
  tree = SupplyTree([
    source("plant", 60),  // Each number is the cost of believing that the node has failed.
    equipment("main", "plant", 20),
    equipment("valve", "main", 20),
    customer("Ada", "valve", 15),
    customer("Ben", "valve", 15),
    customer("Cleo", "valve", 15),
    customer("Dev", "plant", 15),
  ])

  // Each number is the cost of doubting the report.
  found = tree.diagnose([outage("Ada", 25), outage("Ben", 25), working("Cleo", 5)])

  Console.print(found.suspects().join(", "))      // valve
  Console.print(found.affected().join(", "))      // Ada, Ben, Cleo
  Console.print(found.alternatives().join(", "))  // main
  for report in found.doubted { Console.print(report.node) }  // Cleo
}
```
[demo/main.stet](demo/main.stet) is a longer program. To try it, build it with
`stet build demo/main.stet -o tmp/demo`, and run `tmp/demo`.

**The tree** is a list of `source`, `equipment` and `customer` nodes, or of `Node` records made from
your own table. They can be in any order, under any number of sources. `SupplyTree(nodes)` fails
with a `TreeError` for a repeated name, an unknown parent or a loop. Build it once, and diagnose as
often as you like.

**A report** is `outage(node, cost)`, `working(node, cost)`, `certain_outage(node)` or
`certainly_working(node)`, about any node. In a `Report` record made from your own table,
`doubt_cost` is `:amount(cost)` or `:certain`. An outage says that the node has no supply, because
it or a node above it has failed. `tree.diagnose(reports)` fails with a `ReportError` if a node is
unknown, or if certain reports contradict each other. Reports are named by their index in your list,
from 0.

**The diagnosis** has:

| Field | What it holds |
|-|-|
| `cost` | The costs of the faults and of the doubted reports, added up. |
| `faults` | Each suspected `node`, the `customers` that it cuts off, and the outage reports that it `explains`. |
| `doubted` | The outage reports that no fault explains, and the working reports at or beneath a fault. |
| `ties` | Each branch where the reports can't settle it: the `alternatives` that would cost the same, the suspected `faults` that they put in question, and the customers who are `maybe_affected`. |

`suspects()`, `affected()` and `alternatives()` give those names as flat lists. When explanations
tie, you get the one that cuts off the least, so look at `ties` before you send a crew. An
alternative takes the place of whichever suspected faults are beneath it, which may be none.

Nodes and reports are listed in the order in which you gave them. Ties come in the order of each
branch's first node in your list, whether or not the tie names that node. `affected()` goes fault by
fault, and `alternatives()` tie by tie.

**Costs** are Ints from 0 up, in any unit. A negative one is a panic, so check a number from outside
with `Cost.of(n)`. If a node fails, or a report is wrong, with a chance `p` of at most a half,
`10 * ln((1 - p) / p)` rounded is a good cost: 22 for one in ten, and 69 for one in a thousand. The
cheapest explanation is then about the likeliest. Only exactly equal totals tie, so coarser costs
give more alternatives.

Time and memory grow in line with the number of nodes and reports, however deep the tree is.
Building and diagnosing a tree of a million nodes takes about a second.

## What's proved
These hold for every list of nodes and every list of reports. They're claims on the two calls that
you make, in faultfinder.stet, and are about your own names, costs and reports. terms.stet defines
their terms.

**`SupplyTree(nodes)`**
- It's refused just if a name is repeated, a parent is unknown or the supply runs in a loop, and the
  reason that it gives is true. A loop's nodes are named once each.
- A tree that's accepted has your nodes, with their parents and costs.

**`tree.diagnose(reports)`**
- It's refused just if a report's node is unknown, or certain reports contradict each other so that
  no explanation honors them all.
- If any node is unknown, the first such report is named. Otherwise each pair that's named can't
  both be true, no pair is repeated, and every contradicted report is in a pair.
- No certain report is overruled. No other explanation that honors them costs less, and the cost
  that's given is the explanation's real cost.
- No suspected fault lies beneath another.
- Each fault lists just the customers and the outage reports at it or beneath it. The doubted
  reports are just those that the faults overrule. So every outage report is either explained or
  doubted, and never both.
- The alternatives are just the working nodes that it would cost the same to blame, in place of the
  faults beneath them. No cheapest explanation blames a node that's neither a suspect nor an
  alternative, unless it's beneath one of that explanation's own faults.
- Whatever the answer cuts off is cut off in every cheapest explanation, and a fault with no
  alternative above it is a fault in all of them.
- Every alternative is in a tie. Each tie is the branch of one highest alternative, and lists just
  that branch's alternatives, its faults and its customers who aren't cut off.
- The faults, the doubted reports, the ties and the lists inside them have no repeats, and come in
  the order that's described above.
- `affected()` has just the customers who are cut off, and `alternatives()` just the alternatives,
  once each.

Both calls always end, and never panic, so no sum overflows however large the costs are.

The proofs start from `Node` and `Report` records, whose costs can't be negative, and stop at the
`Diagnosis` or the error. They assume that memory doesn't run out, and that Stet's standard library
keeps its claims.

## What's only tested
- That `source`, `customer`, `outage` and the like make the records that they should.
- That a cost that may be missing, such as an unchecked `Cost.of(n)`, doesn't compile in a report.
- The wording of errors.
- The order of `affected()` and `alternatives()`.
- Speed, on deep and wide trees of a million nodes.

As a check on the claims themselves, whole diagnoses are compared with a model that tries every set
of faults, on thousands of small trees with costs of every size.

## What's checked at run time
A cost that's negative panics where you make the node or the report, before either call.
