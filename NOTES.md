# Notes

## Open questions
None.

## Rules that always hold
1. With silence counted, no explanation costs less than the one I'm given. The cost I'm told is its
   real cost, and so are the three parts: faults, doubted reports and silence.
2. A report that I marked certain, or that a node was found broken, is never overruled or doubted,
   and no other report is taken as certain.
3. If my reports and exceptions are all about nodes of the tree, and no two exceptions name the same
   node, I get an answer, unless certain reports contradict each other. Then I'm told which ones.
4. No suspected fault lies beneath another.
5. Every outage report is either explained by a suspected fault or listed as doubted.
6. I'm told of every other node that would do equally well, with silence counted, and of no node
   that wouldn't.
7. Every silent customer who's cut off is charged and listed exactly once, and nobody else is. A
   customer is silent unless an outage report names that very node.
8. Silence is never a report. It's never listed as doubted, never makes a contradiction, and never
   overrules a certain report, however much it costs.
9. I'm never charged the failure cost of a node that was found broken, and no other node's failure
   cost is let off. That lasts for one diagnosis. In choosing the faults and in refusing a call,
   the report is otherwise a certain outage.
10. A node that was found broken is a suspected fault, unless every cheapest explanation has a fault
    above it. Either way, a fault cites its report and lists it as found broken.
11. The repairs are just the suspected faults and the nodes that were found broken, once each.
12. No tie names a node that was found broken among its faults or alternatives.
13. One more report that a node is working never adds anyone to the affected customers.

## Other rules
- Names are compared byte for byte, so "Well" and "well" are different nodes.
- A report about a node that isn't in the tree fails the call. It's never skipped.
- A contradiction fails the whole call, with no diagnosis even for other parts of the tree.
- Every contradicted report is named, but not every pair that it's in. So dropping one report from
  each listed pair may leave another contradiction.
- When believing an outage report costs exactly what doubting it does, the report is doubted, and
  the node that would explain it is listed as an alternative.
- A node that costs nothing to blame isn't an alternative if it's beneath a suspected fault.
- A list of nodes with several things wrong is refused for just one of them.
- Two exceptions about one node are refused even if their costs are the same.
- An exception with no silent customer at or beneath it is accepted, and changes nothing.
- When blaming a node above one that was found broken costs just the same, the found node is the
  fault, and the higher one is an alternative.
- A contradiction is worded the same for a node that was found broken as for a certain outage.
