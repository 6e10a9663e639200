# Notes

## Open questions
None.

## Rules that always hold
1. With silence counted, no explanation costs less than the one I'm given. The cost I'm told is its
   real cost, and so are the three parts: faults, doubted reports and silence.
2. A report that I marked certain, or that a node was found broken, is never overruled or doubted,
   however much silence costs. No other report is taken as certain. Silence is no report at all, so
   it's never doubted and never makes a contradiction.
3. If my reports and exceptions are all about nodes of the tree, and no two exceptions name the same
   node, I get an answer, unless certain reports contradict each other. Then I'm told which ones.
4. No suspected fault lies beneath another.
5. Every outage report is either explained by a suspected fault or listed as doubted.
6. I'm told of every other node that would do equally well, with silence counted, and of no node
   that wouldn't.
7. Every silent customer who's cut off is charged and listed exactly once, and nobody else is. A
   customer is silent unless an outage report names that very node.
8. A node that was found broken counts as a certain outage whose failure costs nothing, in that
   diagnosis only, and no other node is let off. It's a suspected fault, unless every cheapest
   explanation has a fault above it. Either way, a fault lists it and cites its report, and no tie
   names it as a fault or an alternative. The repairs are just these nodes and the suspected faults,
   once each.
9. One more report that a node is working never adds anyone to the affected customers.

## Other rules
- Names are compared byte for byte, so "Well" and "well" are different nodes.
- A list of nodes with several things wrong is refused for just one of them.
- A refusal needn't list every pair of reports that contradict each other. So dropping one report
  from each listed pair may leave another contradiction.
- When believing an outage report costs exactly what doubting it does, the report is doubted, and
  the node that would explain it is listed as an alternative.
- An exception with no silent customer at or beneath it is accepted, and changes nothing.
