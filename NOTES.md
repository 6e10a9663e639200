# Notes

## Open questions
- **Which explanation is returned when several cost the same?** The spec doesn't say. It's the one
  that cuts off the least, so a node is blamed only if every cheapest explanation has it out. When
  believing an outage report costs exactly what doubting it does, the report is doubted, and the
  node that would explain it is listed as an alternative.
- **What should contradictory certain reports do besides be named?** No explanation can honor them
  all, so the call fails and gives no diagnosis, even for other parts of the tree.
- **Does "can't be told apart" cover nodes whose costs differ?** It's taken to mean an equal total
  cost. If a valve costs 20 and the pipe that feeds it 21, and they explain the same reports, the
  valve is blamed and the pipe isn't mentioned. The other reading would list the pipe too.

## Rules that always hold
1. No explanation costs less than the one I'm given, and the cost I'm told is its real cost.
2. A report that I marked certain is never overruled, and no other report is taken as certain.
3. If my reports are all about nodes of the tree, I get an answer, unless certain ones contradict
   each other. Then I'm told which ones.
4. No suspected fault lies beneath another.
5. Every outage report is either explained by a suspected fault or listed as doubted.
6. I'm told of every other node that would explain the reports equally well, and of no node that
   wouldn't.

## Other rules
- Names are compared byte for byte, so "Well" and "well" are different nodes.
- A report about a node that isn't in the tree fails the call. It's never skipped.
- Every contradicted report is named, but not every pair that it's in. So dropping one report from
  each listed pair may leave another contradiction.
- A node that costs nothing to blame isn't an alternative if it's beneath a suspected fault.
- A list of nodes with several things wrong is refused for just one of them.
- The same report given twice counts twice.
