# Reviews

## 2027-01-09, at 59c5d46
**No bug found.**

### For the owner to decide
README.md or NOTES.md names each of these, and I saw each happen. They use the tree from the ticket
on nodes found broken: feeder (30) supplies east, west and north (20 each), and the customers (25
each) are Ada and Ben under east, Cleo and Dev under west, and Eve, Fay and Gus under north.

1. **A node that a crew found broken can be missing from `suspects()`.** The ticket says that it's
   listed, and the spec says that no fault lies beneath another. The program follows the spec.
   - `[found_broken("Ada"), outage("Ben", 50)]` gives just east, at 20. So one neighbor's call puts
     a guess in place of the break that was seen.
   - `[found_broken("east"), found_broken("feeder")]` gives just feeder, at 0. So does
     `certain_outage("feeder")` as the second report, at 30.

   The finding is cited in `explains`, where it looks like any call. Someone who repairs only the
   suspects leaves Ada, or all of east, without a supply. Should the diagnosis list such nodes
   separately? This is the open question in NOTES.md.
2. **A tie can put a found node in question.**
   `[found_broken("east"), outage("Cleo", 50), outage("Eve", 10)]` gives east and west, at 30, and a
   tie whose alternative is feeder and whose `faults` are east and west. A program that shows this
   as "feeder, or else east and west" tells the crew that east may be sound. Should a tie leave out
   or mark the nodes that were found broken?
3. **A report that's sent twice counts twice.** `[outage("Ada", 15)]` is doubted, with no fault. The
   same report twice blames east, and lists Ben as affected. So a repeat call or a retried message
   can send a crew out, and only NOTES.md says so. Should README.md tell callers to drop repeats?

### What I tried
All of it went through a separate program that added the package with `stet add`.
- 60,000 random forests of up to 8 nodes, read from JSON, against a new model that tries every set
  of faults. They had shuffled rows, findings, certain reports, silence and exceptions, costs from 0
  to the largest Int, and odd names (empty, a NUL, a newline, two spellings of é). About 17,000 had
  ties, and 3,100 were refused as contradictory. Every field of every diagnosis matched, in order.
- 250,000 and 1,000,000 nodes or reports: a separate tie at every node, a shuffled random tree with
  an exception on every node, one long loop, contradictions all about one node, a chain that costs
  nothing, and the largest cost everywhere. At a million, building and diagnosing took under a
  second, and reading and writing the JSON a few more.
- A repeated name, an unknown parent, a node that supplies itself, and a report about an unknown
  node. Each was refused for the right reason.
- Negative costs, and findings that aren't certain outages. From JSON they're refused, and made in
  code or by editing a field they panic on that line. None reached a diagnosis.
- README.md's three examples print what they say, and the demo runs. In the calling program,
  `stet release` and `stet prove deps` pass.
