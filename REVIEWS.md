# Reviews

## 2027-01-09, at 59c5d46
**No bug found.**

### For the owner to decide
README.md or NOTES.md names each of these, and I saw each happen. They use the tree from the ticket
on nodes found broken: feeder (30) supplies east, west and north (20 each), and the customers (25
each) are Ada and Ben under east, Cleo and Dev under west, and Eve, Fay and Gus under north.

1. **A node that a crew found broken can be missing from `suspects()`.** The ticket says that it's
   listed, and the spec says that no fault lies beneath another. The program follows the spec.
   - `[found_broken("Ada"), outage("Ben", 50)]` gives just east, at 20. So one neighbor's call puts
     a guess in place of the break that was seen.
   - `[found_broken("east"), found_broken("feeder")]` gives just feeder, at 0. So does
     `certain_outage("feeder")` as the second report, at 30.

   The finding is cited in `explains`, where it looks like any call. Someone who repairs only the
   suspects leaves Ada, or all of east, without a supply. Should the diagnosis list such nodes
   separately? This is the open question in NOTES.md.
2. **A tie can put a found node in question.**
   `[found_broken("east"), outage("Cleo", 50), outage("Eve", 10)]` gives east and west, at 30, and a
   tie whose alternative is feeder and whose `faults` are east and west. A program that shows this
   as "feeder, or else east and west" tells the crew that east may be sound. Should a tie leave out
   or mark the nodes that were found broken?
3. **A report that's sent twice counts twice.** `[outage("Ada", 15)]` is doubted, with no fault. The
   same report twice blames east, and lists Ben as affected. So a repeat call or a retried message
   can send a crew out, and only NOTES.md says so. Should README.md tell callers to drop repeats?

### What I tried
All of it went through a separate program that added the package with `stet add`.
- 60,000 random forests of up to 8 nodes, read from JSON, against a new model that tries every set
  of faults. They had shuffled rows, findings, certain reports, silence and exceptions, costs from 0
  to the largest Int, and odd names (empty, a NUL, a newline, two spellings of é). About 17,000 had
  ties, and 3,100 were refused as contradictory. Every field of every diagnosis matched, in order.
- 250,000 and 1,000,000 nodes or reports: a separate tie at every node, a shuffled random tree with
  an exception on every node, one long loop, contradictions all about one node, a chain that costs
  nothing, and the largest cost everywhere. At a million, building and diagnosing took under a
  second, and reading and writing the JSON a few more.
- A repeated name, an unknown parent, a node that supplies itself, and a report about an unknown
  node. Each was refused for the right reason.
- Negative costs, and findings that aren't certain outages. From JSON they're refused, and made in
  code or by editing a field they panic on that line. None reached a diagnosis.
- README.md's three examples print what they say, and the demo runs. In the calling program,
  `stet release` and `stet prove deps` pass.

## 2027-01-09, at 2b92672
**No bug found.** This review looked where the one above didn't, and its three questions still stand.

### For the owner to decide
README.md or NOTES.md gives each of these rules, and I saw each happen, on the same tree as above.

1. **A weak report that a customer is working can get them listed as cut off.** With a usual silence
   cost of 23, `[outage("Ada", 50)]` blames just Ada, at 25. Add `working("Ben", 2)`, and it blames
   east, at 22, doubts Ben's report and lists Ben as affected. The report ends Ben's silence, which
   counted for more than the report does. So evidence that east is sound sends the crew to east.
   Should README.md say to give a working report at least that customer's silence cost?
2. **One stale report stops the diagnosis of the whole network.** Say that east has been repaired,
   and its finding is still in the list.
   - `[found_broken("east"), outage("Cleo", 50), certainly_working("Ada")]` is refused, so Cleo's
     call gets no answer. Nor does a call under another source.
   - With `working("Ada", 100)` and `working("Ben", 100)` as the news of the repair, east stays a
     fault, and both are doubted.

   Reports have no times, so a later one never replaces an earlier one. Should README.md tell
   callers to drop a node's findings, and the outage reports at or beneath it, once it's repaired?

### What I tried
All of it went through a separate program that added the package with `stet add`.
- **Trees too large for brute force.** 6,000 diagnoses on 1,500 shuffled forests of 9 to 120 nodes.
  The reports came from planted faults, with a quarter of the uncertain ones wrong, and arrived in
  four rounds on one built tree. A new model found the alternatives by solving again with each node
  forced to fail, and then to work. Every field and flat list matched, in order, and about 3,900 had
  ties. In the 157 refusals, each pair in the message was a true contradiction.
- **Changes that shouldn't matter.** In those same cases I shuffled the nodes and reports, split
  each uncertain report's cost between two, repeated the certain ones, and multiplied every cost by
  2^58. The suspects, affected customers and alternatives stayed the same, and the cost scaled
  exactly. Every diagnosis also came back unchanged from JSON.
- **README.md's formulas for costs,** against exact probabilities on 3,000 small trees. The answer
  was always at least 0.83 times as likely as the likeliest, which fits "about the likeliest".
- **One tree shared by 8 tasks.** 64 diagnoses on a million nodes matched those made one at a time.
- **Time.** With only two reports, a million nodes take 25 ms a diagnosis. With a call from every
  customer, and names that share their first or last 300 bytes, building and diagnosing take at most
  2.5 s, which is 4 to 5 times as long as for a quarter of the nodes. Five million reports about one
  node, each at the largest cost, take 0.2 s and add up exactly. Wording a million contradictions
  takes 0.2 s.
- **Edges.** An empty tree gives an empty diagnosis. A loop at the end of a chain of a million names
  just its own three nodes. A bad exception is named before a bad report. A report in JSON whose
  `doubt_cost` is null or missing is refused, and isn't taken as certain.
