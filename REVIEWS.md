# Reviews

## 2027-01-07, of f638f8d
No bug found. Three gaps that README.md or NOTES.md names could hurt a user, and are below.

### What was tried
- 6,000 random histories against a separate model, with all five events, ties, events on and beside
  each step, intervals from 1us to a day, clock errors up to a quarter of that, budgets from 0 and
  faults up to 100. The counts of pieces, the list and `Not played` all agreed. No live or recently
  attached piece was lost, and no round went over its budget.
- Odd histories: 44 spellings of a time, a byte-order mark, CRLF and lone CR, names with `#` or
  control bytes, bad nodes and bad `reopen` lines. Also an empty history, a folder, a link, a named
  pipe, the same history twice, and the report piped back in.
- The options at their limits, and a full disk for the report, which ends the run with 101.
- Large runs: 19 million pieces, a million nodes, a file of 5 million pieces, a draft of a million
  files, half a million reopened drafts, and 20,000 rounds. Each took 11 seconds or less.
  `--nodes 4294967295` ends with 102, as README.md says.

Two odd files pass without a warning, as the format allows. One that's cut short at a point where
its last line is still valid is played as it stands. One whose lines end in a lone CR, and whose
first is a comment, is all one comment, and so an empty city.

### For the owner to decide
**1. Should one busy draft be able to keep a node from ever being cleaned?** NOTES.md says that old
garbage that's reattached during marking may still be counted when the budget is divided. If that
happens every round, a small budget is wasted every round. Here each node has 20,000 live pieces,
and Ann reopens a draft of 300 on node 0 each morning and withdraws it each evening:

    awk 'function on(node, n,  s) { while (n--) s = s " " node; return s }
    BEGIN {
      print "0s upload city a" on(0, 20000) "\n0s upload city b" on(1, 20000)
      print "0s upload ann plan" on(0, 300) "\n0s upload bob junk" on(1, 200)
      print "0s withdraw ann\n0s withdraw bob"
      for (d = 1; d <= 365; d++) print d "d1h reopen ann\n" d "d20h withdraw ann"
    }' | tmp/main --history - --nodes 2 --rounds 365 --budget 2K --faults 0 --by-node

All of the year's 730,000 bytes go to node 0, and discard nothing. Node 1 never gets a filter, and
keeps all 200 of Bob's withdrawn pieces. Without Ann's daily events, it loses all 200. A daily
`attach` can do the same. If she reopens at `7h`, after marking, node 1 still gets nothing: the year
goes on discarding 31,386 of her pieces, which she then uploads again.

**2. Can a resident always upload a reopened draft's files again?** The owner said so of reattaching,
and NOTES.md extends it to `reopen`, whose ticket says that the office gives the draft back.

    printf '0s upload ann plan.pdf 0\n1h withdraw ann\n30d reopen ann\n' |
      tmp/main --history - --rounds 30 --faults 0 --list

Round 1 discards the only copy of plan.pdf. Round 30 lists it as `uploaded again`, and the run ends
with `No live piece was discarded.` If Ann no longer has the file, the office couldn't really give
it back. Without `--list`, nothing says that a reopening needed an upload.

**3. Must a million events take seconds, whatever they are?** README.md says that withdrawing or
reopening goes through all of a draft's pieces. So the time is quadratic if the draft keeps growing:

    awk 'BEGIN { for (i = 0; i < 40000; i++)
      print i "s upload a f" i, i % 8 "\n" i "s withdraw a\n" i "s reopen a" }' |
      tmp/main --history - --rounds 1

These 120,000 events take 10 seconds, and the first 30,000 take 0.6. At that rate a million would
take over ten minutes. No real resident is likely to do this.
