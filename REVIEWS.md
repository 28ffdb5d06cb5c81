# Reviews

## 2027-01-07, of f638f8d
No bug found. Three gaps that README.md or NOTES.md names could hurt a user, and are below.

### What was tried
- 6,000 random histories against a separate model, with all five events, ties, events on and beside
  each step, intervals from 1us to a day, clock errors up to a quarter of that, budgets from 0 and
  faults up to 100. The counts of pieces, the list and `Not played` all agreed. No live or recently
  attached piece was lost, and no round went over its budget.
- Odd histories: 44 spellings of a time, a byte-order mark, CRLF and lone CR, names with `#` or
  control bytes, bad nodes and bad `reopen` lines. Also an empty history, a folder, a link, a named
  pipe, the same history twice, and the report piped back in.
- The options at their limits, and a full disk for the report, which ends the run with 101.
- Large runs: 19 million pieces, a million nodes, a file of 5 million pieces, a draft of a million
  files, half a million reopened drafts, and 20,000 rounds. Each took 11 seconds or less.
  `--nodes 4294967295` ends with 102, as README.md says.

Two odd files pass without a warning, as the format allows. One that's cut short at a point where
its last line is still valid is played as it stands. One whose lines end in a lone CR, and whose
first is a comment, is all one comment, and so an empty city.

### For the owner to decide
**1. Should one busy draft be able to keep a node from ever being cleaned?** NOTES.md says that old
garbage that's reattached during marking may still be counted when the budget is divided. If that
happens every round, a small budget is wasted every round. Here each node has 20,000 live pieces,
and Ann reopens a draft of 300 on node 0 each morning and withdraws it each evening:

    awk 'function on(node, n,  s) { while (n--) s = s " " node; return s }
    BEGIN {
      print "0s upload city a" on(0, 20000) "\n0s upload city b" on(1, 20000)
      print "0s upload ann plan" on(0, 300) "\n0s upload bob junk" on(1, 200)
      print "0s withdraw ann\n0s withdraw bob"
      for (d = 1; d <= 365; d++) print d "d1h reopen ann\n" d "d20h withdraw ann"
    }' | tmp/main --history - --nodes 2 --rounds 365 --budget 2K --faults 0 --by-node

All of the year's 730,000 bytes go to node 0, and discard nothing. Node 1 never gets a filter, and
keeps all 200 of Bob's withdrawn pieces. Without Ann's daily events, it loses all 200. A daily
`attach` can do the same. If she reopens at `7h`, after marking, node 1 still gets nothing: the year
goes on discarding 31,386 of her pieces, which she then uploads again.

**2. Can a resident always upload a reopened draft's files again?** The owner said so of reattaching,
and NOTES.md extends it to `reopen`, whose ticket says that the office gives the draft back.

    printf '0s upload ann plan.pdf 0\n1h withdraw ann\n30d reopen ann\n' |
      tmp/main --history - --rounds 30 --faults 0 --list

Round 1 discards the only copy of plan.pdf. Round 30 lists it as `uploaded again`, and the run ends
with `No live piece was discarded.` If Ann no longer has the file, the office couldn't really give
it back. Without `--list`, nothing says that a reopening needed an upload.

**3. Must a million events take seconds, whatever they are?** README.md says that withdrawing or
reopening goes through all of a draft's pieces. So the time is quadratic if the draft keeps growing:

    awk 'BEGIN { for (i = 0; i < 40000; i++)
      print i "s upload a f" i, i % 8 "\n" i "s withdraw a\n" i "s reopen a" }' |
      tmp/main --history - --rounds 1

These 120,000 events take 10 seconds, and the first 30,000 take 0.6. At that rate a million would
take over ten minutes. No real resident is likely to do this.

## 2027-01-07, of 3c57183
No bug found. This second review looked where the first didn't, and adds three questions for the owner.

### What was tried
- 1,500 made-up cities, each run twice with random budgets, faults and clock errors. The nodes' rows
  added up to their round's, both runs had the same live counts, no round went over its budget, and
  no node discarded without accepting a filter.
- How much is collected. On a node of 20,000 live pieces, garbage dwindled about as theory says, with
  tables from 1 to 20,000 bytes. A year at 2K, with no activity or faults, left no node more than
  1.2% of its garbage, on ten seeds. In busy years at 500, 2K and 10K, all eight nodes got filters.
- The budget's split against the best possible one, on 400 small cities. In 382 it should remove over
  95% of what the best would, and in the worst, 78%.
- One history of 150,000 events, by many routes: input or output that stalls for 70 seconds,
  non-blocking pipes, a byte-order mark and CRLF split between reads, /dev/stdin, odd file names, a
  terminal, and a single core. The report and the list were the same each time.
- A history that's replaced or emptied while it's read, which is played whole or refused. UTF-16 and
  gzip are refused. SIGINT and SIGTERM leave whole rows and no closing line.
- 19 spellings of a budget, and the longest time and interval that are allowed.
- Long runs: a year of a million events, 8,760 hourly rounds, 200,000 drafts that share a large file,
  and names of 300 bytes. Each took under 7 seconds. Six million pieces on one node at 1G took 25.
- A city that outgrows a `ulimit -v`, before or during a round, ends with 102. Using up the machine's
  own memory wasn't tried.

### For the owner to decide
**1. Should nearby seeds be independent trials?** Seed 2 hashes round 1 as seed 1 hashes round 2, and
so on. An office that tries its history with seeds 1, 2 and 3 sees many of the same pieces left each
time, and could take them for pieces that can't be cleaned.

    awk 'BEGIN { for (i = 0; i < 20000; i++) print "0s upload city a" i " 0\n0s upload bob b" i " 0"
      print "0s withdraw bob" }' > tmp/history
    for seed in 1 2 100; do
      tmp/main --history tmp/history --nodes 1 --budget 2549 --faults 0 --list --seed $seed |
        grep ^Left > tmp/left$seed
    done
    grep -cFxf tmp/left1 tmp/left1 tmp/left2 tmp/left100

Of the 511 pieces that seed 1 leaves, seed 2 leaves 313, and seed 100 only 8. Each run is right by
itself, and no rule says that seeds are independent. The owner's cases fix today's hashing.

**2. Should a second `--history` be refused?** Only the last is read, with no warning, even if the
first doesn't exist. That's usual for options, but a withdrawn file can then seem to be gone:

    printf '0s upload ann plan.pdf 0\n1h withdraw ann\n' > tmp/january
    printf '31d upload bob map.png 0\n' > tmp/february
    tmp/main --history tmp/january --history tmp/february --rounds 31 --budget 0 --list

This lists nothing as left. The two files joined into one give `Left: plan.pdf piece 1, node 0`.

**3. Should the list pass control bytes to a terminal?** NOTES.md says that names are listed byte for
byte. If residents choose the names, one of them can hide another's line:

    printf '0s upload a plan.pdf 0\n0s upload a \033[2K\033[A\033[Kmap.png 0\n0s withdraw a\n' |
      tmp/main --history - --rounds 0 --list

Both `Left` lines are printed, but the second has the codes that tell a terminal to erase the first.
