# bloomsweep

A city's consultation office keeps residents' uploads on several storage nodes. When a resident
withdraws a draft, its files stay on the nodes and waste space. bloomsweep simulates a way to clean
them up that sends each node only a small message. It's for whoever plans or runs such storage, and
wants to see how quickly a given number of bytes would clean it, on a made-up city or on the
office's own history. It only simulates, and never touches a real node.

## How the cleaning works

Each file is stored as *pieces*, and each piece is on one node. A piece is *live* if a published
submission or an open draft has its file. Any other piece on a node is *garbage*.

The cleaning goes in *rounds*, which last a day unless you choose otherwise. In each round:

1. The office goes through its published submissions and open drafts, and notes their pieces. Those
   pieces are *marked*.
2. It divides a *budget* of bytes among the nodes, and sends them Bloom filters of their marked
   pieces. A *filter* is a small table of bits that may wrongly say to keep a piece, but never
   wrongly says to discard one.
3. Each node *sweeps*, which means that it discards the pieces that its filter doesn't keep. It
   spares any that were uploaded or reattached after marking began.

All the while, residents go on uploading, the nodes' clocks disagree, and the network mishandles
some of the messages. A filter keeps some garbage by mistake, but the hashing changes each round, so
later filters catch it.

## Running it

Build it, and then run it on a made-up city. With no new submissions, the garbage dwindles:

    $ stet build -o tmp/bloomsweep
    $ tmp/bloomsweep --activity 0 --rounds 6 --faults 10
    Start: 631,025 pieces on 8 nodes, 142,396 of them garbage.
    Budget: 200,000 bytes a round.

    round            live  bytes sent   discarded     garbage      missed  filters
    1             488,629     200,000      87,585      54,811      54,811  8 sent, 6 accepted, 1 misaddressed
    2             488,629     200,000      27,016      27,795      27,795  8 sent, 7 accepted, 1 damaged
    3             488,629     200,000      25,017       2,778       2,778  8 sent, 8 accepted
    4             488,629     200,000       2,079         699         699  8 sent, 7 accepted, 1 misaddressed
    5             488,629     200,000         574         125         125  8 sent, 8 accepted
    6             488,629     200,000          83          42          42  8 sent, 7 accepted, 1 damaged

    No live piece was discarded.

Each row of the report is one round.

| Column | What it gives |
|-|-|
| `live` | The live pieces on the nodes as the round ends. |
| `bytes sent` | The size of all the round's messages. |
| `discarded` | The pieces of garbage that the nodes discarded. |
| `garbage` | The pieces of garbage that are still on the nodes as the round ends. |
| `missed` | The part of that garbage that has been garbage ever since the round began. |
| `filters` | How many filters were sent, and what the nodes made of those that arrived. |

A filter that arrives is `accepted`, or else refused as `damaged`, `misaddressed` or `outdated`.
Those counts include late filters from the round before. In round 1 above, one filter went to the
wrong node and one didn't arrive, so two nodes weren't swept.

Here are some other runs to try:

    tmp/bloomsweep --budget 30K --nodes 4 --by-node   # a tight budget, so some nodes wait
    tmp/bloomsweep --budget 2K --rounds 365           # a thin link, so filters are partial
    tmp/bloomsweep --clock-error 6h --activity 20000  # bad clocks and busy residents
    tmp/bloomsweep --faults 100                       # no filter arrives properly
    tmp/bloomsweep --help

The city is made up from `--seed`, unless there's a history, and the same options and history always
give the same report. No other file is read, and none is written. The exit code is 2 for a wrong
option or a bad or unreadable history, and 1 if a live piece was discarded, which would be a bug.

## When the budget is small

The budget goes where it should remove the most garbage, so some nodes may get no filter in a round.

A filter with fewer bits than its node has marked pieces is *partial*, and the report counts those,
as in `3 sent (1 partial)`. It covers only a part of the node, which changes with the hashing. So a
small budget still cleans a large node, slowly. Any other filter covers the whole node.

So that no node waits for ever, one node has a *turn* in rounds 10, 20, 30 and so on, and is served
first. It's the next by number on which the office counts garbage, wrapping round. A turn is used up
even if the network mishandles its message, and one filter may not clean the whole node.

## Playing a history

`--history FILE` reads what residents do from a file, or from standard input for `-`. It takes the
place of `--submissions`, `--activity` and `--withdrawn`. Each line is a time and an event:

| Event | What it does |
|-|-|
| `upload DRAFT FILE NODE...` | Attaches a new file, with a piece on each node named. Nodes count from 0, and may repeat. |
| `attach DRAFT FILE` | Reattaches any earlier file. Its swept pieces are uploaded again. |
| `publish DRAFT`, `withdraw DRAFT` | Closes a draft, which its first `upload` or `attach` opened. |
| `reopen DRAFT` | Opens a withdrawn draft again, with all the files that it had. Their swept pieces are uploaded again. |

A name is any word, and spaces or tabs separate words. Blank lines are skipped, as are those whose
first word begins with `#`. A time is written as for `--interval`, counts from the start by the
office's clock, and can't be before the previous one. Round n has the events from n intervals up to,
but not including, n + 1. Earlier ones make the city that `Start:` describes, and any after the last
round are only counted. The whole history is checked first, and its first bad line is reported.
Lines end in LF or CRLF, and one with any other control character but a tab is bad, even a comment.

`--list` names each piece that a round discards or that's uploaded again, and then the garbage
that's left. Its lines go by the files' order of upload, then by piece, then as they happened.

    $ cat history.txt
    0s  upload ann plan.pdf 0 2
    1h  withdraw ann
    40h attach bob plan.pdf
    41h withdraw bob
    9d  attach cy plan.pdf
    $ tmp/bloomsweep --history history.txt --rounds 1 --faults 0 --list
    Start: 2 pieces on 8 nodes, 2 of them garbage.
    Budget: 200,000 bytes a round.

    round            live  bytes sent   discarded     garbage      missed  filters
    1                   0         100           2           2           0  2 sent, 2 accepted
      discarded: plan.pdf piece 1, node 0
      uploaded again: plan.pdf piece 1, node 0
      discarded: plan.pdf piece 2, node 2
      uploaded again: plan.pdf piece 2, node 2

    Left: plan.pdf piece 1, node 0
    Left: plan.pdf piece 2, node 2
    Not played: 1 event after the last round.
    No live piece was discarded.

## Time and memory

With 19 million pieces on eight nodes and four cores, making the city takes about 4 seconds and
1.4 GB, and a round takes about half a second. A city that's too large for memory ends the run with
the exit code 102.

A history of a million events with files of a few pieces takes about 2 seconds and 160 MB. The time
grows with the pieces that are attached, so reattaching a file of 1,000 pieces a million times takes
9 seconds. Withdrawing or reopening a draft goes through all of its pieces too, so a million of
those on a draft of 1,000 pieces take 7 seconds. If such a draft also keeps growing, the time grows
with the square of the events.

## What's proved

These rules are proved for the whole simulation, with any options and any history.

1. **No live piece is discarded,** however small the filter and whatever part it covers. Every live
   piece is on its node after each upload, delivery and step of a sweep.
2. **New work is spared.** A piece that's uploaded or reattached during a round, or whose draft is
   reopened in it, is on its node when that round ends, even if the draft is withdrawn by then.
3. **A damaged, outdated or misaddressed filter deletes nothing.** A node only sweeps against its
   own filter from the current round, whether the network flips a bit, or cuts short, misdirects,
   delays or drops a message.
4. **A round's messages together never exceed the budget.**
5. **No node is passed over for ever.** If the budget is at least 50, a node on which the office
   keeps counting garbage is sent a filter within ten rounds for each node in the city, which is 80
   rounds with eight nodes. The network may still mishandle that filter.
6. **Each round's counts of live pieces and of garbage are true** of what each node holds.

Some smaller rules are proved too:

- No two rounds' filters have the same hashing seed. Nor do any two filters from runs with different
  `--seed`s below 4,294,967,296.
- No submission loses a file, only an open draft gains one, and a published one never changes. A
  reopened draft has exactly the files that it had, and made-up residents never reopen one.
- A message reads back as it was written, and its filter is partial exactly as described above. A
  node accepts it if, and only if, it's well formed, passes its checksum, is addressed to that node,
  hasn't expired, and is from a later round than any that the node has accepted before.
- A history's line is refused if it has a control character other than a tab. Its events are in
  order of time, and none is left over for a later round than its own.
- For `--list`, a record is made each time that a piece leaves a node or comes back, and at no other
  time. Each record is passed on for printing once, in order of piece, and so is just the garbage
  that's left at the end.

The proofs have these limits:

- They assume that a resident can always upload a swept piece again, on reattaching its file or
  reopening its draft. They also rest on every clock being within the stated error, which the
  simulated clocks are proved to be.
- They go by the office's own record of drafts and files, and they stop short of printing.
- A message is proved to be refused if just one of its bytes is changed, or if it's cut short or
  lengthened. Other damage, which this network never does, is left to a CRC-64. That catches
  accidents, and not forgeries.
- They don't rule out a crash, except in src/bloom.stet and src/message.stet. Nowhere do they rule
  out a run that never ends, or that runs out of memory.

The main claims are on `City` in src/city.stet and on `Simulation.run_round` in src/simulation.stet.
The one about different seeds is in src/office.stet, and the one about control characters is in
src/parser.stet. The message format is at the top of src/message.stet.

## What's only tested

**That anything is collected at all is only tested,** since a node that never discarded would keep
every rule above. Tests show that a node discards the garbage that its filter doesn't keep, that
filters make as few mistakes as theory says, and that a new seed makes different ones. They also
show that different `--seed`s leave unrelated garbage, and that larger ones share no hashing either.

**How well a small budget is used is only tested.** That covers the division of the budget, which
isn't always the best split, the order of the turns, and the size of a turn's table. On the default
city with no new submissions or faults, a year at 2K leaves each node under 3% of its garbage. But
garbage that's reattached every round can still draw all the bytes that the turns leave. Tests also
show that a partial filter's part is small enough to be useful, and that every piece is covered in
the end, at even or uneven gaps. That comes by chance, so it has no deadline.

**Reading the input is only tested.** Tests show that the options reach the simulation, that a
history's lines become the right drafts, files and events in the office's record, and that each
event is played in its place among the steps of marking and sweeping. They also show that bad lines
are refused, and that a refusal doesn't print a control character.

**Printing is only tested.** That covers how the report adds up and prints its numbers, and all of
its `bytes sent`, `discarded`, `missed` and `filters` columns. It also covers whether `--list`
prints each line in the right round and under the right names, with a piece's lines in the order
they happened. Generated histories are checked against a plain model, in src/history_model.tests.

**That the simulation is as hard as it says is only tested.** Tests show that clocks disagree up to
the stated error, that residents are active while the nodes sweep, and that the network mishandles
its share of the messages.

Every run also checks each discarded piece against reference counts that the office and the nodes
never see. Those counts are proved to agree with the office's record. That a loss would be counted,
reported and end the run with 1 is tested, by slipping a node a forged filter.
