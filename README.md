# bloomsweep

Simulates garbage collection across a consultation office's storage nodes. In each round, the office
traces its live submissions, divides a byte budget among the nodes, and sends each a Bloom filter of
the pieces to keep. The nodes sweep while residents go on uploading, their clocks disagree and the
network mishandles messages. A filter keeps some garbage by mistake, but the hashing changes each
round, so later filters catch it. A filter with fewer bits than its node has marked pieces is
partial: it covers only a part of the node, which changes with the hashing. So a small budget still
cleans a large node, slowly.

The budget goes where it should remove the most garbage, but in rounds 10, 20, 30 and so on, one
node has a turn and is served first. It's the next by number on which the office counts garbage,
wrapping round. So if the budget is at least 50, a node that keeps having garbage counted is sent a
filter within ten rounds for each node in the city, which is 80 rounds with eight nodes. A turn is
used up even if the network mishandles its message, and one filter may not clean the whole node.

## Running it

Build it with `stet build -o tmp/bloomsweep`. With no new submissions, the garbage dwindles:

    $ tmp/bloomsweep --activity 0 --rounds 6 --faults 10
    Start: 631,025 pieces on 8 nodes, 142,396 of them garbage.
    Budget: 200,000 bytes a round.

    round            live  bytes sent   discarded     garbage      missed  filters
    1             488,629     200,000      87,585      54,811      54,811  8 sent, 6 accepted, 1 misaddressed
    2             488,629     200,000      27,016      27,795      27,795  8 sent, 7 accepted, 1 damaged
    3             488,629     200,000      25,017       2,778       2,778  8 sent, 8 accepted
    4             488,629     200,000       2,079         699         699  8 sent, 7 accepted, 1 misaddressed
    5             488,629     200,000         574         125         125  8 sent, 8 accepted
    6             488,629     200,000          83          42          42  8 sent, 7 accepted, 1 damaged

    No live piece was discarded.

`live` and `garbage` count the pieces on the nodes as the round ends. `missed` is the part of that
garbage that has been garbage ever since the round began. `filters` says how many were sent, how
many of those were partial, as in `3 sent (1 partial)`, and what the nodes made of those that
arrived, including late ones from the round before.

    tmp/bloomsweep --budget 30K --nodes 4 --by-node   # a tight budget, so some nodes wait
    tmp/bloomsweep --budget 2K --rounds 365           # a thin link, so filters are partial
    tmp/bloomsweep --clock-error 6h --activity 20000  # bad clocks and busy residents
    tmp/bloomsweep --faults 100                       # no filter arrives properly
    tmp/bloomsweep --help

The city is made up from `--seed`, unless there's a history, and the same options and history always
give the same report. No other file is read, and none is written. The exit code is 2 for a wrong
option or a bad or unreadable history, and 1 if a live piece was discarded, which would be a bug. A
city that's too large for memory ends the run with 102. With 19 million pieces on eight nodes and
four cores, making the city takes about 4 seconds and 1.4 GB, and a round about half a second. The
message format is at the top of src/message.stet.

## Playing a history

`--history FILE` reads what residents do from a file, or from standard input for `-`. It takes the
place of `--submissions`, `--activity` and `--withdrawn`. Each line is a time and an event:

| Event | What it does |
|-|-|
| `upload DRAFT FILE NODE...` | Attaches a new file, with a piece on each node named. Nodes count from 0, and may repeat. |
| `attach DRAFT FILE` | Reattaches any earlier file. Its swept pieces are uploaded again. |
| `publish DRAFT`, `withdraw DRAFT` | Closes a draft, which its first `upload` or `attach` opened. |
| `reopen DRAFT` | Opens a withdrawn draft again, with all the files that it had. Their swept pieces are uploaded again. |

A name is any word, and spaces or tabs separate words. Blank lines are skipped, as are those whose
first word begins with `#`. A time is written as for `--interval`, counts from the start by the
office's clock, and can't be before the previous one. Round n has the events from n intervals up to,
but not including, n + 1. Earlier ones make the city that `Start:` describes, and any after the last
round are only counted. The whole history is checked first, and its first bad line is reported.
Lines end in LF or CRLF, and one with any other control character but a tab is bad, even a comment.

`--list` names each piece that a round discards or that's uploaded again, and then the garbage
that's left. Its lines go by the files' order of upload, then by piece, then as they happened.

    $ cat history.txt
    0s  upload ann plan.pdf 0 2
    1h  withdraw ann
    40h attach bob plan.pdf
    41h withdraw bob
    9d  attach cy plan.pdf
    $ tmp/bloomsweep --history history.txt --rounds 1 --faults 0 --list
    Start: 2 pieces on 8 nodes, 2 of them garbage.
    Budget: 200,000 bytes a round.

    round            live  bytes sent   discarded     garbage      missed  filters
    1                   0         100           2           2           0  2 sent, 2 accepted
      discarded: plan.pdf piece 1, node 0
      uploaded again: plan.pdf piece 1, node 0
      discarded: plan.pdf piece 2, node 2
      uploaded again: plan.pdf piece 2, node 2

    Left: plan.pdf piece 1, node 0
    Left: plan.pdf piece 2, node 2
    Not played: 1 event after the last round.
    No live piece was discarded.

A million events with files of a few pieces take about 2 seconds and 160 MB. The time grows with the
pieces that are attached, so reattaching a file of 1,000 pieces a million times takes 9 seconds.
Withdrawing or reopening a draft goes through all of its pieces too, so a million of those on a
draft of 1,000 pieces take 7 seconds.

## What's proved

These hold for the whole simulation, from `main` down, with any options and any history. They go by
the office's own record of drafts and files. That a history's events get into that record correctly
is only tested, and so is printing the results. The claims are on `City` in src/city.stet and on
`Simulation.run_round` in src/simulation.stet.

- No live piece is discarded, however small the filter and whatever part it covers. Every piece of a
  published submission or an open draft is on its node after each upload, delivery and step of a
  sweep.
- A piece that's uploaded or reattached during a round is on its node when that round ends, even if
  its draft has been withdrawn by then. So is every piece of a draft that's reopened in the round.
- A node only sweeps against a filter that's addressed to it and is from the current round, whether
  the network flips a bit, or cuts short, misdirects, delays or drops a message.
- No two rounds' filters have the same hashing seed. Nor do any two filters from runs with different
  `--seed`s below 4,294,967,296, by `seeds_share_no_hashing` in src/office.stet.
- The messages that are sent in a round together never exceed the budget.
- If the budget is at least 50, a node on which the office keeps counting garbage is sent a filter
  within ten rounds for each node in the city. The network may still mishandle it.
- Each round's counts of live pieces and of garbage are true of what each node holds.
- A history's line is refused if it has a control character other than a tab. This claim is on
  `Parser.add_line` in src/history.stet. That the refusal doesn't print it is only tested.
- For `--list`, exactly one move is recorded each time a piece leaves a node or comes back, and none
  otherwise. Each is passed on for printing once, in order of piece.
- The pieces that are passed on for `Left` are just those that are on their nodes and aren't live,
  once each and in order.

They rest on these, which are proved too. A piece is *recent* if, by its node's clock, it was last
stored no earlier than the round's start less the clock error.

- A history's events are in order of time, and none is left over for a later round than its own.
- Attaching a piece stores it anew, at the time that its node's clock shows, and no clock is ever
  further out than the stated error. Reopening a draft makes each of its pieces recent, too. In both
  cases, it's assumed that the resident can upload again any piece that has been swept.
- When marking ends, every live piece is either marked or recent. A node's filter keeps all of its
  marked pieces, and the node spares the recent ones, even on the slowest clock.
- A filter is partial exactly when its table has fewer bits than its node has marked pieces. Any
  other filter covers every piece.
- No submission loses an attachment, only an open draft gains one, and a published one never
  changes.
- A reopened draft is open, with exactly the files that it had when it was withdrawn, and reopening
  it changes no other submission. Made-up residents never reopen a draft.
- A message reads back as it was written, including what it covers. It's refused if just one of its
  bytes is changed, or if it's cut short or lengthened. Other damage is left to its checksum.
- A node accepts a message if, and only if, it's well formed, passes its checksum, is addressed to
  that node, hasn't expired, and is from a later round than any that the node has accepted before.
- A node only discards a piece if it has accepted a filter that hasn't expired, the piece is in the
  filter's part, the filter doesn't keep it, and it isn't recent. Within the stated clock error, a
  filter can't discard anything once the next round begins.

The proofs don't rule out a crash, except in src/bloom.stet and src/message.stet. Nowhere do they
rule out a run that never ends, or that runs out of memory.

## What's only tested or checked

- That anything is collected at all, since a node that never discarded would keep every rule above.
  Tests show that a node discards the garbage that its filter doesn't keep, that filters make as few
  mistakes as theory says, and that a new seed makes different ones.
- That different `--seed`s leave unrelated garbage, and that larger ones share no hashing either.
- Which pieces are in a partial filter's part: that it's small enough to be useful, and that every
  piece is covered in the end, at even or uneven gaps. That comes by chance, so it has no deadline.
- That the budget is divided well, though it isn't always the best split. On the default city with
  no new submissions or faults, a year at 2K leaves each node under 3% of its garbage. On a small
  budget, garbage that's reattached every round can still draw all the bytes that the turns leave.
- The order of the turns, and the size of the table that a turn gives.
- That the simulation is as hard as it says: clocks disagree up to the stated error, residents are
  active while the nodes sweep, and the network mishandles its share of the messages.
- That the options reach the simulation, and that the report adds up and prints its numbers
  properly. The `bytes sent`, `discarded`, `missed` and `filters` columns are only tested.
- That a history's lines become the right drafts, files and events, that bad ones are refused, and
  that each event is played in its place among the steps of marking and sweeping.
- That the list prints the moves and the garbage that it's passed: in the right round, under the
  right names, and with a piece's moves in the order they happened. Generated histories are also
  checked against a plain model, in src/history_model.tests.
- Every run also checks each discarded piece against reference counts that the office and the nodes
  never see. Those counts are proved to agree with the catalog. That a loss would be counted,
  reported and end the run with 1 is tested, by slipping a node a forged filter.
- A change to more than one byte, which this network never makes, is left to a CRC-64. That catches
  accidents, and not forgeries.
