# bloomsweep

Simulates garbage collection across a consultation office's storage nodes. In each round, the office
traces its live submissions, divides a byte budget among the nodes, and sends each a Bloom filter of
the pieces to keep. The nodes sweep while residents go on uploading, their clocks disagree and the
network mishandles messages. A filter keeps some garbage by mistake, but the hashing changes each
round, so later filters catch it.

## Running it

Build it with `stet build -o tmp/bloomsweep`. With no new submissions, the garbage dwindles:

    $ tmp/bloomsweep --activity 0 --rounds 6 --faults 10
    Start: 631,025 pieces on 8 nodes, 142,396 of them garbage.
    Budget: 200,000 bytes a round.

    round            live  bytes sent   discarded     garbage      missed  filters
    1             488,629     200,000      87,517      54,879      54,879  8 sent, 6 accepted, 1 misaddressed
    2             488,629     200,000      27,017      27,862      27,862  8 sent, 7 accepted, 1 damaged
    3             488,629     200,000      25,101       2,761       2,761  8 sent, 8 accepted
    4             488,629     200,000       2,091         670         670  8 sent, 7 accepted, 1 misaddressed
    5             488,629     200,000         535         135         135  8 sent, 8 accepted
    6             488,629     200,000          93          42          42  8 sent, 7 accepted, 1 damaged

    No live piece was discarded.

`live` and `garbage` count the pieces on the nodes as the round ends. `missed` is the part of that
garbage that was already garbage when the round began. `filters` says how many were sent, and what
the nodes made of those that arrived, including late ones from the round before.

    tmp/bloomsweep --budget 30K --nodes 4 --by-node   # a tight budget, so the nodes take turns
    tmp/bloomsweep --clock-error 6h --activity 20000  # bad clocks and busy residents
    tmp/bloomsweep --faults 100                       # no filter arrives properly
    tmp/bloomsweep --help

The city is made up from `--seed`, and the same options always give the same report. No files are
read or written. The exit code is 2 for a wrong option, and 1 if a live piece was discarded, which
would be a bug. With 19 million pieces on eight nodes and four cores, making the city takes about 4
seconds and 1.4 GB, and a round about half a second. The message format is at the top of
src/message.stet.

## What's proved

- Marking marks every piece of each submission that it visits, unless that's withdrawn by then.
- A node's filter keeps every marked piece of that node, however small it is, and the message reads
  back as it was written.
- A round's messages together never exceed the budget.
- A node only accepts a message that's intact, addressed to it, unexpired and newer than its last.
  A message with one byte changed, or that's cut short or lengthened, is never taken as intact.
- A node only discards a piece if it has accepted a list that hasn't expired, the filter doesn't
  keep the piece, and the piece is older than the list's cutoff.
- If a node's clock is within the stated error, a list can't discard a piece that was stored after
  its marking began, and can't discard anything once the next round begins.
- No two rounds have the same hashing seed.

## What's only tested or checked

- That the simulation puts those parts together properly, so that no live piece is lost. Above all,
  attaching a piece has to store it anew. This is tested on generated scenarios. Every run also
  checks each discarded piece against reference counts that the office and the nodes never see.
- That a node does discard the garbage that its filter doesn't keep, that filters make as few
  mistakes as theory says, and that a new seed makes different ones.
- That the budget is divided well, and that the report's numbers are right.
- Damage to more than one byte is left to a CRC-64. That catches accidents, and not forgeries.
