# Notes

## Rules that must always hold
They hold for any history, just as for a made-up city.

1. No piece of a published submission or an open draft is discarded, however small the filter, and
   whatever part of its node it covers.
2. A piece that was uploaded or reattached after marking began is spared in that round, as long as
   the node's clock is within the stated error.
3. A reopened draft has exactly the files that it had when it was withdrawn. Reopening it reattaches
   all of their pieces, so rule 2 spares them even if it's withdrawn again.
4. A filter deletes nothing if it's outdated, meant for another node or damaged, even if the damage
   is to where it says what it covers. No filter deletes anything outside the part that it covers.
5. A round's messages together never exceed the byte budget.
6. The hashing changes each round, so garbage that one filter kept by mistake can be caught later.
   Different seeds hash independently, in every round.
7. If the budget is at least 50, a node on which the office keeps counting garbage is sent a filter
   within ten rounds for each node in the city.
8. The report gives the garbage that's really on the nodes, and the `--list` listing is true and
   complete. Each time a piece leaves a node or comes back, that round has exactly one line for it,
   and `Left` names just the garbage that's really there.
9. Nothing that the program prints carries a control character from a history.

## Other rules

### Rounds and clocks
- Marking takes the first quarter of `--interval`, and sweeping the second, in eight evenly spaced
  steps each. Marking starts from the newest draft. A step comes before a history's event of the
  same time, and such events go in the file's order.
- A node's clock jumps about during a round, by up to the clock error on either side of the
  office's, though every clock is right before round 1. So garbage that was uploaded or reattached
  within twice the error before marking began may be spared until the next round.
- A filter is outdated once the next round's marking begins, whether or not the node has heard of
  that round, and a node gives up early by the clock error. An error of more than a quarter of the
  interval is refused, since a filter could then expire before it's used.

### Filters and the budget
- A partial filter covers the share of its node that leaves about one bit for each marked piece.
  Each round's hashing draws that part afresh, so a piece has the same chance of being covered by
  every filter of a given share, whichever came before or were lost. The report counts a partial
  filter when it's sent, whatever becomes of it.
- The budget counts whole messages, and each takes 49 bytes besides its table, so a budget under 50
  sends nothing. What a round doesn't spend isn't carried over. The nodes' piece counts travel
  outside the budget.
- The office counts a node's garbage as the pieces that it says it holds, less those that were
  marked, or uploaded during marking. Old garbage that's reattached during marking may still be
  counted.
- A node's turn gives its table a bit for each marked piece, rounded up to whole bytes and at least
  one, or as much of that as the budget allows. The search for the first turn starts at node 0.
- The bytes that a turn leaves may also go to its node. A partial filter competes for bytes by what
  it should remove from its part, and any filter stops growing once it's expected to leave under
  0.01 pieces. A node may get no filter in a round, and then discards nothing.
- A mishandled message has a bit flipped, is cut short, goes to the next node, is held until the
  next round begins, or is dropped. It isn't sent again. With one node, a misdirected one is lost.

### Histories
- Only an open draft can be withdrawn or published. A withdrawn one can be reopened however much
  later, and its pieces are swept like any garbage in the meantime.
- A history's time is anything that `--interval` takes and that's one word, or zero. So a negative
  one is malformed, as is one that's finer than a microsecond.
- Only spaces and tabs separate a history's words. Names are compared and listed byte for byte, and
  needn't be UTF-8. A byte-order mark at the start is ignored.
- A control character is a byte from 0 to 31 except tab, byte 127, or U+0080 to U+009F in UTF-8,
  even among bytes that aren't UTF-8. A CR counts unless an LF follows it, even at the file's end.
  The refusal gives the code of the line's first one, whatever else is wrong with the line.
- An upload names at least one node, in digits alone.

### Options and output
- A time that's well written is refused as `too large`, in a history or an option, if it's over 2^60
  microseconds (about 36,558 years), or has a number of 2^64 or more.
- `--submissions`, `--activity` and `--withdrawn` are refused with `--history` even at their default
  values.
- An option that takes a value is refused if it's given twice, even with the same value. A flag may
  be repeated.
- If a bug ever loses a live piece, the run stops after that round, and says how many were lost.
- `Not played` writes its count with commas, as the report does. The listing's piece and node
  numbers have none.
