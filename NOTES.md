# Notes

## Open questions
None.

## Rules that must always hold
1. No piece of a published submission or an open draft is discarded, however small the filter, and
   whatever part of its node it covers.
2. A piece that was uploaded or reattached after marking began is spared in that round, as long as
   the node's clock is within the stated error. Reopening a draft reattaches all of its pieces.
3. A damaged filter deletes nothing, even if the damage is to where it says what it covers. Nor does
   one that was meant for another node.
4. An outdated filter deletes nothing.
5. A round's messages together never exceed the byte budget.
6. The hashing changes each round, so garbage that one filter kept by mistake can be caught later.
   Different seeds hash independently, in every round.
7. The report gives the garbage that's really on the nodes.
8. A filter deletes nothing outside the part that it covers.
9. These rules hold for any history, just as for a made-up city.
10. The list is true and complete. Each time a piece leaves a node or comes back, that round has
    exactly one line for it, and `Left` names just the garbage that's really there.
11. A reopened draft has exactly the files that it had when it was withdrawn.
12. If the budget is at least 50, a node on which the office keeps counting garbage is sent a filter
    within ten rounds for each node in the city.
13. Nothing that the program prints carries a control character from a history.

## Other rules
- An open draft's attachments are live.
- The budget is for each round, and counts whole messages. What a round doesn't spend isn't carried
  over. The nodes' piece counts travel outside it.
- A filter is outdated once the next round's marking begins, whether or not the node has heard of
  that round. A node can't trust its clock, so it gives up early by the clock error.
- The clock error is the most that a node's clock differs from the office's, in either direction.
  Clocks jump about within it during a round.
- Marking takes the first quarter of `--interval`, and sweeping the second. A clock error of more
  than a quarter of the interval is refused, since a filter could then expire before it's used.
- Garbage that was uploaded or reattached within twice the clock error before marking began may be
  spared until the next round.
- Only an open draft can be withdrawn, and only a history's `reopen` brings it back, however much
  later. Its attachments can still be attached to another draft, and the resident can always upload
  again any pieces that have been swept by then.
- A withdrawn draft's pieces are swept like any garbage, though it may be reopened. Reopening it has
  those that are gone uploaded again, and spares all of them for the rest of that round, even if
  it's withdrawn again.
- A filter is partial exactly when its table has fewer bits than its node has marked pieces. Any
  other filter covers the whole node.
- A partial filter covers the share of its node that leaves about one bit for each marked piece.
- The part is drawn afresh by each round's hashing. So a piece has the same chance of being
  covered by every filter of a given share, whichever came before or were lost, but no set round.
- A message says what it covers. Whole or partial, it takes 49 bytes besides its table, so a budget
  under 50 sends nothing. Its checksum needn't stop a forgery.
- The report counts a partial filter when it's sent, whatever becomes of it.
- The office counts a node's garbage as the pieces that it says it holds, less those that were
  marked, or uploaded during marking. Old garbage that's reattached during marking may still be
  counted.
- A node's turn gives its table a bit for each marked piece, rounded up to whole bytes and at least
  one, or as much of that as the budget allows. The search for the first turn starts at node 0.
- All other bytes go where they should remove the most garbage, which may be the node that has the
  turn. A partial filter is judged by what it should remove from its part.
- A node may get no filter in a round, and then discards nothing. A filter stops growing once it's
  expected to miss under 0.01 pieces.
- A mishandled message has a bit flipped, is cut short, goes to the next node, is held until the
  next round begins, or is dropped. It isn't sent again. With one node, a misdirected one is lost.
- If a bug ever loses a live piece, the run stops after that round, and says how many were lost.
- Marking and sweeping take eight evenly spaced steps each, and marking starts from the newest
  draft. A step comes before a history's event of the same time, and such events go in the file's
  order.
- A history's events before round 1 are played while every clock is right.
- A history's time is anything that `--interval` takes and that's one word, or zero. So a negative
  one is malformed, as is one that's finer than a microsecond.
- A time that's well written is refused as `too large`, in a history or an option, if it's over 2^60
  microseconds (about 36,558 years), or has a number of 2^64 or more.
- Only spaces and tabs separate a history's words. Names are compared and listed byte for byte, and
  needn't be UTF-8. A byte-order mark at the start is ignored.
- A control character is a byte from 0 to 31 except tab, byte 127, or U+0080 to U+009F in UTF-8,
  even among bytes that aren't UTF-8. A CR counts unless an LF follows it, even at the file's end.
  The refusal gives the code of the line's first one, whatever else is wrong with the line.
- An upload names at least one node, in digits alone.
- `--submissions`, `--activity` and `--withdrawn` are refused with `--history` even at their default
  values.
- An option that takes a value is refused if it's given twice, even with the same value. A flag may
  be repeated.
- `Not played` writes its count with commas, as the report does. The list's piece and node numbers
  have none.
