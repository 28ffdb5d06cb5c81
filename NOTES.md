# Notes

## Open questions
- **Are an open draft's attachments live?** SPEC.md says that published submissions are traced, and
  that withdrawn drafts leave garbage. It doesn't mention a draft that's still being written. Its
  attachments are traced too, or it could be published with pieces missing.
- **Is the budget for one round or the whole run?** It's for each round, and counts whole messages,
  with their headers and checksums. What a round doesn't spend isn't carried over.
- **When is a filter outdated?** From when the next round's marking begins, whether or not the node
  has heard of that round. A node can't trust its clock, so it gives up early by the clock error.
- **Should a small budget still clean a large node?** A filter covers a whole node, and with much
  less than a bit for each live piece it keeps nearly everything. So with `--budget 1000`, the six
  largest nodes discard nothing in 100 rounds. The alternative is a filter that covers a different
  share of a node's pieces in each round, which needs another field in the message.
- **Can a resident always upload a swept attachment again?** The simulation takes it that they can,
  and rule 1 depends on that. If they may no longer have the file, reattaching it would have to be
  refused once any of its pieces is gone.

## Rules that must always hold
1. No piece of a published submission or an open draft is discarded, however small the filter.
2. A piece that was uploaded or reattached after marking began is spared in that round, as long as
   the node's clock is within the stated error.
3. A damaged filter deletes nothing, and nor does one that was meant for another node.
4. An outdated filter deletes nothing.
5. A round's messages together never exceed the byte budget.
6. The hashing changes each round, so garbage that one filter kept by mistake can be caught later.
7. The report gives the garbage that's really on the nodes.

## Other rules
- The clock error is the most that a node's clock differs from the office's, in either direction.
  Clocks jump about within it during a round.
- Marking takes the first quarter of `--interval`, and sweeping the second. A clock error of more
  than a quarter of the interval is refused, since a filter could then expire before it's used.
- Garbage that was uploaded or reattached within twice the clock error before marking began may be
  spared until the next round.
- Only a draft can be withdrawn, and that's final. Its attachments can still be attached to another
  draft, and any pieces that have been swept by then are uploaded again.
- A message takes 45 bytes besides its filter, so a budget under 46 sends nothing.
- Bytes go where they should remove the most garbage, judged by how many pieces each node says it
  holds, less those that were marked, or uploaded during marking. Old garbage that's reattached
  during marking may still be counted. The nodes' reports don't count against the budget.
- A node may get no filter in a round, and then discards nothing. A filter stops growing once it's
  expected to miss under 0.01 pieces.
- A mishandled message has a bit flipped, is cut short, goes to the next node, is held until the
  next round begins, or is dropped. It isn't sent again. With one node, a misdirected one is lost.
- If a bug ever loses a live piece, the run stops after that round, and says how many were lost.
