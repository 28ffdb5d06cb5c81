# Notes

## Open questions
- **Are an open draft's attachments live?** SPEC.md says that published submissions are traced, and
  that withdrawn drafts leave garbage. It doesn't mention a draft that's still being written. Its
  attachments are traced too, or it could be published with pieces missing.
- **Is the budget for one round or the whole run?** It's for each round, and counts whole messages,
  with their headers and checksums. What a round doesn't spend isn't carried over.
- **When is a filter outdated?** From when the next round's marking begins, whether or not the node
  has heard of that round. A node can't trust its clock, so it gives up early by the clock error.

## Rules that must always hold
1. No piece of a published submission or an open draft is discarded, however small the filter.
2. A piece that was uploaded or reattached after marking began is spared in that round, as long as
   the node's clock is within the stated error.
3. A damaged filter deletes nothing, and nor does one that was meant for another node.
4. An outdated filter deletes nothing.
5. A round's messages together never exceed the byte budget.
6. The hashing changes each round, so garbage that one filter kept by mistake can be caught later.
7. The report gives the garbage that's really on the nodes.
