# Notes

## Open questions
- **How is a circuit built one node at a time?** If both ends of every span had to agree exactly,
  no single node could ever be changed. So a node may *expect* a slot that nobody sends yet, but may
  never *send* on a slot that its neighbour doesn't expect. A circuit is built from its drop back to
  its add, and taken down from its add. Several nodes can also be changed in one request.
- **What is "misconnected"?** Every mapping names its circuit. A slot is misconnected if the next
  node doesn't expect it, or expects another circuit on it.
- **Is a circuit one-way?** Yes, since a trace has one add and exactly one drop. A two-way service
  is two circuits, with two names. There's no drop-and-continue, and no protection copy.
- **Who may do what?** The spec doesn't say. One server serves one operator, nobody signs up by
  themselves, and everyone who has an account may read and push to every ring.

## Rules that must always hold
1. Whatever a node sends lands on a slot where the next node expects that same circuit.
2. On every span and in each direction, a slot carries at most one circuit.
3. Every trace starts at one add and ends at exactly one drop, visits no node twice and never loops.
4. A refused map leaves the stored ring unchanged, and a map that breaks no rule isn't refused.
5. An accepted map is never lost, and an export shows the whole ring as it was at one moment.
6. Nobody reads or changes a ring without an account or that ring's own key.
