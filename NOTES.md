# Notes

## Open questions about the spec
None.

## Rules that must always hold
1. Nothing that a root still reaches is ever called dead, or reported as stranded.
2. Nothing that no root reaches is ever called live, even if it's part of a loop.
3. A batch reports exactly the nodes that it stranded or revived. One that loses and regains support
   within the batch is neither.
4. Every live node has an explanation, and it's a path of current edges from a root.
5. A preview changes nothing. That of a removal names exactly the nodes that it would strand, and
   that of a sweep exactly the nodes that the sweep would return, with the same limit or none.
6. The roots, edges and declarations are the ones that I reported, less what my sweeps took. The
   tracker never adds or drops one by itself.
7. No call panics or loops forever, whatever it's given.
8. The tracker never lets go of a node without telling me. A node is *known* while it's a root, an
   edge names it or it's declared. Every node that I've added is still known, or has been reported as
   forgotten, by a batch or a sweep, since I last added it.
9. A node that's reported as forgotten isn't a root or declared, and no edge names it, even one from
   a dead node.
10. Unless I remove it by name, a declared node is never forgotten until it has been dead for the
    whole grace period of the sweep that takes it.
11. A sweep leaves no broken link: if a node is still known afterward, it has every outgoing edge
    that it had before. No node stops or starts being live.
12. A limit only puts deletion off. Repeating a sweep with a limit of 1 or more until it returns
    nothing, with no change in between, gives the same nodes as one sweep with no limit, each once.

## Other rules
- A live node that's removed with `:node` is reported as stranded, like any other.
- An edge may lead from a node to itself, and gives it no support.
- The order of the nodes in a report, a sweep or a preview means nothing.
- A declaration restarts a wait even if the same batch then removes the node and links it again.
- An undeclared node counts toward a sweep's limit if it's picked for its own wait.
- When a limited sweep finds no choice of the oldest nodes that keeps rule 11, it goes by *turns*. A
  node's turn is the latest start among its own wait and those of the nodes with a path to it. It goes
  with or after those nodes, and no later turn begins until its own is over. So a sweep stops short of
  its limit if only loops that don't fit, and what they refer to, are left of a turn. If it would then
  take nothing, it takes one of those loops.
