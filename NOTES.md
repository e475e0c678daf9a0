# Notes

## Open questions about the spec
None.

## Rules that must always hold
1. Nothing that a root still reaches is ever called dead, or reported as stranded.
2. Nothing that no root reaches is ever called live, even if it's part of a loop.
3. A batch reports exactly the nodes that it stranded or revived. One that loses and regains support
   within the batch is neither.
4. Every live node has an explanation, and it's a path of current edges from a root.
5. A preview changes nothing, and names exactly the nodes that the removal would strand.
6. The roots and edges are the ones that I reported. The tracker never adds or drops one by itself.
7. No call panics or loops forever, whatever it's given.
8. The tracker never lets go of a node without telling me. A node is *known* while it's a root or an
   edge names it. Every node that I've added is still known, or has been reported as forgotten since
   I last added it.
9. A node that's reported as forgotten isn't a root, and no edge names it, even one from a dead node.

## Other rules
- `forgotten` has exactly the nodes that aren't known at the end of a batch, but that were known at
  its start or are named by one of its additions. Naming an unknown node in a removal doesn't count.
- A node can be both stranded and forgotten. One that was never live is never reported as stranded.
- A new node that's live counts as revived.
- Edges and roots are sets, and aren't counted.
- `preview` takes removals only.
- Letting go of one item of a queue whose items each refer to an asset costs no more when the queue
  is longer or the asset has more parts, in whatever order the edges were reported. Only the batch
  that strands the asset pays for its parts. README.md has to say which other queues are slow.
- Three slow changes are accepted, and README.md has to list them: moving a root along a list that
  links both ways, moving a node to a deep parent, and stranding a node that many dead ones refer
  to. So is its limit on `must not panic`.
- An explanation passes through no root but its first, so a root's explanation is just itself.
- A live node that's removed with `:node` is reported as stranded, like any other.
- An edge may lead from a node to itself, and gives it no support.
- The order of the nodes in a report or a preview means nothing.
