# Notes

## Open questions about the spec
- **Is a brand-new node "revived"?** Here it is: `revived` has every node that's live after a batch
  and wasn't before it. Telling new nodes from returning ones would mean remembering every node that
  was ever stranded. Likewise a node that has never been live is never reported as stranded.
- **Can one node refer to another twice?** Here it can't. Edges and roots are sets, so one removal
  undoes any number of additions. A caller whose document links to an asset twice has to report the
  removal only when the last link goes.
- **What can be previewed?** The spec says "a removal". Here that's any number of roots, edges and
  nodes, removed together. Additions can't be previewed.

## Rules that must always hold
1. Nothing that a root still reaches is ever called dead, or reported as stranded.
2. Nothing that no root reaches is ever called live, even if it's part of a loop.
3. A batch reports exactly the nodes that it stranded or revived. One that loses and regains support
   within the batch isn't mentioned.
4. Every live node has an explanation, and it's a path of current edges from a root.
5. A preview changes nothing, and names exactly the nodes that the removal would strand.
6. The roots and edges are the ones that I reported. The tracker never adds or drops one by itself.
7. No call panics or loops forever, whatever it's given.

## Other rules
- An explanation passes through no root but its first, so a root's explanation is just itself.
- A live node that's removed with `:node` is reported as stranded, like any other.
- An edge may lead from a node to itself, and gives it no support.
- The order of the nodes in a report or a preview means nothing.
