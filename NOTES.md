# Notes

## Open questions about the spec
- **Is a brand-new node "revived"?** Here it is: `revived` has every node that's live after a batch
  and wasn't before it. Telling new nodes from returning ones would mean remembering every node that
  was ever stranded. Likewise a node that has never been live is never reported as stranded.
- **Can one node refer to another twice?** Here it can't. Edges and roots are sets, so one removal
  undoes any number of additions. A caller whose document links to an asset twice has to report the
  removal only when the last link goes.
- **What can be previewed?** The spec says "a removal". Here that's any number of roots, edges and
  nodes, removed together. Additions can't be previewed.
- **Should a node that was never live be reported when its last edge goes?** Here it isn't. If an
  unpublished draft refers to an image, and the draft is removed, the image is in no report and is
  no longer in `dead_nodes`. The same goes for a node that's linked and unlinked in one batch. A
  caller that only deletes what it's told about keeps those forever. A report could have a third
  set, of the nodes that the batch forgot.
- **How fast must a change be when it strands little?** The spec doesn't say. Here the four kinds
  that README.md lists can revisit much of the graph each time. Moving a root 8,000 steps along a
  list that links both ways takes 6 s, and that grows with the square of the length. Dynamic trees
  in place of ranks would make deep moves cheap, but need a new repair and new proofs.

## Rules that must always hold
1. Nothing that a root still reaches is ever called dead, or reported as stranded.
2. Nothing that no root reaches is ever called live, even if it's part of a loop.
3. A batch reports exactly the nodes that it stranded or revived. One that loses and regains support
   within the batch isn't mentioned.
4. Every live node has an explanation, and it's a path of current edges from a root.
5. A preview changes nothing, and names exactly the nodes that the removal would strand.
6. The roots and edges are the ones that I reported. The tracker never adds or drops one by itself.
7. No call panics or loops forever, whatever it's given.

## Other rules
- An explanation passes through no root but its first, so a root's explanation is just itself.
- A live node that's removed with `:node` is reported as stranded, like any other.
- An edge may lead from a node to itself, and gives it no support.
- The order of the nodes in a report or a preview means nothing.
