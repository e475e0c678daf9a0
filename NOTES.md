# Notes

## Open questions about the spec
None.

## Rules that must always hold
1. Nothing that a root still reaches is ever called dead, or reported as stranded.
2. Nothing that no root reaches is ever called live, even if it's part of a loop.
3. A batch reports exactly the nodes that it stranded or revived. One that loses and regains support
   within the batch is neither.
4. Every live node has an explanation, and it's a path of current edges from a root.
5. A preview changes nothing. That of a removal names exactly the nodes that it would strand, and
   that of a sweep exactly the nodes that the sweep would return, with the same limit or none.
6. The roots, edges and declarations are the ones that I reported, less what my sweeps took. The
   tracker never adds or drops one by itself.
7. No call panics or loops forever, whatever it's given.
8. The tracker never lets go of a node without telling me. A node is *known* while it's a root, an
   edge names it or it's declared. Every node that I've added is still known, or has been reported as
   forgotten, by a batch or a sweep, since I last added it.
9. A node that's reported as forgotten isn't a root or declared, and no edge names it, even one from
   a dead node.
10. Unless I remove it by name, a declared node is never forgotten until it has been dead for the
    whole grace period of the sweep that takes it.
11. A sweep leaves no broken link: if a node is still known afterward, it has every outgoing edge
    that it had before. No node stops or starts being live.
12. A limit only puts deletion off. Repeating a sweep with a limit of 1 or more until it returns
    nothing, with no change in between, gives the same nodes as one sweep with no limit, each once.

## Other rules
- `forgotten` has exactly the nodes that aren't known at the end of a batch, but that were known at
  its start or are named by one of its additions. Naming an unknown node in a removal doesn't count.
- Declaring is an addition, and never makes a node live. *Dead* means known but not live. A
  declaration isn't counted, and ends only when `:node` removes the node or a sweep takes it.
- The clock starts at 0, and only I set it. Setting it to an earlier time does nothing.
- Just the dead nodes have a *wait*. It begins at the clock's time in the latest batch that made the
  node known, stranded it, declared it (even again), or took away an edge into it. Declaring aside,
  only a batch's start and end count. A sweep restarts no wait.
- So a declaration restarts a wait even if the same batch then removes the node and links it again.
- A dead node is *young* if the clock, less the start of its wait, is below the grace period. It's
  *due* unless it's young, or a path of edges leads to it from a young node. A negative grace period
  counts as 0.
- A sweep with no limit removes every due node with its edges. Any sweep returns the nodes that it
  forgets. Those include an undeclared node that's left with no edge, even a young one. README.md has
  to say that only declared nodes are sure of their grace.
- A sweep with a *limit* removes that many due nodes, or all if there are no more, taking those whose
  waits began earliest. Ties go any way that breaks no link. The rest keep their waits and
  declarations. A limit of 0 or less removes nothing. README.md has to describe the limit.
- A node that's forgotten only because it's left with no edge doesn't count toward the limit. An
  undeclared node that's picked for its own wait does.
- Only if that choice would break a link, the nodes go in *turns*. A node's turn is the latest start
  among its own wait and those of the nodes with a path to it. It goes with or after those nodes, and
  no later turn begins until its own is over. So a sweep stops short of its limit if only loops that
  don't fit, and what they refer to, are left of a turn. If it would then take nothing, it takes one
  of those loops.
- So rule 11 outranks the limit: a loop that's larger than the limit goes whole, and an older node
  waits for a newer one that refers to it.
- If all the due nodes are declared and none is in a loop, a sweep goes by turns only if every choice
  among equal waits would break a link. Otherwise it may miss a choice that wouldn't, and README.md
  has to say so.
- A sweep or its preview, with or without a limit, may look at all the dead nodes and their edges, but
  costs no more when there are more live nodes. A small batch costs no more in a larger graph.
- README.md has to show the usual cleanup: set the clock before each batch and sweep, declare what I
  store, and delete what's forgotten.
- A node can be both stranded and forgotten. One that was never live is never reported as stranded.
- A new node that's live counts as revived.
- Edges and roots are sets, and aren't counted.
- `preview` takes removals only.
- Letting go of one item of a queue whose items each refer to an asset costs no more when the queue
  is longer or the asset has more parts, in whatever order the edges were reported. Only the batch
  that strands the asset pays for its parts. README.md has to say which other queues are slow.
- Moving a node to a parent that's near a root costs no more when there's more below it, however
  that parent came to be near, and in whatever order each batch lists its changes. Nor does it when
  more nodes link back to it, or more dead ones refer to it, whatever is deleted meanwhile. The same
  goes for previewing the removal of its old link. README.md lists the exceptions.
- These slow changes are accepted, and README.md has to list them: moving a root along a list that
  links both ways, moving a node to a deep parent, inserting into a long list, stranding or reviving a
  node with very many links, and stranding a node that many dead ones refer to. It also has to list any
  other ordinary move or preview that's slow, and its limit on `must not panic`.
- Loading a new tracker begins every wait again. README.md has to warn that a program that reloads
  more often than its grace period never sweeps anything.
- An importer can prove `claim never panics except ["deep recursion"]` of its own calls.
- An explanation passes through no root but its first, so a root's explanation is just itself.
- A live node that's removed with `:node` is reported as stranded, like any other.
- An edge may lead from a node to itself, and gives it no support.
- The order of the nodes in a report, a sweep or a preview means nothing.
