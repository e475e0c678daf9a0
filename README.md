# orphans
This package tells a Stet program which of its documents, assets or subscriptions it can delete,
because nothing important refers to them any more. Unlike counting references, it also finds the
ones that only refer to each other, in a loop.

Each thing is a *node*, which is any key of yours, such as an Int, a Text or a variant. You tell a
tracker which nodes are *roots*, and which have an *edge* to another. A node is *live* while it's a
root, or a path of edges leads to it from one. When it stops being live it's *stranded*. If you've
*declared* it, it then waits for a grace period, in case it's linked again. After that, a *sweep*
tells you to delete it.

Which nodes are live, and that a sweep takes only what it should, are [proved](#whats-proved).
Speed, memory and the order of a limited sweep are [only tested](#whats-only-tested), and
[some changes are slow](#whats-slow).

## The usual cleanup
Add the package to your project with `stet add PATH_TO_THIS_FOLDER me/orphans`. Then:

1. **Declare each thing that you store,** and report changes to roots and edges in batches.
2. **Set the clock before each batch and sweep.**
3. **Sweep now and then,** with a grace period of your choice.
4. **Delete what's forgotten,** whether a batch or a sweep reports it. Don't delete what's only
   stranded, since it may be linked again.

Put this example in your project's src/main.stet, and run it with `stet run`.

```stet
import me/orphans { Change, Tracker }

// Times are whole numbers, in units of your choice. These are days.
const grace_period = 30

fn main() {
  var tracker = Tracker<Text>.new()

  // Declare each thing that you store, when you store it.
  save(edit tracker, 1, [:declare("home"), :declare("rome"), :declare("paris"), :declare("photo")])
  save(edit tracker, 1, [
    :add_root("home"),
    :add_edge("home", "rome"),
    :add_edge("rome", "paris"),
    :add_edge("paris", "rome"),
    :add_edge("paris", "photo"),
  ])

  if tracker.explain("paris") is some(path) {
    Console.print(path.join(" -> "))  // home -> rome -> paris
  }

  at_risk = tracker.preview([:edge("home", "rome")])
  Console.print("{at_risk.size} would be stranded")  // 3 would be stranded

  // The photo is cut in one save and pasted in another. In between, it waits.
  save(edit tracker, 2, [:remove(:edge("paris", "photo"))])
  clean_up(edit tracker, 3)  // deletes nothing
  save(edit tracker, 4, [:add_edge("home", "photo")])

  save(edit tracker, 5, [:declare("upload")])  // It's never linked.
  save(edit tracker, 10, [:remove(:edge("home", "rome"))])
  clean_up(edit tracker, 35)  // deletes upload
  clean_up(edit tracker, 40)  // deletes rome and paris
  save(edit tracker, 41, [:remove(:node("photo"))])  // deletes photo, with no wait
}

fn save(edit tracker: Tracker<Text>, day: Int, changes: [Change<Text>]) {
  tracker.set_clock(day)
  delete(tracker.apply(changes).forgotten, day)
}

fn clean_up(edit tracker: Tracker<Text>, day: Int) {
  tracker.set_clock(day)
  delete(tracker.sweep(grace_period), day)
}

fn delete(forgotten: Set<Text>, day: Int) {
  for node in forgotten { Console.print("day {day}: delete {node}") }
}
```

demo/main.stet is a longer example, which `stet run demo/main.stet` runs from this folder.

Before you use it on real data, know these three things:
- **Only declared nodes are sure of their grace.** An undeclared node is forgotten as soon as it's
  no root and has no edge, whether a batch or a sweep took the last one, and however young it is.
- **The tracker can't list a node that you've never added.** So when you load existing data, set the
  clock and declare all of it. Its orphans' waits begin then.
- **A program that reloads more often than its grace period never sweeps anything,** since each load
  begins every wait again. Keep one tracker for longer than the grace period.

## The calls
A node is *known* while it's a root, an edge names it or it's declared. It's *dead* if it's known
but not live, and it's *forgotten* when it stops being known.

| Call | What it does |
|-|-|
| `apply(changes)` | Makes a batch of changes in order. Returns three Sets. `stranded` and `revived` have the nodes that stopped or started being live, and a new node that's live counts as revived. `forgotten` has those that the tracker let go of. |
| `preview(removals)` | Returns the nodes that those removals would strand together, and changes nothing. |
| `explain(node)` | Returns a path of current edges from a root to the node, or none if it isn't live. It passes no other root, but may not be the shortest. |
| `is_live(node)` | Says whether some root reaches the node. |
| `is_root(node)`, `has_edge(source, target)`, `is_declared(node)` | Read back what you've reported. |
| `dead_nodes()` | Returns the dead nodes. That includes any that have never been live, which no report mentions until they're forgotten. |
| `set_clock(time)`, `clock()` | Set and read the clock, which starts at 0. Setting it to an earlier time does nothing. |
| `wait_start(node)` | Returns when a dead node's wait began, or none if the node is live or unknown. |
| `sweep(grace)` | Removes every due node with its edges, and returns the nodes that this forgets. A negative grace period counts as 0. |
| `sweep(grace, limit)` | The same, but removes at most that many due nodes, oldest first, unless they're one loop. See below. |
| `preview_sweep(grace)`, `preview_sweep(grace, limit)` | Returns just what that sweep would, and changes nothing. |

- A change is `:add_root(node)`, `:add_edge(source, target)`, `:declare(node)` or
  `:remove(removal)`.
- A removal is `:root(node)`, `:edge(source, target)` or `:node(node)`. The last removes every edge
  into or out of the node, and stops it from being a root or declared.
- Declaring a node never makes it live. Declarations aren't counted, and one ends only when `:node`
  removes the node or a sweep takes it.
- **Edges and roots are sets, and aren't counted.** If a page links to an image twice, remove the
  edge only when the last link goes. Adding what's there, or removing what isn't, does nothing.
- Put the two halves of a move in one batch. Only its start and end decide what's stranded.
- `forgotten` has the nodes that aren't known at the end of the batch, but were at its start or are
  named by one of its additions, which include its declarations. They needn't ever have been live,
  and a node can be both stranded and forgotten.

## Waits and sweeps
- A dead node's *wait* begins at the clock's time in the latest batch that made it known, stranded
  it, declared it (even again), or took away an edge into it. A sweep restarts no wait.
- Declaring aside, only a batch's start and end count. An edge that's removed and put back in one
  batch restarts nothing, and nor does a new edge to or from a node that's already dead. So declare
  a draft again each time it's saved.
- A dead node is *young* if the clock, less the start of its wait, is below the grace period.
- A dead node is *due* unless it's young, or a path of edges leads to it from a young node. So a
  recent draft keeps all that it uses, and an old loop goes as a whole.

## A limit on a sweep
To take a few nodes at a time, write `tracker.sweep(grace_period, limit: 1000)`.
- It removes at most that many due nodes, taking first those whose waits began earliest. If no more
  are due, it does just what a sweep with no limit does. A limit of 0 or less removes nothing.
- The rest stay dead, keep their waits and declarations, and go in a later sweep if they're still
  due.
- Equal waits may leave it a choice. If all the due nodes are declared, none is in a loop, and some
  choice takes the oldest and breaks no link, it makes such a choice. Otherwise it may try just one
  or two, and so miss one that would have done.
- It returns all the nodes that it forgets. An undeclared one that's forgotten only because it's
  left with no edge doesn't count toward the limit, so you may get more nodes than that.
- A limit only puts deletion off. Repeat a sweep with a limit of 1 or more until it returns nothing,
  with no change in between, and you get the same nodes as from one with no limit, each once.

**A limit never breaks a link,** since a node that's left over may yet be revived. Where taking just
the oldest nodes would break one:
- A node waits for the due nodes that have a path to it, and is treated as no older than they are.
  So an old photo goes with or after the newer draft that uses it.
- A loop goes as a whole. If it doesn't fit in what's left of the limit, it waits for a later sweep,
  and so do the newer nodes. So a sweep that returns fewer nodes than its limit may not be the last.
- **A loop that's larger than the limit goes over it,** in a sweep of its own, once nothing else as
  old can go. Pages that all link to each other are one loop, however many there are. If you can't
  take that many, check the size of the preview first. Removing some of the loop's edges splits it,
  though their targets' waits then begin again.

## What's proved
These hold for every graph, batch and sweep, with any limit or none.

**Live and dead nodes**
- A node is live exactly when it's a root, or a path of edges leads to it from one.
- `dead_nodes` lists exactly the nodes that are known and aren't live.
- A node has an explanation exactly when it's live, and that's a path of current edges from a root.
  It passes through no other root, so a root's explanation is just itself.

**Batches**
- After a batch, the roots, edges and declarations are just what its changes say.
- A batch reports as stranded exactly the nodes that were live before it and aren't after it, and as
  revived exactly the opposite ones. So losing and regaining support within a batch isn't reported.
- A node that's reported as stranded isn't a root, and no live node refers to it.
- A batch reports as forgotten exactly the nodes that aren't known after it, but were known before
  it or are named by one of its additions.
- A preview names exactly the nodes that applying the same removals then strands, and changes
  nothing.

**Waits and sweeps**
- Just the dead nodes have waits. A batch begins one at the clock's time exactly when the rule above
  says so, and leaves the others alone. Only `set_clock` moves the clock, and never backward.
- A sweep removes only due nodes, with their edges and declarations. The nodes that are left keep
  their waits.
- It returns exactly the nodes that it forgets: those that it removes, and any undeclared dead ones
  that are left with no edge.
- With no limit, or no more due nodes than the limit, it removes every due node.
- It breaks no link: a node that's still known has every outgoing edge that it had before. No node
  stops or starts being live.
- A sweep's preview names exactly the nodes that the sweep then returns, and changes nothing.

**Limits**
- A sweep removes no more nodes than its limit, or else a single loop of any size. With a limit of 0
  or less, it removes none. It may return more, since undeclared nodes that are just left with no
  edge don't count.
- Repeat a sweep with a limit of 1 or more, with no change in between, and in the end it returns
  nothing. By then you've had the same nodes as from one sweep with no limit, each once.

**Forgetting**
- After any run of batches and sweeps, every node that you've added is still known, or has been
  reported as forgotten since you last added it.
- A node that's reported as forgotten isn't live, a root or declared, and no edge names it, even a
  dead node's.
- Unless you remove it by name, a declared node is forgotten only by a sweep, and only once it has
  been dead, by the clock that you set, for all of that sweep's grace period.
- The tracker keeps a key only while it's known.

**Panics and hangs**
- No call panics.
- Batches, sweeps, previews, explanations and `dead_nodes` never loop forever.

### Where the proofs stop
- The rules about one call are proved for Int and Text keys, and those about several calls for Text
  keys. For another key type, put the claim that you need on a function of yours that calls the
  tracker, and `stet prove` tries it for that type.
- They don't cover running out of memory or, in `apply` and `preview`, out of stack. Those two share
  one recursion, which is at most 65 calls deep.
- `stet add` tells you of 3 calls of `panic`, 10 unproved guards and 2 loops that may not terminate,
  because it counts without using the claims. The claims rule out all fifteen. They're three
  lookups, seven indexes, a check that the due nodes have waits and the overflow of a rank or a
  count, which are also still checked at run time, and the two loops that work out what's live.
- A program that says `must terminate` can use the tracker. One that says `must not panic` can't,
  since that line doesn't use a package's claims either. Instead, write
  `claim never panics except ["deep recursion"]` on a function of yours that calls the tracker. The
  exception is only needed for `apply` and `preview`. Use `stet prove --thorough`, which takes about
  a minute the first time.

## What's only tested
Tests compare every call with a plain search from the roots, on random batches and sweeps. These
things rest on tests alone.

**The order of a limited sweep.** It's only tested that a sweep takes the oldest nodes unless that
would break a link, and uses as much of its limit as it should. If the due nodes are declared and in
no loop, the tests try every choice among equal waits. The order when the oldest can't go is tested
on examples and on small random graphs.

**Explanations.** It's only tested that an explanation never repeats a node.

**Time and memory.** No limit on either is proved. The tests count the steps that calls take, on
graphs of many shapes and with the changes in many orders, to check [what's quick](#whats-quick).
They also run the jobs in the table there with 100,000 nodes, or a million for the uploads, and fail
if one takes ten times as long as usual. Another checks that memory holds steady as hubs, keys and
swept uploads come and go.

**What an importer can prove.** A test runs the example above from another project. It checks the
counts that `stet add` gives, that a plain importer's release has nothing to prove, and that the
example can say `must terminate` or prove that `save` never panics. A script that's run by hand
proves that a batch with Int keys never panics, and nor does any call with a variant for its keys.

## What's quick
To *move* a node is to replace an edge into it with one from another node, its new *parent*. Apart
from the slow cases in the next section:
- A small batch costs no more in a larger graph, or when more nodes are waiting. Nor does `is_live`
  or a short explanation, but `dead_nodes` looks at every node.
- Previewing removals costs about as much as applying them, even if one is listed many times.
- Stranding a tangle of loops costs about as much as building it.
- Moving a node to a parent that's near a root costs no more when there's more below it, in whatever
  order you reported the edges and roots. Files that link back to a folder, or dead drafts that
  refer to it, don't slow its move or the preview of removing its old link, whatever you delete
  meanwhile.
- In a queue whose items each refer to the next and to shared assets, letting go of one item costs
  no more when the queue is longer or the assets have more parts, in whatever order you reported the
  edges. Only the batch that strands an asset pays for its parts.
- A sweep or its preview costs no more when more nodes are live, with a limit or without.

These times were measured on one core, with a million Int nodes:

| Job | Time |
|-|-|
| Load three million random edges, with a peak of about 400 MB | 2 s |
| Replace one edge of that graph | 2.5 µs on average |
| Strand all of that graph at once | 1.5 s |
| Strand a ring, or preview that | 0.2 s |
| Move the root to a new version at the head of a long history | 0.5 µs |
| Let go of one item of a queue, whose shared asset has a million parts | 1 µs |
| Publish a post, and move a gallery of a million photos to it | 3 µs |
| Move a folder whose million files link back, with a preview and a deletion | 3.5 µs |
| Sweep a ring | 0.3 s |
| Declare an upload and sweep, with 30 nodes waiting and the rest live | 1.5 µs |
| Sweep the oldest 1,000 of 100,000 due uploads, with the rest live | 15 ms |

A forgotten node's memory is reused for a later node. A node that has lost three quarters of its
edges frees the room that they took, and that one batch or sweep pays to copy the rest. The same
goes for the set of declarations.

## What's slow
**Some ordinary changes.** At worst, a batch visits all that's below the removed edges, even if it
stays live, and every edge into or out of those nodes, even from a dead one. These changes can cost
that much each time, and so can their previews, so a long run of them is slow:
- Moving a root along a list whose items link both ways.
- Moving a node deeper, to a parent that's more than about 60 edges from a root. One example is a
  history that gains that many versions before its root moves.
- Inserting into a long linked list, which moves the rest of the list deeper.
- Stranding or reviving a node with very many links, even if all their targets stay live.
- Stranding a node again and again, if many dead nodes refer to it. Remove those to avoid this.
- Removing a folder's last link from outside, when it stays live through one of its own files that's
  a root, or is linked from elsewhere, and links back.
- Moving a node to a parent whose short path from a root is hidden among hundreds of other edges, if
  the path by which it first became live is long. The search for a short one tries 512 edges.
- Moving a node that many link back to, or many dead ones refer to, to a link that the tracker
  doesn't remember. It remembers about eight of such a node's latest links from live nodes that
  aren't below it. So this takes eight or more other links, which then go before the old one does,
  or come from nodes that are five or more edges below it.

**Repeating a slow preview.** A preview can't keep what it has learned, so it's slow each time,
although applying it would have paid only once.

**Some queues.** Depending on the order of their edges, a batch can cost in proportion to the
queue's length and the asset's parts in these cases:
- The items are in loops, as when an attachment links back to its item, and a batch lets go of
  several.
- More than eight nodes, even dead ones, refer to each item. That's still quick if a batch lets go
  of one item, and adds the root or edge that holds the next.
- The node that takes hold of the next item is further from a root than the one that let go.
- Only some of the items refer to the asset, or they reach it through nodes of their own.

**Sweeps with many dead nodes.** A sweep or its preview looks at all the dead nodes and their edges,
even if none is due. If more are due than its limit, it sorts them all, however small the limit is.

## Working on the package
orphans.stet has the public calls and their claims, and proved.stet has the laws about several
calls. To learn how the tracker knows what's live, start at the top of src/forest.stet.
src/grace.stet decides which nodes are due, and src/limit.stet decides which of those a limited
sweep takes. NOTES.md has the rules that must always hold.

A change has to pass `stet prove --thorough` and `stet test --thorough --scripts`. Run
slow/never_panics.sh by hand too. test/large.stet measures the times above, if you build it and give
it the argument 1000000.
