# orphans
Keeps track of which nodes are still reachable from a set of roots as references change, and reports
the ones that become stranded, even when they form loops. Use it to clean up documents, assets or
subscriptions that nothing important refers to.

Add it to a Stet project with `stet add PATH_TO_THIS_FOLDER me/orphans`, and then:

```stet
import me/orphans { Change, Tracker }

fn main() {
  var tracker = Tracker<Text>.new()
  _ = tracker.apply([
    :add_root("home"),
    :add_edge("home", "rome"),
    :add_edge("rome", "paris"),
    :add_edge("paris", "rome"),
  ])

  if tracker.explain("paris") is some(path) {
    Console.print(path.join(" -> "))  // home -> rome -> paris
  }

  at_risk = tracker.preview([:edge("home", "rome")])
  Console.print("{at_risk.size} would be stranded")  // 2 would be stranded

  apply_and_clean_up(edit tracker, [:remove(:edge("home", "rome"))])  // deletes rome and paris

  // These nodes are never live, so they're never stranded, but they are forgotten.
  apply_and_clean_up(edit tracker, [:add_edge("draft", "photo")])
  apply_and_clean_up(edit tracker, [:remove(:node("draft"))])  // deletes draft and photo
  apply_and_clean_up(edit tracker, [
    :add_edge("home", "upload"),
    :remove(:edge("home", "upload")),
  ])  // deletes upload
}

fn apply_and_clean_up(edit tracker: Tracker<Text>, changes: [Change<Text>]) {
  report = tracker.apply(changes)

  // The tracker keeps a stranded node's edges, in case it's revived, until you remove them. That
  // can let go of other nodes too, so both reports count.
  swept = tracker.apply(report.stranded.map(node => :remove(:node(node))))
  for node in report.forgotten.union(swept.forgotten) { Console.print("delete {node}") }
}
```

This cleanup deletes each node once, when the tracker lets go of it. That includes a draft whose only
link was to a stranded page, so make a draft a root if you mean to keep it. Nodes that were never
live and still have edges, such as a loop that only a draft led to, stay in `dead_nodes()`.

demo/main.stet is a longer example, which `stet run demo/main.stet` runs.

## The calls
A node is any key of yours, such as an Int, a Text or a variant, and doesn't have to be declared.

| Call | What it does |
|-|-|
| `apply(changes)` | Makes a batch of changes in order. Returns three Sets. `stranded` and `revived` have the nodes that stopped or started being live, and a new node that's live counts as revived. `forgotten` has those that the tracker let go of. |
| `preview(removals)` | Returns the nodes that those removals would strand together, and changes nothing. |
| `explain(node)` | Returns a path of current edges from a root to the node, or none if it isn't live. It passes no other root, but may not be the shortest. |
| `is_live(node)` | Says whether some root reaches the node. |
| `is_root(node)`, `has_edge(source, target)` | Read back what you've reported. |
| `dead_nodes()` | Returns the nodes that an edge names but that aren't live. That includes any that have never been live, which no report mentions until they're forgotten. |

- A change is `:add_root(node)`, `:add_edge(source, target)` or `:remove(removal)`.
- A removal is `:root(node)`, `:edge(source, target)` or `:node(node)`. The last removes every edge
  into or out of the node, and stops it from being a root.
- **Edges and roots are sets, and aren't counted.** If a page links to an image twice, remove the
  edge only when the last link goes. Adding what's there, or removing what isn't, does nothing.
- Put the two halves of a move in one batch. Only its start and end decide what's stranded.
- A node is *known* while it's a root or an edge names it. `forgotten` has the nodes that aren't
  known at the end of the batch, but were at its start or are named by one of its additions. They
  needn't ever have been live, and a node can be both stranded and forgotten.
- **The tracker can't list a node that you've never added,** as a root or in an edge. So after
  loading existing data, find the orphans by asking `is_live` about each of your own nodes.

## How it works, and what it costs
Each live node has a supporting parent, and a rank that's higher than its parent's, so a loop can't
support itself. Removing an edge that supports nothing takes constant time. A node that loses its
parent looks among its other sources for a new one. If a glance settles nothing, it waits for the
other nodes that lost theirs, and then also tries those that found one. If it still finds none, or
has tried more live sources than there are edges below it, its children have to look too.

In a queue whose items each refer to the next and to shared assets, letting go of one item costs no
more when the queue is longer or the assets have more parts, in whatever order you reported the
edges. Only the batch that strands an asset pays for its parts.

At worst, a batch visits all that hung from the removed edges, even if it stays live, and every edge
into or out of those nodes, even from a dead one. These ordinary changes can cost that much each
time, so a long run of them is slow:
- Moving a root along a list whose items link both ways.
- Moving a node deeper, to a parent that's more than about 60 edges from a root. One example is a
  history that gains that many versions before its root moves.
- Stranding a node again and again, if many dead nodes refer to it. Remove those to avoid this.

These other queues can still be slow, depending on the order of their edges. A batch can cost in
proportion to the queue's length and the asset's parts:
- The items are in loops, as when an attachment links back to its item, and a batch lets go of
  several.
- More than eight nodes, even dead ones, refer to each item. That's still quick if a batch lets go
  of one item, and adds the root or edge that holds the next.
- The node that takes hold of the next item is further from a root than the one that let go.
- Only some of the items refer to the asset, or they reach it through nodes of their own.

test/large.stet measured these on one core, with a million Int nodes:

| Job | Time |
|-|-|
| Load three million random edges, with a peak of about 400 MB | 2 s |
| Replace one edge of that graph | 2.5 µs on average |
| Strand all of that graph at once | 1.5 s |
| Strand a ring, or preview that | 0.2 s |
| Move the root to a new version at the head of a long history | 0.5 µs |
| Let go of one item of a queue, whose shared asset has a million parts | 1 µs |

A forgotten node's memory is reused for a later node. A node that has lost three quarters of its
edges frees the room that they took, and that one batch pays to copy the rest.

## What's proved
These hold for every graph and every batch.
- A node is live exactly when a path of edges leads to it from a root.
- A batch reports as stranded exactly the nodes that were live before it and aren't after it, and as
  revived exactly the opposite ones. So losing and regaining support within a batch isn't reported.
- A node that's reported as stranded isn't a root, and no live node refers to it.
- A batch reports as forgotten exactly the nodes that aren't known after it, but were known before it
  or are named by one of its additions.
- After any run of batches, every node that you've added is still known, or has been reported as
  forgotten since you last added it.
- A node that's reported as forgotten isn't live or a root, and no edge names it, even a dead node's.
- After a batch, the roots and edges are just what its changes say.
- A node has an explanation exactly when it's live, and that's a path of current edges from a root.
  It passes through no other root, so a root's explanation is just itself.
- A preview names exactly the nodes that applying the same removals then strands. It can only read
  the tracker, so the compiler rules out any change.
- `dead_nodes` lists exactly the nodes that an edge names and that aren't live.
- The tracker keeps a key only while it's a root or an edge names it.
- No call panics.
- Batches, previews, explanations and `dead_nodes` never loop forever.

## Where the proofs stop
- They're checked for Int and Text keys. For a key type of your own, put the claim that you need on
  a function of yours that calls the tracker, and `stet prove` checks it for that type.
- They don't cover running out of memory or, in `apply` and `preview`, out of stack. Those two share
  one recursion, which is at most 65 calls deep.
- `stet add` tells you of 2 calls of `panic`, 1 unproved guard and 2 loops that may not terminate,
  because it counts without using the claims. The claims rule out all five. They're two lookups and
  a rank's overflow, which are also still checked at run time, and the repair's two searches.
- A program that says `must terminate` can use the tracker. One that says `must not panic` can't,
  since that line doesn't use a package's claims either. Write
  `claim never panics except ["deep recursion"]` on the function that calls the tracker instead.

## What's only tested
No limit on time or memory is proved.
- tests/work.tests counts steps. In the usual cases, a small change, a move or a question takes no
  more work in a larger graph, and stranding a tangle of loops costs about as much as building it.
  Previewing removals costs about as much as applying them, even if they're repeated.
- tests/sharing.tests drains queues of many shapes. A document costs no more to let go of when more
  of them share its assets. Only the last batch costs more when those have more parts, unless
  documents that are in loops leave together.
- test/large.stet runs the jobs in the table with 100,000 nodes, and fails if one takes ten times as
  long as usual.
- test/memory.stet checks that memory holds steady as hubs and keys come and go.
- test/importer.sh runs the example above from another project. It checks the counts that `stet add`
  gives, and that a plain importer's release has nothing to prove.
- tests/model.tests compares every call with a plain search from the roots, on random batches. It
  also checks that no explanation repeats a node.
