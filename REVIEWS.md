# Reviews

## 2027-01-07, of 13a0ff4
I called the library from other projects, and found two bugs. Neither is a wrong answer or a panic.

These went well:
- Limited sweeps of up to a million nodes, in chains, small loops, random graphs with a hub and lone
  nodes, with equal and distinct waits. The counts were right, and two sweeps took at most 2 s.
- The least and greatest grace periods and limits, the latest clock time, an empty key, keys that
  differ only in how an accent is written, and Int keys that are multiples of 2^32.
- Moving a root again and again over up to 20 histories that grow at different rates.

### Bug 1: moving a folder costs as much as all its files, if one was just deleted
**Input.** The roots are `-1` and `-2`, with the edge `-1 -> 0`. Node `0` is a folder. For each file
`f` from 1 to `n`, add `0 -> f` and then `f -> 0`. Now delete a file and move the folder to the other
root, 1,000 times:

```stet
var at = -1
for file in 1..1001 {
  _ = tracker.apply([:remove(:node(file))])
  to = -3 - at
  _ = tracker.apply([:remove(:edge(at, 0)), :add_edge(to, 0)])
  at = to
}
```

**Right answer.** It takes about as long for any `n`. NOTES.md says that a small batch costs no more
in a larger graph, and this is none of its three accepted slow changes: no root moves, the new parent
is a root, and no node is stranded again and again. README.md gives a worst case that covers it, but
doesn't list it as slow.

**What happened.** The moves rightly report nothing, but each takes time in proportion to the folder.

| Files | As above | With `:add_edge` before `:remove` in the batch |
|-|-|-|
| 10,000 | 0.46 s | 1 ms |
| 100,000 | 4.8 s | 5 ms |
| 1,000,000 | 77 s | 52 ms |

With 100,000 files it takes 10 ms if none is deleted, and 2 ms if they don't link back.

### Bug 2: a caller of `apply` can't prove that it never panics
**Input.** README.md told a caller who can't use `must not panic` to write
`claim never panics except ["deep recursion"]` on the function that calls the tracker. Put README.md's
example in a new project, add the package, and give `save` that claim.

**Right answer.** The claim is proved, since `apply` has the same one.

**What happened.** `stet prove --thorough` ends in NOT READY: "It couldn't prove that `above.rank + 1`
doesn't overflow at repair.stet:124". A function that does nothing but call `apply` fails in the same
way, with Text or Int keys, and `stet release` then builds nothing. One caller with a variant key did
pass, but only with `--thorough`. The claim is proved on the example's `clean_up`, which only sets the
clock and sweeps.

### For the owner to decide
README.md or NOTES.md gives each of these rules, and I saw each case.
1. **A limit may not help with an old site, which is what it was asked for.** Declare 300,000 pages in
   a tree, each with a link back to the home page, and no root. At 30, `sweep(30, limit: 1000)` returns
   all 300,000, since they're one loop. This is open question 1 in NOTES.md.
2. **Undeclared nodes can swamp a limit.** If one declared page has edges to 100,000 undeclared
   images, a sweep with a limit of 1 returns 100,001 nodes. The ticket asks for this, but the store
   still has to delete them all.
3. **One wrong clock time can't be undone.** Declare `a` at 100, set the clock to 1,000,000 by mistake,
   and then to 101. `sweep(30)` returns `a`, after one day of its thirty. Declare `b`, and it's still not
   swept at 500, nor will it be before 1,000,030. No call fails or warns.
4. **An undeclared node may get no grace.** Declare `old` at 0, and add `old -> new` at 30.
   `sweep(30)` returns both at once.

## 2027-01-07, second review, of 7838384
The code is as it was, so bugs 1 and 2 are still open. I looked elsewhere, and found two more. Both
are slow calls, and neither is a wrong answer or a panic.

These went well:
- 274,000 random batches and 110,000 limited sweeps on up to 400 nodes, with long paths, hubs and
  many ties, judged by a model of my own. Where all the due nodes were declared, it also checked
  NOTES.md's rules for turns, for stopping short of a limit and for going over it.
- Fifteen types of key, among them optionals with `none` as a node, tuples, lists, arrays, records
  and a nested variant.
- A million long URLs as keys, a million-node grid, and random moves in a tree of a million nodes.
- Sweeps with no limit, which are about as quick as before the limit was added (9ef4c95).
- The demo, and 44 of the tests when they're run as JavaScript.

### Bug 3: moving a gallery from one root to another costs as much as all its photos
**Input.** The posts of a blog are `-1`, `-2` and so on. Each is a root, and links to the next. Node
`0` is a gallery, with an edge to each photo from 1 to `n`. Begin with the root `-1` and the edge
`-1 -> 0`. Each day, publish a post and move the gallery to it:

```stet
for day in 1..1001 {
  (last, post) = (-day, -day - 1)
  _ = tracker.apply([:add_edge(last, post), :add_root(post)])
  _ = tracker.apply([:add_edge(post, 0), :remove(:edge(last, 0))])
}
```

**Right answer.** It takes about as long for any `n`. NOTES.md says that a small batch costs no more
in a larger graph. README.md says that a move is slow if the new parent is "more than about 60 edges
from a root", but here that parent is a root. Unlike bug 1, it has no loop and deletes no node.

**What happened.** The moves rightly report nothing, but take time in proportion to the gallery.

| Photos | As above | With `:add_root` before `:add_edge` in the first batch |
|-|-|-|
| 10,000 | 1.3 s | under 1 ms |
| 100,000 | 17 s | under 1 ms |
| 1,000,000 | 210 s | under 1 ms |

It's as slow if the posts aren't roots, and a home page that's a root links to each one instead.

### Bug 4: previewing a removal can cost 100,000 times as much as applying it
**Input.** The roots are `-1` and `-2`, with the edge `-1 -> 0`. Node `0` is a folder. For each file
`f` from 1 to `n`, add `0 -> f` and then `f -> 0`. Now link the folder from the other root, check that
the old link is safe to remove, and remove it, 1,000 times:

```stet
var at = -1
for _ in 0..1000 {
  _ = tracker.apply([:add_edge(-3 - at, 0)])
  _ = tracker.preview([:edge(at, 0)])
  _ = tracker.apply([:remove(:edge(at, 0))])
  at = -3 - at
}
```

**Right answer.** The previews about double the time. README.md says that "previewing removals costs
about as much as applying them", and tests/work.tests allows three times as much.

**What happened.** Each preview is rightly empty, but takes time in proportion to the folder. The
graph is that of bug 1, but no file is deleted, and the batches themselves are quick.

| Files | As above | Without the preview |
|-|-|-|
| 10,000 | 0.34 s | under 1 ms |
| 100,000 | 4.2 s | under 1 ms |
| 1,000,000 | 60 s | under 1 ms |

With just the edges `f -> 0`, so that a million dead drafts refer to the folder, it takes 6.5 s.

### For the owner to decide
I saw each of these. README.md or NOTES.md allows for them, at least in general terms.

5. **A limit can pass over the oldest node when it doesn't have to.** Declare `photo` at 1. At 2,
   declare `upload` and then `draft`, and add `draft -> photo`. At 40, `sweep(30, limit: 2)` returns
   {upload, draft}, though {photo, draft} is oldest first and breaks no link. Declare `draft` first,
   and it returns that. NOTES.md says that a sweep tries just one choice among ties, but describes
   the miss only for undeclared nodes, and these are all declared. In one random case with undeclared
   nodes, a miss took a loop that went over the limit, when another choice would have kept to it.
6. **A program that restarts more often than its grace period never sweeps anything.** No call saves
   a tracker, and loading as README.md says begins every wait again. With a new tracker each
   week and a grace period of 30 days, a year of daily sweeps never returned an orphan.
7. **Inserting into a long list costs as much as the rest of the list.** 1,000 insertions at random
   places in a linked list of 100,000 items take 8.7 s. This is README.md's "moving a node deeper",
   but a reader may not see an insertion as a move.
8. **Stranding and reviving one node costs as much as its links.** An album links to a million photos
   that are live anyway. Making it a root and then not, 1,000 times, takes 7 s, though each report
   names just the album. README.md's worst case covers this, but its three slow changes don't.
9. **Clearing a backlog with a small limit takes quadratic time,** as the ticket allows. 300,000 due
   nodes take 7.6 s in all with a limit of 1,000, and 74 s with a limit of 100.
