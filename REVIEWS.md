# Reviews

## 2027-01-07, of 13a0ff4
I called the library from other projects, and found two bugs. Neither is a wrong answer or a panic.

These went well:
- Limited sweeps of up to a million nodes, in chains, small loops, random graphs with a hub and lone
  nodes, with equal and distinct waits. The counts were right, and two sweeps took at most 2 s.
- The least and greatest grace periods and limits, the latest clock time, an empty key, keys that
  differ only in how an accent is written, and Int keys that are multiples of 2^32.
- Moving a root again and again over up to 20 histories that grow at different rates.

### Bug 1: moving a folder costs as much as all its files, if one was just deleted
**Input.** The roots are `-1` and `-2`, with the edge `-1 -> 0`. Node `0` is a folder. For each file
`f` from 1 to `n`, add `0 -> f` and then `f -> 0`. Now delete a file and move the folder to the other
root, 1,000 times:

```stet
var at = -1
for file in 1..1001 {
  _ = tracker.apply([:remove(:node(file))])
  to = -3 - at
  _ = tracker.apply([:remove(:edge(at, 0)), :add_edge(to, 0)])
  at = to
}
```

**Right answer.** It takes about as long for any `n`. NOTES.md says that a small batch costs no more
in a larger graph, and this is none of its three accepted slow changes: no root moves, the new parent
is a root, and no node is stranded again and again. README.md gives a worst case that covers it, but
doesn't list it as slow.

**What happened.** The moves rightly report nothing, but each takes time in proportion to the folder.

| Files | As above | With `:add_edge` before `:remove` in the batch |
|-|-|-|
| 10,000 | 0.46 s | 1 ms |
| 100,000 | 4.8 s | 5 ms |
| 1,000,000 | 77 s | 52 ms |

With 100,000 files it takes 10 ms if none is deleted, and 2 ms if they don't link back.

### Bug 2: a caller of `apply` can't prove that it never panics
**Input.** README.md told a caller who can't use `must not panic` to write
`claim never panics except ["deep recursion"]` on the function that calls the tracker. Put README.md's
example in a new project, add the package, and give `save` that claim.

**Right answer.** The claim is proved, since `apply` has the same one.

**What happened.** `stet prove --thorough` ends in NOT READY: "It couldn't prove that `above.rank + 1`
doesn't overflow at repair.stet:124". A function that does nothing but call `apply` fails in the same
way, with Text or Int keys, and `stet release` then builds nothing. One caller with a variant key did
pass, but only with `--thorough`. The claim is proved on the example's `clean_up`, which only sets the
clock and sweeps.

### For the owner to decide
README.md or NOTES.md gives each of these rules, and I saw each case.
1. **A limit may not help with an old site, which is what it was asked for.** Declare 300,000 pages in
   a tree, each with a link back to the home page, and no root. At 30, `sweep(30, limit: 1000)` returns
   all 300,000, since they're one loop. This is open question 1 in NOTES.md.
2. **Undeclared nodes can swamp a limit.** If one declared page has edges to 100,000 undeclared
   images, a sweep with a limit of 1 returns 100,001 nodes. The ticket asks for this, but the store
   still has to delete them all.
3. **One wrong clock time can't be undone.** Declare `a` at 100, set the clock to 1,000,000 by mistake,
   and then to 101. `sweep(30)` returns `a`, after one day of its thirty. Declare `b`, and it's still not
   swept at 500, nor will it be before 1,000,030. No call fails or warns.
4. **An undeclared node may get no grace.** Declare `old` at 0, and add `old -> new` at 30.
   `sweep(30)` returns both at once.
