#!/bin/sh
# Checks that an importer can prove that its own calls of the tracker never panic. Run it from the
# package's folder. test/importer.sh checks the same of the README's example.
. test/helpers/importer_project.sh

# A function that only applies a batch, with Int keys.
cat >src/main.stet <<END
import me/orphans { Change, Tracker }

fn main() {
  var tracker = Tracker<Int>.new()
  save(edit tracker, [:add_root(1)])
}

fn save(edit tracker: Tracker<Int>, changes: [Change<Int>]) {
  $claim

  _ = tracker.apply(changes)
}
END
run stet prove --thorough
run stet release

# The same goes for every other call, and for a type of key that the package has never seen.
cat >src/main.stet <<END
import me/orphans { Change, Removal, Tracker }

type Key = page(Text) | photo(Int)

fn main() {
  var tracker = Tracker<Key>.new()
  use_every_call(edit tracker, [:add_root(:photo(1))], [:node(:page("home"))], :photo(1), 30, none)
}

fn use_every_call(
  edit tracker: Tracker<Key>,
  changes: [Change<Key>],
  removals: [Removal<Key>],
  node: Key,
  time: Int,
  limit: Int?,
) {
  $claim

  tracker.set_clock(time)
  _ = (tracker.preview(removals), tracker.preview_sweep(time, limit), tracker.explain(node))
  _ = (tracker.is_live(node), tracker.is_root(node), tracker.is_declared(node), tracker.clock())
  _ = (tracker.has_edge(node, node), tracker.dead_nodes(), tracker.wait_start(node))
  _ = tracker.apply(changes)
  _ = tracker.sweep(time, limit)
}
END
run stet prove --thorough
