// Checks that a tracker's memory follows the size of its graph, and not its history. Each job keeps
// the graph about the same size, round after round.
import orphans { Tracker }
import runtime
import tasks

const round_size = 20_000
const rounds = 100

// The allocator's spare pages vary by about 3 MB. Keeping the room of each hub takes 75 MB.
const max_growth = 16 << 20

fn main() {
  holds_steady("hubs that lose every target", (edit tracker, round) => {
    passing_hub(edit tracker, round, 0, (hub, node) => (hub, node))
  })

  holds_steady("hubs that lose every source", (edit tracker, round) => {
    passing_hub(edit tracker, round, 0, (hub, node) => (node, hub))
  })

  holds_steady("hubs that keep a few targets", (edit tracker, round) => {
    passing_hub(edit tracker, round, 20, (hub, node) => (hub, node))
  })

  holds_steady("hubs that keep a few sources", (edit tracker, round) => {
    passing_hub(edit tracker, round, 20, (hub, node) => (node, hub))
  })

  holds_steady("keys that are never seen again", passing_keys)
  holds_steady("uploads that are swept", passing_uploads)
}

// A new hub gains many edges, and then loses all but some. One more edge, which leads the other
// way, stops its Id from going to the next hub.
fn passing_hub(
  edit tracker: Tracker<Int>,
  round: Int,
  kept: Int,
  edge: fn(Int, Int) -> (Int, Int),
) {
  hub = -1 - round
  edges = List.filled_by(round_size, node => edge(hub, node))
  _ = tracker.apply([:add_edge(edges[0].1, edges[0].0)])
  _ = tracker.apply(edges.map(((source, target)) => :add_edge(source, target)))
  _ = tracker.apply(edges[kept..].map(((source, target)) => :remove(:edge(source, target))))
}

fn passing_keys(edit tracker: Tracker<Int>, round: Int) {
  nodes = List.filled_by(round_size, node => round * round_size + node)
  _ = tracker.apply(nodes.map(node => :add_root(node)))
  _ = tracker.apply(nodes.map(node => :remove(:root(node))))
}

fn passing_uploads(edit tracker: Tracker<Int>, round: Int) {
  tracker.set_clock(round)
  _ = tracker.apply(List.filled_by(round_size, node => :declare(round * round_size + node)))
  _ = tracker.sweep(2)
}

fn holds_steady(label: Str, play_round: fn(edit Tracker<Int>, Int)) {
  var tracker = Tracker<Int>.new()
  for round in 0..5 { play_round(edit tracker, round) }
  before = memory_in_use()
  for round in 5..rounds { play_round(edit tracker, round) }
  growth = memory_in_use() - before

  // This uses the tracker, which could otherwise be freed before it's measured.
  play_round(edit tracker, rounds)
  Console.print("{label.pad_end(48)} grew by {growth / 1024} KB")
  if growth > max_growth { panic("too much memory: {label}") }
}

// The runtime's figure may be about 10 ms old.
fn memory_in_use() -> Int {
  _ = tasks.sleep(30ms)
  runtime.read(:memory) else panic("a native program knows its memory")
}
