// Checks that a document costs no more to let go of when many others share its assets.
import orphans { Change, Tracker }
import ./steps { expect_no_growth_from, steps_of }

type Few = Int where 1 <= it <= 10

// The documents form a queue, in which each refers to the next, and every one to all the assets.
data Shape {
  assets: Few,
  parts_per_asset: Few?,
  parts_link_back: Bool,
  // Whether the assets' edges are reported before those that link the queue.
  assets_come_first: Bool,
  // Otherwise the holder has an edge to the head.
  head_is_root: Bool,
  leaving_per_batch: Few,
  cleanup: Cleanup,
}

type Cleanup = not_at_all | in_same_batch | in_next_batch

const holder = -1

fn asset(number: Int) -> Int { -100 * (number + 1) }

fn Shape.hold(self, document: Int) -> Change<Int> {
  if @head_is_root { :add_root(document) } else { :add_edge(holder, document) }
}

fn Shape.let_go(self, document: Int) -> Change<Int> {
  if @cleanup is :in_same_batch { return :remove(:node(document)) }
  :remove(if @head_is_root { :root(document) } else { :edge(holder, document) })
}

fn Shape.queue(self, size: Size) -> Tracker<Int> {
  var links = List<Change<Int>>(), uses = List<Change<Int>>(), tracker = Tracker<Int>.new()
  for document in 0..size {
    links.push(:add_edge(document, document + 1))
    for number in 0..@assets { uses.push(:add_edge(document, asset(number))) }
  }

  for number in 0..@assets {
    for part in 1..=(@parts_per_asset else 0) {
      uses.push(:add_edge(asset(number), asset(number) - part))
      if @parts_link_back { uses.push(:add_edge(asset(number) - part, asset(number))) }
    }
  }

  _ = tracker.apply([:add_root(holder), @hold(0)])
  _ = tracker.apply(if @assets_come_first { uses + links } else { links + uses })
  tracker
}

fn Shape.steps_to_drain(self, size: Size) -> Int {
  var tracker = @queue(size), head = 0
  steps_of(() => {
    while head < size {
      next = min(head + @leaving_per_batch, size)
      stranded = tracker.apply([@hold(next), @let_go(head)]).stranded
      expect stranded.count(node => node >= 0) == next - head
      expect tracker.is_live(asset(0)) == (next < size)
      if @cleanup is :in_next_batch {
        _ = tracker.apply(stranded.map(node => :remove(:node(node))))
      }

      head = next
    }
  })
}

test "a document costs no more to let go of when more of them share its assets" (shape: Shape) {
  set_time_limit(120s)

  // In a much shorter queue, climbs would end early at the head, and make it seem cheaper.
  expect_no_growth_from(300, size => shape.steps_to_drain(size) / size)
}
