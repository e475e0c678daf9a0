// Checks that a document costs no more to let go of when many others share its assets, or when
// those have many parts.
import orphans { Change, Report, Tracker }
import ./building { Order, chain, tracker_rooted_at }
import ./steps { expect_no_growth, expect_no_growth_from, steps_of }

test "a shared asset doesn't pass over its dead documents again and again" {
  asset = -1
  expect_no_growth(size => {
    var tracker = tracker_rooted_at(0, List.filled_by(size, document => :add_edge(document, asset)))
    _ = tracker.apply(List.filled_by(size, document => :add_root(document)))
    total = steps_of(() => {
      for document in 0..size { _ = tracker.apply([:remove(:root(document))]) }
    })

    expect not tracker.is_live(asset)
    total / size
  })
}

// An asset moves to each visitor, and then has to resume its search where it left off. There are
// two, since one that's alone searches on without trying the visitor.
test "a shared asset doesn't pass over its dead documents again after a visitor has held it" {
  (asset, other_asset, gap) = (-1, -2, 20)
  expect_no_growth(size => {
    var tracker = tracker_rooted_at(0, List.filled_by(size, document => :add_edge(document, asset)))
    _ = tracker.apply(List.filled_by(size, document => :add_edge(document, other_asset)))
    _ = tracker.apply(List.filled_by(size / gap, kept => :add_root(kept * gap)))
    total = steps_of(() => {
      for document in 0..size by gap {
        visitor = size + document
        _ = tracker.apply([:add_root(visitor), :add_edge(visitor, asset), :remove(:root(document))])
        _ = tracker.apply([:remove(:root(visitor))])
      }
    })

    expect not tracker.is_live(asset)
    total / size
  })
}

test "a queue whose items share an asset doesn't search all of them for each one that leaves" {
  asset = -1
  expect_no_growth_from(100, size => {
    var tracker = tracker_rooted_at(0, List.filled_by(size, item => :add_edge(item, asset)))
    _ = tracker.apply(chain(0, size))
    total = steps_of(() => {
      for item in 0..size {
        _ = tracker.apply([:add_root(item + 1), :remove(:root(item))])
      }
    })

    expect not tracker.is_live(asset)
    total / size
  })
}

test "a queue whose asset has many parts drains quickly, in either order" {
  (size, asset) = (8000, -1)
  parts = List.filled_by(1000, part => -2 - part)
  uses = List.filled_by(size, item => Change<Int>.add_edge(item, asset))
    + parts.map(part => Change<Int>.add_edge(asset, part))
  edges = if each(true, false) { chain(0, size) + uses } else { uses + chain(0, size) }
  var tracker = Tracker<Int>.new(), draining = 0
  loading = steps_of(() => { _ = tracker.apply([Change<Int>.add_root(0)] + edges) })
  for item in 0..size {
    var stranded = Set.of([item])
    if item == size - 1 { stranded.extend(parts + [asset]) }
    draining += steps_of(() => {
      expect tracker.apply([:remove(:root(item)), :add_root(item + 1)]) == Report { stranded }
    })

    expect draining < 5 * loading
  }
}

// The rest draw queues of many shapes.

type Count = Int where 1 <= it <= 10

// The documents form a queue, in which each refers to the next, and every one to all the assets.
data Shape {
  assets: Count,
  // Otherwise they all hang from the asset itself.
  parts_form_a_chain: Bool,
  parts_link_back: Bool,
  // A document's attachments are its own, and go when it does.
  attachments: Count?,
  attachments_link_back: Bool,
  // The links lead from each document to the next. Otherwise they follow the other edges.
  links_come_first: Bool,
  order: Order,
  // Otherwise the holder has an edge to the head.
  head_is_root: Bool,
  // Otherwise the batch that lets go of the old head also holds the new one.
  head_is_held_early: Bool,
  leaving_per_batch: Count,
  cleanup: Cleanup,
  nodes_are_declared: Bool,
}

type Cleanup = not_at_all | in_same_batch | in_next_batch

const holder = -1

fn asset(number: Int) -> Int { -1_000_000 * (number + 1) }
fn attachment(document: Int, number: Int) -> Int { 1_000_000 * (number + 1) + document }

fn Shape.hold(self, document: Int) -> Change<Int> {
  if @head_is_root { :add_root(document) } else { :add_edge(holder, document) }
}

fn Shape.let_go(self, document: Int) -> Change<Int> {
  if @cleanup is :in_same_batch { return :remove(:node(document)) }
  :remove(if @head_is_root { :root(document) } else { :edge(holder, document) })
}

fn Shape.edges(self, size: Size, parts: Size) -> List<Change<Int>> {
  var links = List<Change<Int>>(), uses = List<Change<Int>>()
  for document in 0..size {
    links.push(:add_edge(document, document + 1))
    for number in 0..(@attachments else 0) {
      uses.push(:add_edge(document, attachment(document, number)))
      if @attachments_link_back { uses.push(:add_edge(attachment(document, number), document)) }
    }

    for number in 0..@assets { uses.push(:add_edge(document, asset(number))) }
  }

  for number in 0..@assets {
    for part in reverse asset(number) - parts..asset(number) {
      owner = if @parts_form_a_chain { part + 1 } else { asset(number) }
      uses.push(:add_edge(owner, part))
      if @parts_link_back { uses.push(:add_edge(part, owner)) }
    }
  }

  @order.arrange(if @links_come_first { links + uses } else { uses + links })
}

fn declarations_for(change: Change<Int>) -> List<Change<Int>> {
  if change is :add_edge(source, target) { [:declare(source), :declare(target)] } else { [] }
}

// The steps that each batch takes, with its cleanup. The last one strands the assets.
fn Shape.steps_to_drain(self, size: Size, parts: Size) -> List<Int> {
  var tracker = Tracker<Int>.new(), head = 0, steps = List<Int>()
  _ = tracker.apply([:add_root(holder), @hold(0)])
  edges = @edges(size, parts)
  _ = tracker.apply(edges)
  if @nodes_are_declared { _ = tracker.apply(edges.flat_map(declarations_for)) }
  while head < size {
    next = min(head + @leaving_per_batch, size)
    steps.push(steps_of(() => {
      if @head_is_held_early { _ = tracker.apply([@hold(next)]) }
      stranded = tracker.apply([@hold(next), @let_go(head)]).stranded
      expect stranded.count(node => 0 <= node <= size) == next - head
      expect tracker.is_live(asset(0)) == (next < size)
      if @cleanup is :in_next_batch {
        _ = tracker.apply(stranded.map(node => :remove(:node(node))))
      }
    }))

    head = next
  }

  steps
}

test "a document costs no more to let go of when more of them share its assets" (
  shape: Shape,
  parts: Count?,
) {
  set_time_limit(120s)

  // In a much shorter queue, climbs would end early at the head, and make it seem cheaper.
  expect_no_growth_from(300, size => shape.steps_to_drain(size, parts else 0).sum() / size)
}

// README.md says that it's slow for several documents to leave at once, if they're in loops.
fn Shape.is_known_to_be_slow(self) -> Bool {
  @attachments is not none and @attachments_link_back and @leaving_per_batch > 1
}

fn most_before_last(steps: [Int]) -> Int {
  steps[..steps.size - 1].max() else panic("it takes more than one batch")
}

test "only the batch that strands the assets pays for their parts" (shape: Shape) {
  set_time_limit(120s)
  if shape.is_known_to_be_slow() { return }

  expect_no_growth_from(100, parts => most_before_last(shape.steps_to_drain(100, parts)))
}

test "a batch costs no more in a longer queue, however large the assets are" (shape: Shape) {
  set_time_limit(120s)
  if shape.is_known_to_be_slow() { return }

  expect_no_growth_from(100, size => {
    steps = shape.steps_to_drain(size, size)
    if shape.cleanup is :not_at_all { return most_before_last(steps) }

    // Now and then, a cleanup frees the room of all the edges that an asset has lost so far.
    steps[..steps.size - 1].sum() / (steps.size - 1)
  })
}
