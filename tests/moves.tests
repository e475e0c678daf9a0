// Checks that moving a node costs no more when there's more below it.
import orphans { Change, Report, Tracker }
import random
import ./steps { expect_no_growth, steps_of }

// The order in which a batch lists its changes.
type Order = as_given | backward | shuffled(u8)

fn Order.arrange(self, take changes: List<Change<Int>>) -> List<Change<Int>> {
  match self {
    :as_given => {}
    :backward => changes.reverse()
    :shuffled(seed) => {
      var rng = random.new(seed)
      rng.shuffle(edit changes)
    }
  }

  changes
}

// A tracker that gets each batch in that order.
type Site { order: Order, tracker: Tracker<Int> = Tracker.new() }

fn Site.apply(edit self, changes: [Change<Int>]) -> Report<Int> {
  @tracker.apply(@order.arrange(changes))
}

// Photos are numbered from 1.
const gallery = 0
const home = -1

fn post(day: Int) -> Int { -1000 * (day + 1) }

fn photos(count: Size) -> List<Change<Int>> {
  List.filled_by(count, at => :add_edge(gallery, at + 1))
}

test "moving a gallery to each day's post, which is a root, doesn't visit its photos" {
  order = each(Order.as_given, Order.backward)
  expect_no_growth(size => {
    var site = Site { order }
    _ = site.apply([Change<Int>.add_root(post(0)), :add_edge(post(0), gallery)] + photos(size))
    steps = steps_of(() => {
      for day in 1..=1000 {
        (last, new) = (post(day - 1), post(day))
        expect site.apply([:add_edge(last, new), :add_root(new)])
          == Report { revived: Set.of([new]) }
        expect site.apply([:add_edge(new, gallery), :remove(:edge(last, gallery))]) == Report {}
      }
    })

    expect site.tracker.explain(gallery) == [post(1000), gallery]
    steps
  })
}

test "moving a gallery to each day's post, which the home page links to, doesn't visit its photos" {
  order = each(Order.as_given, Order.backward)
  expect_no_growth(size => {
    var site = Site { order }
    first: List<Change<Int>> = [
      :add_root(home),
      :add_edge(home, post(0)),
      :add_edge(post(0), gallery),
    ]
    _ = site.apply(first + photos(size))
    steps = steps_of(() => {
      for day in 1..=1000 {
        (last, new) = (post(day - 1), post(day))
        expect site.apply([:add_edge(last, new), :add_edge(home, new)])
          == Report { revived: Set.of([new]) }
        expect site.apply([:add_edge(new, gallery), :remove(:edge(last, gallery))]) == Report {}
      }
    })

    stranded = site.apply([:remove(:edge(post(1000), gallery))]).stranded
    expect stranded == Set.of(List.filled_by(size + 1, node => node))
    steps
  })
}

type Few = Int where 0 <= it <= 5
type Depth = Int where 0 <= it <= 50

// Each post links to the next, so a long path leads to it as well as the short one that holds it.
data Blog {
  // How many links lead from a root to a page that links to every post. Otherwise they're roots.
  home_depth: Depth?,
  hold: Hold,
  // How many links lead from a post to its section that takes the gallery.
  section_depth: Few,
  posts_passed_over: Few,
  // Otherwise they all hang from the gallery itself.
  photos_form_a_chain: Bool,
  order: Order,
}

// When a post gets its short path, compared with its link from the last post.
type Hold = same_batch | next_batch | batch_before | after_all_posts | with_the_move

// The edges of a path that leads down from the first node, through the numbers below its own.
fn descent(first: Int, length: Size) -> List<Change<Int>> {
  List.filled_by(length, step => :add_edge(first - step, first - step - 1))
}

fn Blog.hold_of(self, day: Int) -> Change<Int> {
  if @home_depth is some(depth) { :add_edge(home - depth, post(day)) } else { :add_root(post(day)) }
}

fn Blog.publish(self, edit site: Site, day: Int) {
  links = [Change<Int>.add_edge(post(day - 1), post(day))] + descent(post(day), @section_depth)
  hold: List<Change<Int>> = [@hold_of(day)]
  batches: List<List<Change<Int>>> = match @hold {
    :same_batch => [links + hold]
    :next_batch => [links, hold]
    :batch_before => [hold, links]
    :after_all_posts | :with_the_move => [links]
  }

  for batch in batches { _ = site.apply(batch) }
}

// The most steps that any one move takes.
fn Blog.slowest_move(self, size: Size) -> Int {
  (days, gap) = (200, 1 + @posts_passed_over)
  var site = Site { order: @order }, holder = post(0), slowest = 0
  _ = site.apply([Change<Int>.add_root(home), @hold_of(0)] + descent(home, @home_depth else 0))
  _ = site.apply([:add_edge(holder, gallery)])
  _ = site.apply(List.filled_by(size, at => {
    :add_edge(if @photos_form_a_chain { at } else { gallery }, at + 1)
  }))

  if @hold is :after_all_posts {
    for day in 1..=days { @publish(edit site, day) }
    _ = site.apply(List.filled_by(days, at => @hold_of(at + 1)))
  }

  for day in 1..=days {
    if @hold is not :after_all_posts { @publish(edit site, day) }
    if day % gap != 0 { continue }
    section = post(day) - @section_depth
    var move: List<Change<Int>> = [:add_edge(section, gallery), :remove(:edge(holder, gallery))]
    if @hold is :with_the_move { move.push(@hold_of(day)) }
    slowest = max(slowest, steps_of(() => { expect site.apply(move) == Report {} }))
    holder = section
  }

  slowest
}

test "a move to a parent that's near a root is quick, however that came to be near" (blog: Blog) {
  set_time_limit(120s)
  expect_no_growth(size => blog.slowest_move(size))
}
