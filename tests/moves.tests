// Checks that moving a node costs no more when there's more below it.
import orphans { Change, Report, Tracker }
import random
import ./steps { expect_no_growth, steps_of }

// The order in which a batch lists its changes.
type Order = as_given | backward | shuffled(u8)

fn Order.arrange(self, take changes: List<Change<Int>>) -> List<Change<Int>> {
  match self {
    :as_given => {}
    :backward => changes.reverse()
    :shuffled(seed) => {
      var rng = random.new(seed)
      rng.shuffle(edit changes)
    }
  }

  changes
}

// A tracker that gets each batch in that order.
type Site { order: Order, tracker: Tracker<Int> = Tracker.new() }

fn Site.apply(edit self, changes: [Change<Int>]) -> Report<Int> {
  @tracker.apply(@order.arrange(changes))
}

// Photos are numbered from 1.
const gallery = 0
const home = -1

fn post(day: Int) -> Int { -1000 * (day + 1) }

fn photos(count: Size) -> List<Change<Int>> {
  List.filled_by(count, at => :add_edge(gallery, at + 1))
}

test "moving a gallery to each day's post, which is a root, doesn't visit its photos" {
  order = each(Order.as_given, Order.backward)
  expect_no_growth(size => {
    var site = Site { order }
    _ = site.apply([Change<Int>.add_root(post(0)), :add_edge(post(0), gallery)] + photos(size))
    steps = steps_of(() => {
      for day in 1..=1000 {
        (last, new) = (post(day - 1), post(day))
        expect site.apply([:add_edge(last, new), :add_root(new)])
          == Report { revived: Set.of([new]) }
        expect site.apply([:add_edge(new, gallery), :remove(:edge(last, gallery))]) == Report {}
      }
    })

    expect site.tracker.explain(gallery) == [post(1000), gallery]
    steps
  })
}

test "moving a gallery to each day's post, which the home page links to, doesn't visit its photos" {
  order = each(Order.as_given, Order.backward)
  expect_no_growth(size => {
    var site = Site { order }
    first: List<Change<Int>> = [
      :add_root(home),
      :add_edge(home, post(0)),
      :add_edge(post(0), gallery),
    ]
    _ = site.apply(first + photos(size))
    steps = steps_of(() => {
      for day in 1..=1000 {
        (last, new) = (post(day - 1), post(day))
        expect site.apply([:add_edge(last, new), :add_edge(home, new)])
          == Report { revived: Set.of([new]) }
        expect site.apply([:add_edge(new, gallery), :remove(:edge(last, gallery))]) == Report {}
      }
    })

    stranded = site.apply([:remove(:edge(post(1000), gallery))]).stranded
    expect stranded == Set.of(List.filled_by(size + 1, node => node))
    steps
  })
}
