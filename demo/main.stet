// A small wiki that cleans up after itself. Two of its pages link to each other, so counting
// references would keep them forever.
//
// It follows the usual cleanup: set the clock before each batch and sweep, declare what you store,
// and delete what's forgotten. It doesn't delete what's stranded, which may yet be linked again.
import orphans { Change, Report, Tracker }

// Times are in days.
const grace_period = 30

// A tracker has one type of key, so a variant lets it hold several kinds of thing.
type Item = page(Text) | image(Text)

Item is Shown {
  fn text(self) -> Text {
    match self {
      :page(title) => title
      :image(file) => file
    }
  }
}

// `stored` stands in for the wiki's files or its database.
type Wiki { tracker: Tracker<Item> = Tracker.new(), stored: Set<Item> = Set() }

fn Wiki.store(edit self, day: Int, items: [Item]) {
  @stored.extend(items)
  _ = @save(day, items.map(item => :declare(item)))
}

fn Wiki.save(edit self, day: Int, changes: [Change<Item>]) -> Report<Item> {
  @tracker.set_clock(day)
  report = @tracker.apply(changes)
  @stored.remove_all(report.forgotten)
  report
}

fn Wiki.clean_up(edit self, day: Int) {
  @tracker.set_clock(day)
  @stored.remove_all(@tracker.sweep(grace_period))
}

fn listed(items: Set<Item>) -> Text {
  if items.is_empty() { "nothing" } else { items.map(item => "{item}").sorted().join(", ") }
}

fn print_reason(wiki: Wiki, item: Item) {
  match wiki.tracker.explain(item) {
    some(path) => Console.print("{item} is kept by {path.map(step => "{step}").join(" -> ")}")
    none => Console.print("Nothing keeps {item}")
  }
}

fn main() {
  home = Item.page("Home")
  trips = Item.page("Trips")
  rome = Item.page("Rome")
  paris = Item.page("Paris")
  map = Item.image("map.png")

  var wiki = Wiki {}
  wiki.store(1, [home, rome, paris, map])
  _ = wiki.save(1, [
    :add_root(home),
    :add_edge(home, rome),
    :add_edge(rome, paris),
    :add_edge(paris, rome),
    :add_edge(paris, map),
  ])

  print_reason(wiki, map)
  Console.print("Unlinking Rome would strand {listed(wiki.tracker.preview([:edge(home, rome)]))}")

  // The move is one batch, so Rome is never reported as stranded along the way.
  wiki.store(2, [trips])
  moved = wiki.save(2, [:remove(:edge(home, rome)), :add_edge(home, trips), :add_edge(trips, rome)])
  Console.print("Moving Rome under Trips stranded {listed(moved.stranded)}")
  print_reason(wiki, map)

  // Trips is removed by name, so it's deleted at once. The rest wait, and a sweep leaves them.
  Console.print("Deleting Trips stranded {listed(wiki.save(3, [:remove(:node(trips))]).stranded)}")
  wiki.clean_up(4)
  Console.print("Pinning Paris revived {listed(wiki.save(5, [:add_root(paris)]).revived)}")

  // This time nothing revives them, so they're deleted when their grace period is over.
  Console.print("Unpinning it stranded {listed(wiki.save(6, [:remove(:root(paris))]).stranded)}")
  wiki.clean_up(6 + grace_period)
  print_reason(wiki, map)
}
