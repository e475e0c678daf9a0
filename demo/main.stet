// A small wiki that cleans up after itself. Two of its pages link to each other, so counting
// references would keep them forever.
import orphans { Tracker }

// A tracker has one type of key, so a variant lets it hold several kinds of thing.
type Item = page(Text) | image(Text)

Item is Shown {
  fn text(self) -> Text {
    match self {
      :page(title) => title
      :image(file) => file
    }
  }
}

fn listed(items: Set<Item>) -> Text {
  if items.is_empty() { "nothing" } else { items.map(item => "{item}").sorted().join(", ") }
}

fn print_reason(wiki: Tracker<Item>, item: Item) {
  match wiki.explain(item) {
    some(path) => Console.print("{item} is kept by {path.map(step => "{step}").join(" -> ")}")
    none => Console.print("Nothing keeps {item}")
  }
}

fn main() {
  home = Item.page("Home")
  trips = Item.page("Trips")
  rome = Item.page("Rome")
  paris = Item.page("Paris")
  map = Item.image("map.png")

  var wiki = Tracker<Item>.new()
  _ = wiki.apply([
    :add_root(home),
    :add_edge(home, rome),
    :add_edge(rome, paris),
    :add_edge(paris, rome),
    :add_edge(paris, map),
  ])

  print_reason(wiki, map)
  Console.print("Unlinking Rome would strand {listed(wiki.preview([:edge(home, rome)]))}")

  // The move is one batch, so Rome is never reported as stranded along the way.
  moved = wiki.apply([:remove(:edge(home, rome)), :add_edge(home, trips), :add_edge(trips, rome)])
  Console.print("Moving Rome under Trips stranded {listed(moved.stranded)}")
  print_reason(wiki, map)

  Console.print("Deleting Trips stranded {listed(wiki.apply([:remove(:node(trips))]).stranded)}")
  Console.print("Pinning Paris revived {listed(wiki.apply([:add_root(paris)]).revived)}")

  // Once the stranded items have been deleted, the tracker can forget them too.
  stranded = wiki.apply([:remove(:root(paris))]).stranded
  Console.print("Unpinning it stranded {listed(stranded)}")
  _ = wiki.apply(stranded.map(item => :remove(:node(item))))
  print_reason(wiki, map)
}
