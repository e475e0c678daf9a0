import system { FakeLog, FakeStdout }

test "the wiki's loop is kept, stranded and revived" {
  var stdout = FakeStdout.new()
  with Console = edit stdout, Log = FakeLog.new() { main() }
  expect stdout.out.utf8_lossy().lines() == [
    "map.png is kept by Home -> Rome -> Paris -> map.png",
    "Unlinking Rome would strand Paris, Rome, map.png",
    "Moving Rome under Trips stranded nothing",
    "map.png is kept by Home -> Trips -> Rome -> Paris -> map.png",
    "Deleting Trips stranded Paris, Rome, Trips, map.png",
    "Pinning Paris revived Paris, Rome, map.png",
    "Unpinning it stranded Paris, Rome, map.png",
    "Nothing keeps map.png",
  ]
}

test "a photo is kept between its cut and its paste, and deleted only after its grace period" {
  (home, photo) = (Item.page("Home"), Item.image("photo.png"))
  cut = Change<Item>.remove(:edge(home, photo))
  var wiki = Wiki {}
  wiki.store(1, [home, photo])
  _ = wiki.save(1, [:add_root(home), :add_edge(home, photo)])
  _ = wiki.save(50, [cut])
  wiki.clean_up(51)
  _ = wiki.save(52, [:add_edge(home, photo)])
  _ = wiki.save(60, [cut])
  wiki.clean_up(89)
  expect wiki.stored == Set.of([home, photo])
  wiki.clean_up(90)
  expect wiki.stored == Set.of([home])
}

test "an item that's removed by name is deleted at once" {
  draft = Item.page("Draft")
  var wiki = Wiki {}
  wiki.store(1, [draft])
  _ = wiki.save(1, [:remove(:node(draft))])
  expect wiki.stored.is_empty()
}
