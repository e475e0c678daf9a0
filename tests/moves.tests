// Checks that moving a node, or previewing that, costs no more when there's more below it or when
// more nodes refer to it, and that the answers are still right after a move.
import orphans { Change, Removal, Report, Tracker }
import ./building { Order, chain, tracker_rooted_at }
import ./steps { expect_no_growth, expect_no_growth_from, steps_of }

// A tracker that gets each batch in that order.
type Site { order: Order, tracker: Tracker<Int> = Tracker.new() }

fn Site.apply(edit self, changes: [Change<Int>]) -> Report<Int> {
  @tracker.apply(@order.arrange(changes))
}

// Moves in a long list.

test "moving a node deeper doesn't visit those below it" {
  // Node 2 loses either its own edge, or its parent's.
  cut = each(1, 0)
  expect_no_growth(size => {
    var tracker = tracker_rooted_at(0, chain(0, size) + [:add_edge(0, -30)] + chain(-30, -1))
    steps_of(() => {
      _ = tracker.apply([:remove(:edge(cut, cut + 1)), :add_edge(-1, 2)])
      expect tracker.is_live(size)
    })
  })
}

test "moving a node that many link back to doesn't visit all those below it" {
  expect_no_growth(size => {
    links_back = List.filled_by(40, step => Change<Int>.add_edge(2 + step, 1))
    var tracker = tracker_rooted_at(0, chain(0, size) + links_back + [:add_edge(0, -1)])
    steps_of(() => {
      _ = tracker.apply([:remove(:edge(0, 1)), :add_edge(-1, 1)])
      expect tracker.is_live(size)
    })
  })
}

test "moving a leaf to the end of a long path doesn't climb all of it" {
  leaf = -1
  expect_no_growth(size => {
    var tracker = tracker_rooted_at(0, chain(0, size) + [:add_edge(0, leaf)])
    steps_of(() => {
      _ = tracker.apply([:remove(:edge(0, leaf)), :add_edge(size, leaf)])
      expect tracker.is_live(leaf)
    })
  })
}

// Two albums move to the pinned item or just past it. Unpinning it may visit their photos.
test "pinning an item of a long list, and moving albums to it, doesn't visit the rest" {
  (photos, offsets, links_back) = (each(0, 300), each([0, 0], [0, 20], [20, 0]), each(true, false))
  expect_no_growth_from(1000, size => {
    back = List.filled_by(
      if links_back { size } else { 0 },
      item => Change<Int>.add_edge(item + 1, item),
    )
    var tracker = tracker_rooted_at(0, chain(0, size) + back)
    steps_of(() => {
      for item in [200, 400, 300] {
        _ = tracker.apply([:add_root(item)])
        for at, offset in offsets {
          album = -1000 * (item + at)
          _ = tracker.apply([Change<Int>.add_edge(0, album)] + chain(album, album + photos))
          _ = tracker.apply([:add_edge(item + offset, album), :remove(:edge(0, album))])
        }

        expect tracker.apply([:remove(:root(item))]) == Report {}
      }
    })
  })
}

test "moving the root to a new version doesn't visit the history" {
  expect_no_growth(size => {
    var tracker = tracker_rooted_at(0, chain(0, size))
    steps_of(() => {
      for version in reverse -100..0 {
        before = version + 1
        report =
          tracker.apply([:remove(:root(before)), :add_root(version), :add_edge(version, before)])
        expect report.stranded.is_empty()
      }
    })
  })
}

// Moves of a gallery to the posts of a blog.

// Photos are numbered from 1.
const gallery = 0
const home = -1

fn post(day: Int) -> Int { -1000 * (day + 1) }

fn photos(count: Size) -> List<Change<Int>> {
  List.filled_by(count, at => :add_edge(gallery, at + 1))
}

test "moving a gallery to each day's post, which is a root, doesn't visit its photos" {
  order = each(Order.as_given, Order.backward)
  expect_no_growth(size => {
    var site = Site { order }
    _ = site.apply([Change<Int>.add_root(post(0)), :add_edge(post(0), gallery)] + photos(size))
    steps = steps_of(() => {
      for day in 1..=1000 {
        (last, new) = (post(day - 1), post(day))
        expect site.apply([:add_edge(last, new), :add_root(new)])
          == Report { revived: Set.of([new]) }
        expect site.apply([:add_edge(new, gallery), :remove(:edge(last, gallery))]) == Report {}
      }
    })

    expect site.tracker.explain(gallery) == [post(1000), gallery]
    steps
  })
}

test "moving a gallery to each day's post, which the home page links to, doesn't visit its photos" {
  order = each(Order.as_given, Order.backward)
  expect_no_growth(size => {
    var site = Site { order }
    first: List<Change<Int>> = [
      :add_root(home),
      :add_edge(home, post(0)),
      :add_edge(post(0), gallery),
    ]
    _ = site.apply(first + photos(size))
    steps = steps_of(() => {
      for day in 1..=1000 {
        (last, new) = (post(day - 1), post(day))
        expect site.apply([:add_edge(last, new), :add_edge(home, new)])
          == Report { revived: Set.of([new]) }
        expect site.apply([:add_edge(new, gallery), :remove(:edge(last, gallery))]) == Report {}
      }
    })

    stranded = site.apply([:remove(:edge(post(1000), gallery))]).stranded
    expect stranded == Set.of(List.filled_by(size + 1, node => node))
    steps
  })
}

type Distance = Int where 0 <= it <= 5
type Depth = Int where 0 <= it <= 50
type Comments = Int where 0 <= it <= 50

// Each post links to the next, so a long path leads to it as well as the short one that holds it.
data Blog {
  // How many links lead from a root to a page that links to every post. Otherwise they're roots.
  home_depth: Depth?,
  hold: Hold,
  // How many links lead from a post to its section that takes the gallery.
  section_depth: Distance,
  posts_passed_over: Distance,
  // Otherwise they all hang from the gallery itself.
  photos_form_a_chain: Bool,
  photos_link_back: Bool,
  // A post links to its comments, and each links back.
  comments: Comments,
  order: Order,
}

// When a post gets its short path, compared with its link from the last post.
type Hold = same_batch | next_batch | batch_before | after_all_posts | with_the_move

fn Blog.section(self, day: Int) -> Int { post(day) - @section_depth }

fn Blog.hold_of(self, day: Int) -> Change<Int> {
  if @home_depth is some(depth) { :add_edge(home - depth, post(day)) } else { :add_root(post(day)) }
}

fn Blog.publish(self, edit site: Site, day: Int) {
  var links = [Change<Int>.add_edge(post(day - 1), post(day))] + chain(post(day), @section(day))
  for comment in post(day) + 1..=post(day) + @comments {
    links += [:add_edge(post(day), comment), :add_edge(comment, post(day))]
  }

  hold: List<Change<Int>> = [@hold_of(day)]
  batches: List<List<Change<Int>>> = match @hold {
    :same_batch => [links + hold]
    :next_batch => [links, hold]
    :batch_before => [hold, links]
    :after_all_posts | :with_the_move => [links]
  }

  for batch in batches { _ = site.apply(batch) }
}

// The most steps that any one move takes.
fn Blog.slowest_move(self, size: Size) -> Int {
  (days, gap) = (200, 1 + @posts_passed_over)
  var site = Site { order: @order }, holder = post(0), slowest = 0
  _ = site.apply(
    [Change<Int>.add_root(home), @hold_of(0)] + chain(home, home - (@home_depth else 0))
  )
  _ = site.apply([:add_edge(holder, gallery)])
  _ = site.apply(List.filled_by(size, at => {
    :add_edge(if @photos_form_a_chain { at } else { gallery }, at + 1)
  }))

  if @photos_link_back {
    _ = site.apply(List.filled_by(size, at => :add_edge(at + 1, gallery)))
  }

  if @hold is :after_all_posts {
    for day in 1..=days { @publish(edit site, day) }
    _ = site.apply(List.filled_by(days, at => @hold_of(at + 1)))
  }

  for day in 1..=days {
    if @hold is not :after_all_posts { @publish(edit site, day) }
    if day % gap != 0 { continue }
    section = @section(day)
    var move: List<Change<Int>> = [:add_edge(section, gallery), :remove(:edge(holder, gallery))]
    if @hold is :with_the_move { move.push(@hold_of(day)) }
    slowest = max(slowest, steps_of(() => { expect site.apply(move) == Report {} }))
    holder = section
  }

  slowest
}

test "a move to a parent that's near a root is quick, however that came to be near" (blog: Blog) {
  set_time_limit(120s)
  expect_no_growth(size => blog.slowest_move(size))
}

test "a search for a detour isn't used up on links back from far below" {
  blog = Blog {
    home_depth: each(none, 50),
    hold: each(Hold.next_batch, Hold.after_all_posts),
    section_depth: each(0, 5),
    posts_passed_over: 0,
    photos_form_a_chain: true,
    photos_link_back: true,
    comments: each(0, 50),
    order: each(Order.as_given, Order.backward, Order.shuffled(1)),
  }

  expect_no_growth(size => blog.slowest_move(size))
}

// The gallery has 1,000 photos, and has moved from the first of a chain of posts to the last, which
// is now a root too. It links back to that post.
fn site_with_moved_gallery() -> Site {
  var site = Site { order: :as_given }
  posts = List.filled_by(100, day => Change<Int>.add_edge(post(day), post(day + 1)))
  first = [Change<Int>.add_root(post(0))] + posts + [:add_edge(post(0), gallery)]
  _ = site.apply(first + photos(1000))
  expect site.apply([:add_root(post(100))]) == Report {}
  move: List<Change<Int>> = [
    :add_edge(post(100), gallery),
    :add_edge(gallery, post(100)),
    :remove(:edge(post(0), gallery)),
  ]
  expect site.apply(move) == Report {}
  expect site.tracker.explain(gallery) == [post(100), gallery]
  site
}

// The posts from that day to the last, the gallery and its photos.
fn all_from(day: Int) -> Set<Int> {
  Set.of(List.filled_by(101 - day, at => post(day + at)) + List.filled_by(1001, node => node))
}

test "a moved gallery is stranded only when its post loses both its root and its link" {
  var site = site_with_moved_gallery()
  (root, link) = (Removal<Int>.root(post(100)), Removal<Int>.edge(post(99), post(100)))
  expect site.tracker.preview([root]).is_empty() and site.tracker.preview([link]).is_empty()
  expect site.tracker.preview([root, link]) == all_from(100)
  expect site.apply([:remove(root), :remove(link)]) == Report { stranded: all_from(100) }
}

test "a moved gallery hangs from the whole chain when its post stops being a root" {
  var site = site_with_moved_gallery()
  expect site.apply([:remove(:root(post(100)))]) == Report {}
  expect site.tracker.explain(gallery) == List.filled_by(101, day => post(day)) + [gallery]
  expect site.apply([:remove(:node(post(50)))])
    == Report { stranded: all_from(50), forgotten: Set.of([post(50)]) }
}

// Moves of a folder whose files refer to it.

// Files are numbered from 1.
const folder = 0

// The folder begins with the first of two roots, and has gone to the other after an odd round.
fn root_after(round: Int) -> Int { -1 - round % 2 }

// Each file refers to the folder. It's dead unless the folder lists it.
fn site_with_folder(order: Order, size: Size, are_files_listed: Bool) -> Site {
  var changes: List<Change<Int>> = [:add_root(-1), :add_root(-2), :add_edge(-1, folder)]
  for file in 1..=size {
    if are_files_listed { changes.push(:add_edge(folder, file)) }
    changes.push(:add_edge(file, folder))
  }

  var site = Site { order }
  _ = site.apply(changes)
  site
}

test "moving a folder just after deleting a file doesn't visit the other files" {
  order = each(Order.as_given, Order.backward)
  expect_no_growth_from(1200, size => {
    var site = site_with_folder(order, size, are_files_listed: true)
    steps = steps_of(() => {
      for round in 1..=1000 {
        (from, to, file) = (root_after(round - 1), root_after(round), Set.of([round]))
        expect site.apply([:remove(:node(round))]) == Report { stranded: file, forgotten: file }
        expect site.apply([:remove(:edge(from, folder)), :add_edge(to, folder)]) == Report {}
      }
    })

    files = List.filled_by(size - 1000, at => 1001 + at)
    expect site.apply([:remove(:edge(-1, folder))]).stranded == Set.of(files + [folder])
    steps
  })
}

test "previewing the removal of a folder's old link doesn't visit its files" {
  (order, are_files_listed) = (each(Order.as_given, Order.backward), each(true, false))
  expect_no_growth(size => {
    var site = site_with_folder(order, size, are_files_listed)
    steps = steps_of(() => {
      for round in 1..=1000 {
        (from, to) = (root_after(round - 1), root_after(round))
        expect site.apply([:add_edge(to, folder)]) == Report {}
        expect site.tracker.preview([:edge(from, folder)]).is_empty()
        expect site.apply([:remove(:edge(from, folder))]) == Report {}
      }
    })

    files = List.filled_by(if are_files_listed { size } else { 0 }, at => 1 + at)
    expect site.tracker.preview([:edge(-1, folder)]) == Set.of(files + [folder])
    steps
  })
}

test "links back from far below don't make a folder forget its new link" {
  expect_no_growth_from(600, size => {
    var site = Site { order: :as_given }
    _ = site.apply([:add_root(-1), :add_root(-2), :add_edge(-1, folder)])
    for file in 1..size + 50 {
      if file == size { _ = site.apply([:add_edge(-2, folder)]) }
      _ = site.apply([:add_edge(file - 1, file), :add_edge(file, folder)])
    }

    steps_of(() => { expect site.tracker.preview([:edge(-1, folder)]).is_empty() })
  })
}

test "a folder stays live through one of its own files that's a root" {
  var changes: List<Change<Int>> = [:add_root(home), :add_root(50), :add_edge(home, folder)]
  for file in 1..=100 {
    changes += [:add_edge(folder, file), :add_edge(file, folder)]
  }

  var site = Site { order: :as_given }
  _ = site.apply(changes)
  expect site.tracker.preview([:edge(home, folder)]).is_empty()
  expect site.apply([:remove(:edge(home, folder))]) == Report {}
  expect site.tracker.explain(1) == [50, folder, 1]
  everything = Set.of(List.filled_by(101, node => node))
  expect site.apply([:remove(:root(50))]) == Report { stranded: everything }
}

type Owner = Int where 0 <= it < 4
type Percent = Int where 0 <= it < 100

// An owner links to the folder from its shelf, and is active while it's a root. A file is deleted
// from that far through the first ones.
type Edit =
  | link(Owner)
  | unlink(Owner)
  | activate(Owner)
  | deactivate(Owner)
  | add_file
  | delete_file(Percent)

// Every file refers to the folder. It's listed by the folder or by a subfolder, or else is dead.
type Files = listed | in_subfolder | dead

data Drive {
  files: Files,
  // How many links lead from each owner to its shelf.
  shelf_depths: [Distance; 4],
  batches: [[Edit?; 4]; 12],
  order: Order,
}

// The owners that are active, and those that link to the folder.
data Owners { active: Set<Owner>, linking: Set<Owner> }

fn Owners.hold_the_folder(self) -> Bool { @active.has_any(@linking) }

fn Owners.after(take self, edits: [Edit]) -> Owners {
  for change in edits {
    match change {
      :link(owner) => @linking.add(owner)
      :unlink(owner) => @linking.swap_remove(owner)
      :activate(owner) => @active.add(owner)
      :deactivate(owner) => @active.swap_remove(owner)
      :add_file | :delete_file(_) => {}
    }
  }

  self
}

const subfolder = -1

fn account(owner: Owner) -> Int { -1000 * (owner + 1) }

fn Drive.shelf(self, owner: Owner) -> Int { account(owner) - @shelf_depths[owner] }

fn Drive.file(self, file: Int) -> List<Change<Int>> {
  match @files {
    :listed => [:add_edge(folder, file), :add_edge(file, folder)]
    :in_subfolder => [:add_edge(subfolder, file), :add_edge(file, folder)]
    :dead => [:add_edge(file, folder)]
  }
}

fn Drive.changes(self, change: Edit, size: Size, edit last_file: Int) -> List<Change<Int>> {
  match change {
    :link(owner) => [:add_edge(@shelf(owner), folder)]
    :unlink(owner) => [:remove(:edge(@shelf(owner), folder))]
    :activate(owner) => [:add_root(account(owner))]
    :deactivate(owner) => [:remove(:root(account(owner)))]
    :delete_file(percent) => [:remove(:node(1 + size * percent / 100))]
    :add_file => {
      last_file += 1
      @file(last_file)
    }
  }
}

// The most steps that any one batch or preview takes. It skips those that would strand the folder.
fn Drive.slowest_call(self, size: Size) -> Int {
  var first: List<Change<Int>> = [:add_edge(@shelf(0), folder), :add_edge(folder, subfolder)]
  for owner in 0..4 {
    first += [Change<Int>.add_root(account(owner))] + chain(account(owner), @shelf(owner))

    // Otherwise it could come back with a new number, and the tracker's lists would have to grow.
    first.push(:declare(account(owner)))
  }

  for file in 1..=size { first += @file(file) }
  var site = Site { order: @order }, last_file = Int(size), slowest = 0
  _ = site.apply(first)

  var owners = Owners { active: Set.of([0, 1, 2, 3]), linking: Set.of([0]) }
  for drawn in @batches {
    edits = drawn.filter_map(slot => slot)
    var batch = List<Change<Int>>()
    for change in edits { batch += @changes(change, size, edit last_file) }

    if owners.after(edits.filter(change => change is :unlink(_) | :deactivate(_)))
        .hold_the_folder() {
      removals = batch.filter_map(change => if change is :remove(removal) { removal } else { none })
      slowest =
        max(slowest, steps_of(() => { expect not site.tracker.preview(removals).has(folder) }))
    }

    if owners.after(edits).hold_the_folder() {
      owners = owners.after(edits)
      slowest = max(slowest, steps_of(() => { _ = site.tracker.apply(batch) }))
      expect site.tracker.is_live(folder)
    }
  }

  slowest
}

test "no batch or preview that leaves a folder live costs more when it has more files" (
  drive: Drive,
) {
  set_time_limit(120s)

  // A search tries 32 sources before the spares, and in a small folder it may be lucky there.
  // Those take this many steps at most, and all of the large folder's take over a million.
  luck = 15_000

  // At these sizes, the added files never make a list or a set grow, which would copy it all.
  expect drive.slowest_call(9600) < drive.slowest_call(600) + luck
}
