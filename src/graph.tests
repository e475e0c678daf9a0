type Small = Int where 0 <= it < 4
type Step = add(Small, Small) | remove(Small, Small)

test "a graph agrees with a set of pairs, from both ends of each edge" (steps: List<Step>) {
  var graph = Graph.new(), pairs = Set<(Int, Int)>()
  for step in steps {
    match step {
      :add(source, target) =>
        expect graph.add(Edge { source, target }) == pairs.add((source, target))
      :remove(source, target) => {
        expect graph.remove(Edge { source, target }) == pairs.swap_remove((source, target))
      }
    }
  }

  for source in 0..5 {
    for target in 0..5 {
      expected = pairs.has((source, target))
      expect graph.has(Edge { source, target }) == expected
      expect graph.targets(source).has(target) == expected
      expect graph.sources(target).has(source) == expected
    }
  }
}
