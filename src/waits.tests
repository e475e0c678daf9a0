type Node = Int where 0 <= it < 5
type Step = set_clock(Int) | begin(Node) | restart(Node) | end(Node)

test "the waits agree with a Map" (steps: List<Step>) {
  var waits = Waits.new(), starts = Map<Id, Time>(), clock: Time = 0
  for step in steps {
    match step {
      :set_clock(time) => {
        waits.set_clock(time)
        if time > clock { clock = time }
      }
      :begin(node) => {
        waits.begin(node)
        if not starts.has(node) { starts[node] = clock }
      }
      :restart(node) => {
        waits.restart(node)
        if starts.has(node) { starts[node] = clock }
      }
      :end(node) => {
        waits.end(node)
        starts.swap_remove(node)
      }
    }

    expect waits.clock == clock and waits.all.size == starts.size
    for node in 0..6 { expect waits.start(node) == starts.get(node) }
  }
}
