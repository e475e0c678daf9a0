// Helps tests to count the steps that calls take, which don't depend on the machine's speed.
import runtime

pub fn steps_of(work: fn()) -> Int {
  before = steps_so_far()
  work()
  steps_so_far() - before
}

fn steps_so_far() -> Int {
  runtime.read(:test_steps) else panic("a test counts its steps")
}

// Expects that a job takes about as many steps in a graph that's sixteen times the size.
pub fn expect_no_growth(steps_at: fn(Size) -> Int) { expect_no_growth_from(500, steps_at) }

pub fn expect_no_growth_from(size: Size, steps_at: fn(Size) -> Int) {
  (small, large) = (steps_at(size), steps_at(16 * size))
  expect large < small * 3 / 2
}
