// Helps tests to make batches and sweeps at given times.
import orphans { Change, Report, Tracker }

pub fn apply_at(edit tracker: Tracker<Text>, time: Int, changes: [Change<Text>]) -> Report<Text> {
  tracker.set_clock(time)
  tracker.apply(changes)
}

// It also checks the sweep's preview.
pub fn sweep_at(
  edit tracker: Tracker<Text>,
  time: Int,
  grace: Int = 30,
  limit: Int? = none,
) -> Set<Text> {
  tracker.set_clock(time)
  before = copy tracker
  preview = tracker.preview_sweep(grace, limit)
  expect tracker == before
  forgotten = tracker.sweep(grace, limit)
  expect forgotten == preview
  forgotten
}
