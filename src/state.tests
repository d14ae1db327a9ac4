import ./samples { event }

test "a batch that's tried again isn't counted twice" {
  var state = State {}
  batch = [event("a", :info, "up"), event("a", :info, "up")]
  for position in [0, 0, 2] { state.record(position, batch) }
  expect state.received == 4
  expect state.runs.rows.all().values().map(run => run.tally.count) == [4]
}
