import ./samples { event, tally_of }

fn runs_of(events: [Event]) -> Runs {
  var runs = Runs()
  for one in events { runs.add(one) }
  runs
}

fn counts(events: [Event]) -> List<Int> {
  runs_of(events).rows.all().values().map(run => run.tally.count)
}

test "a run has its count and its first and last times, in whatever order they came" {
  runs = runs_of([20, 10, 40, 40, 30].map(second => event("a", :info, "up", second)))
  expect runs.rows.all().values().map(run => run.tally) == [tally_of(5, 10, 40)]
}

test "a different message ends a run, unless it's another host's" {
  up = event("a", :info, "up")
  expect counts([up, up, event("a", :info, "down"), up]) == [2, 1, 1]
  expect counts([up, up, event("b", :info, "up"), up]) == [3, 1]
}

test "messages that differ in any field don't fold" {
  up = event("a", :info, "up")
  other = each(
    Message { ..up.message, sender: "10.0.0.1" },
    Message { ..up.message, facility: :mail },
    Message { ..up.message, severity: :error },
    Message { ..up.message, app: "x" },
    Message { ..up.message, process: "x" },
    Message { ..up.message, message_id: "x" },
    Message { ..up.message, structured_data: "[x]" },
    Message { ..up.message, text: "Up" },
  )
  expect counts([up, Event { ..up, message: other }]) == [1, 1]
}

test "truncated messages don't fold" {
  var cut = event("a", :info, "up")
  cut.message.is_truncated = true
  expect counts([cut, cut, event("a", :info, "up")]) == [1, 1, 1]
}
