import ./samples { tally_of }

test "a range includes its ends, and matches a run that it overlaps" {
  for (since, until, is_match) in [
    (0, 9, false),
    (0, 10, true),
    (12, 13, true),
    (20, 30, true),
    (21, 30, false),
  ] {
    window = Window { since: Moment.from_seconds(since), until: Moment.from_seconds(until) }

    expect window.matches(:debug, tally_of(2, 10, 20)) == is_match
  }
}

test "a severity matches itself and all that are worse" {
  window = Window { severity: :error }
  expect Severity.all.filter(severity => window.matches(severity, tally_of(1, 0, 0)))
    == [:emergency, :alert, :critical, :error]
}
