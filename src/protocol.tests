import ./samples { moment, tally_of }

expect parse_request("history GATE") == :history(Query { host: "gate" })

expect parse_request("history a severity=error until=2027-01-06T13:00:00+01:00")
  == :history(Query { host: "a", severity: :error, until: moment("2027-01-06T12:00:00Z") })

expect parse_request("") fails :unknown_command
expect parse_request("history") fails :bad_host
expect parse_request("history severity=error") fails :bad_host
expect parse_request("history a error") fails :bad_filter
expect parse_request("history a since=today") fails :bad_time
expect parse_request("history a severity=3") fails :bad_severity

expect parse_request(
  "history a since=2027-01-02T00:00:00Z until=2027-01-01T00:00:00Z"
) fails :backward_range

test "a range includes its ends, and matches a run that it overlaps" {
  for (since, until, is_match) in [
    (0, 9, false),
    (0, 10, true),
    (12, 13, true),
    (20, 30, true),
    (21, 30, false),
  ] {
    query = Query {
      host: "a",
      since: Moment.from_seconds(since),
      until: Moment.from_seconds(until),
    }

    expect query.matches(:debug, tally_of(2, 10, 20)) == is_match
  }
}

test "a severity matches itself and all that are worse" {
  query = Query { host: "a", severity: :error }
  expect Severity.all.filter(severity => query.matches(severity, tally_of(1, 0, 0)))
    == [:emergency, :alert, :critical, :error]
}
