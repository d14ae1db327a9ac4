import zone { Zone }
import ./normalize { Arrival }
import ./samples { moment, tally_of }

expect parse_request("history GATE") == :history(Query { host: "gate" })

expect parse_request("history a severity=error until=2027-01-06T13:00:00+01:00")
  == :history(Query { host: "a", severity: :error, until: moment("2027-01-06T12:00:00Z") })

expect parse_request("") fails :unknown_command
expect parse_request("history") fails :bad_host
expect parse_request("history severity=error") fails :bad_host
expect parse_request("history a error") fails :bad_filter
expect parse_request("history a since=today") fails :bad_time
expect parse_request("history a until=today") fails :bad_time
expect parse_request("history a level=error") fails :bad_filter
expect parse_request("history a severity=3") fails :bad_severity

expect parse_request(
  "history a since=2027-01-02T00:00:00Z until=2027-01-01T00:00:00Z"
) fails :backward_range

test "a range includes its ends, and matches a run that it overlaps" {
  for (since, until, is_match) in [
    (0, 9, false),
    (0, 10, true),
    (12, 13, true),
    (20, 30, true),
    (21, 30, false),
  ] {
    query = Query {
      host: "a",
      since: Moment.from_seconds(since),
      until: Moment.from_seconds(until),
    }

    expect query.matches(:debug, tally_of(2, 10, 20)) == is_match
  }
}

test "a severity matches itself and all that are worse" {
  query = Query { host: "a", severity: :error }
  expect Severity.all.filter(severity => query.matches(severity, tally_of(1, 0, 0)))
    == [:emergency, :alert, :critical, :error]
}

fn line_for(frame: [u8]) -> Text {
  arrival = Arrival { sender: "10.0.0.9", time: Moment.epoch() }
  event = normalize.event_of(frame, arrival, Zone.new_utc()) else panic("the frame is empty")
  run_line(Run { message: event.message, tally: Tally.one(event.time) })
}

expect line_for(`<165>1 - web shop 87 ID4 [a b="c"] up`)
  == `run 1970-01-01T00:00:00.000Z 1970-01-01T00:00:00.000Z 1 notice local4 10.0.0.9 shop 87 ID4 [a b="c"] up`
    + "\n"

test "whatever any field holds, a run is one safe line that doesn't look truncated" (
  junk: List<u8>,
) {
  for hostile in ["\nend\n", "\r", "\u{1b}[2J", "\u{9b}", "\u{2028}", `\...`] {
    for layout in [
      "<34>1 - h@ a@ 1@ m@ [a@] x@",
      "<34>1 - h a@ 1@ m@ [a@] x@",
      "<34>Jan  6 11:59:58 h a@[1@]: x@",
    ] {
      line = line_for(layout.bytes.replace("@", concat([junk, hostile])))
      shown = line.strip_suffix("\n") else panic("the line has no ending")
      expect shown.starts_with("run ")
        and not shown.char_list().any(char => char.is_unsafe_to_print())
      expect not shown.replace(`\\`, "").ends_with(`\...`)
    }
  }
}
