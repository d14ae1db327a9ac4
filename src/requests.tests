import ./samples { moment }

fn parse(line: [u8]) -> Request { parse_request(line, moment("2027-01-06T12:00:00Z")) }

expect parse("history GATE") == :history(Query { host: "gate" })

expect parse("history a severity=error until=2027-01-06T13:00:00+01:00") == :history(Query {
  host: "a",
  window: Window { severity: :error, until: moment("2027-01-06T12:00:00Z") },
})

expect parse("") fails :unknown_command
expect parse("history") fails :bad_host
expect parse("history severity=error") fails :bad_host
expect parse("history a error") fails :bad_filter
expect parse("history a since=today") fails :bad_time
expect parse("history a until=today") fails :bad_time
expect parse("history a level=error") fails :bad_filter
expect parse("history a severity=3") fails :bad_severity

expect parse(
  "history a since=2027-01-02T00:00:00Z until=2027-01-01T00:00:00Z"
) fails :backward_range

test "an age counts back from the request" {
  for (age, expected) in [
    ("0s", "2027-01-06T12:00:00Z"),
    ("90s", "2027-01-06T11:58:30Z"),
    ("15m", "2027-01-06T11:45:00Z"),
    ("025h", "2027-01-05T11:00:00Z"),
    ("7d", "2026-12-30T12:00:00Z"),
  ] {
    window = Window { since: moment(expected), until: moment(expected) }
    expect parse("discarded a since={age} until={age}") == :discarded(Query { host: "a", window })
  }
}

test "an age is a whole number and one unit" {
  age = each("", "m", "15", "-1h", "+1h", "1.5h", "1H", "1w", "1ms", "1h30m", "1_0s", `"1h"`)
  expect parse("history a since={age}") fails :bad_time
}

expect parse("history a since=1h until=2h") fails :backward_range

test "spaces and tabs may come before, between and after the words" {
  space = each(" ", "\t", "\r", "\u{c}", "  ")
  for words in ["hosts", "history a since=1h", "search", `search app="a" host=b since=1h`] {
    expect parse(" {words} ".replace(" ", space)) == parse(words)
  }
}

fn apps(texts: [Str]) -> Request {
  :search(Search { filters: Filters { apps: texts.map(text => Pattern(text)) } })
}

expect parse(`search app="a  b" app="""" app="x=""y"""`) == apps(["a  b", `"`, `x="y"`])
expect parse(`search app=x="y" app=a""b app=5"`) == apps([`x="y"`, `a""b`, `5"`])
expect parse(`search app="a\" app=b\ app=c`) == apps([`a\`, `b\`, "c"])
expect parse(`search since="1h" severity="error"`) == parse("search since=1h severity=error")

test "any text comes through quotes unchanged" (text: Text) {
  quoted = `"` + "x{text}".replace(`"`, `""`) + `"`
  expect parse("search app={quoted} app=y") == apps(["x{text}", "y"])
}

expect parse("search web1") fails :bad_search_filter
expect parse("search web1 app=a") fails :bad_search_filter
expect parse("search =a") fails :bad_search_filter
expect parse("search level=") fails :bad_value
expect parse("search app= host=a") fails :bad_value
expect parse(`search app=""`) fails :bad_value
expect parse(concat(["search app=", [0xe9]])) fails :bad_value
expect parse(`search app="a b`) fails :unclosed_quote
expect parse(`search app="a""`) fails :unclosed_quote
expect parse(`search app="a"host=b`) fails :text_after_quote
expect parse("search facility=nope") fails :bad_facility
expect parse("search since=1h until=2h") fails :backward_range
expect parse("history a app=b") fails :bad_filter

test "a sender is an address, or a network whose prefix fits it" {
  sender =
    each("web1", "10.0.0", "10.*", "10.0.0.1/", "10.0.0.1/33", "10.0.0.1/-1", "::1/129", "/8")
  expect parse("search sender={sender}") fails :bad_sender
}

expect parse("search last=1000000") == :search(Search { last: 1_000_000 })

test "`last` is given once, and is from 1 to a million" {
  last = each("0", "1000001", "-1", "+1", "1e3", "9".repeat(30), "1 last=1")
  expect parse("search last={last}") fails :bad_last
}

test "a count refuses a good `last` only if nothing else is wrong with it" {
  expect parse("count host last=1 app=a") fails :bad_last
  expect parse("count host last=1 facility=nope") fails :bad_facility
  expect parse("count host last=1 since=1h until=2h") fails :backward_range
  expect parse("count host last=0 facility=nope") fails :bad_last
  expect parse("count host last=1 last=1 facility=nope") fails :bad_last
}
