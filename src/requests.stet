// Reads a reader's request. README.md says what they may ask.
import addr
import time
import ./counts { Field }
import ./filters { Filters }
import ./message { address_text, Facility, host_name, Severity }
import ./pattern { Pattern }
import ./search { Limit, Search }
import ./window { Window }

pub data Query { host: Text, window: Window = Window {} }

pub type Request =
  | history(Query)
  | discarded(Query)
  | search(Search)
  | count(Field, Filters)
  | hosts
  | status

pub table Refusal   | text: Str {
  unknown_command   | "unknown command"
  bad_host          | "expected a host's name or address"
  bad_filter        | "the filters are since=TIME, until=TIME and severity=NAME"
  bad_time          | "a time looks like 2027-01-06T12:00:00Z"
  bad_severity      | "the severities are emergency, alert, critical, error, warning, notice, info and debug"
  backward_range    | "since is later than until"
  bad_search_filter | "a filter is NAME=VALUE, for since, until, severity, host, app, sender, facility, has, lacks or last"
  bad_value         | "a value can't be empty, and has to be UTF-8"
  unclosed_quote    | "a quote isn't closed"
  text_after_quote  | "expected a space after the closing quote"
  bad_sender        | "a sender looks like 10.0.0.1 or 10.0.0.0/8"
  bad_facility      | "a facility is a name such as kern, auth or local0"
  bad_last          | "last=N is for a search, once, with N from 1 to 1000000"
  bad_field         | "expected host, app or sender after count"
}

// An age counts back from `now`.
pub fn parse_request(line: [u8], now: Moment) -> Request fails Refusal {
  (command, rest) = cut_token(line.trim_start())
  match command.utf8_lossy() {
    "history" => :history(parse_query(rest.words().list(), now))
    "discarded" => :discarded(parse_query(rest.words().list(), now))
    "search" => :search(parse_search(rest, now))
    "count" => parse_count(rest, now)
    "hosts" if rest.is_empty() => :hosts
    "status" if rest.is_empty() => :status
    else => fail :unknown_command
  }
}

// Unlike `parse_filters`, this gives quotes no meaning, so it refuses `severity="error"`.
fn parse_query(words: [[u8]], now: Moment) -> Query fails Refusal {
  host = words.first() else fail :bad_host
  var query = Query { host: host_name(host) else fail :bad_host }
  for word in words[1..] {
    (name, value) = word.cut('=')
    filter = WindowFilter.from_name(name.utf8_lossy()) else fail :bad_filter
    narrow(edit query.window, filter, value else fail :bad_filter, now)
  }

  if query.window.is_backward() { fail :backward_range }
  query
}

fn parse_search(bytes: [u8], now: Moment) -> Search fails Refusal {
  (filters, last) = parse_filters(bytes, now)
  Search { filters, last }
}

fn parse_count(bytes: [u8], now: Moment) -> Request fails Refusal {
  (name, rest) = cut_token(bytes)
  field = Field.from_name(name.utf8_lossy()) else fail :bad_field

  // A count takes no `last`, but a fault in any other filter is reported first.
  (filters, none) = parse_filters(rest, now) else fail :bad_last
  :count(field, filters)
}

// Reads the filters that a search and a count share, and any `last` among them. A value may be in
// quotes, which `parse_query` doesn't allow.
fn parse_filters(bytes: [u8], now: Moment) -> (Filters, Limit?) fails Refusal {
  var filters = Filters {}, last: Limit? = none, rest = bytes
  while not rest.is_empty() {
    (name, after_name) = rest.cut('=')
    (value, after_value) = cut_value(after_name else fail :bad_search_filter)
    if name == "last" {
      if last is not none { fail :bad_last }
      last = some(parse_limit(value) else fail :bad_last)
    } else {
      add_filter(edit filters, name.utf8_lossy(), value, now)
    }

    rest = after_value
  }

  if filters.window.is_backward() { fail :backward_range }
  (filters, last)
}

fn add_filter(edit filters: Filters, name: Str, value: Str, now: Moment) fails Refusal {
  match name {
    "host" => filters.hosts.push(parse_host_pattern(value))
    "app" => filters.apps.push(Pattern(value))
    "sender" => filters.senders.push(parse_network(value) else fail :bad_sender)
    "facility" => filters.facilities.push(Facility.from_name(value) else fail :bad_facility)
    "has" => filters.has.push(value.lower_ascii())
    "lacks" => filters.lacks.push(value.lower_ascii())
    else => {
      filter = WindowFilter.from_name(name) else fail :bad_search_filter
      narrow(edit filters.window, filter, value, now)
    }
  }
}

// Returns what comes before the first whitespace of any kind, and what follows all of that
// whitespace.
fn cut_token(bytes: [u8]) -> ([u8], [u8]) {
  end = bytes.find_where(byte => byte.is_space()) else bytes.size
  (bytes[..end], bytes[end..].trim_start())
}

// The same for a filter's value, which may be in quotes.
fn cut_value(bytes: [u8]) -> (Text, [u8]) fails Refusal {
  (value, rest) = if bytes.strip_prefix(`"`) is some(inside) {
    cut_quoted(inside)
  } else {
    (token, after_token) = cut_token(bytes)
    (copy token, after_token)
  }

  if value.is_empty() { fail :bad_value }
  (value.into_text() else fail :bad_value, rest)
}

// `inside` is what follows the opening quote.
fn cut_quoted(inside: [u8]) -> (List<u8>, [u8]) fails Refusal {
  var value = List<u8>(), rest = inside
  loop {
    (part, after_quote) = rest.cut('"')
    value.extend(part)
    rest = after_quote else fail :unclosed_quote
    rest = rest.strip_prefix(`"`) else break
    value.push('"')
  }

  (attached, after_value) = cut_token(rest)
  if not attached.is_empty() { fail :text_after_quote }
  (value, after_value)
}

fn parse_limit(value: [u8]) -> Limit? { Limit.of(try value.parse_digits(10)) }

fn parse_host_pattern(value: Str) -> Pattern {
  if addr.parse(value) is some(address) { Pattern(address_text(address)) } else { Pattern(value) }
}

// One address is the same sender in IPv6 form, but an IPv6 network holds no IPv4 sender.
fn parse_network(value: Str) -> addr.Net? {
  address = addr.parse(value) else return addr.parse_net_masked(value)
  addr.parse_net(address_text(address))
}

type WindowFilter = since | until | severity

fn narrow(edit window: Window, filter: WindowFilter, value: [u8], now: Moment) fails Refusal {
  match filter {
    :since => window.since = parse_time(value, now) else fail :bad_time
    :until => window.until = some(parse_time(value, now) else fail :bad_time)
    :severity => window.severity = Severity.from_name(value.utf8_lossy()) else fail :bad_severity
  }
}

// Reads a timestamp, or an age such as "15m".
fn parse_time(value: [u8], now: Moment) -> Moment? {
  unit = match try value.last() {
    's' => 1s
    'm' => 1m
    'h' => 1h
    'd' => 24h
    else => return time.parse(value)
  }

  now - unit * (try value[..value.size - 1].parse_size_clamped())
}
