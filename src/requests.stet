// Reads a reader's request. README.md says what they may ask.
import addr
import time
import ./counts { Field }
import ./filters { Filters }
import ./message { address_text, Facility, host_name, Severity }
import ./pattern { Pattern }
import ./search { Limit, Search }
import ./window { Window }

pub data Query { host: Text, window: Window = Window {} }

pub type Request =
  | history(Query)
  | discarded(Query)
  | search(Search)
  | count(Field, Filters)
  | hosts
  | status

pub table Refusal   | text: Str {
  unknown_command   | "unknown command"
  bad_host          | "expected a host's name or address"
  bad_filter        | "the filters are since=TIME, until=TIME and severity=NAME"
  bad_time          | "a time looks like 2027-01-06T12:00:00Z"
  bad_severity      | "the severities are emergency, alert, critical, error, warning, notice, info and debug"
  backward_range    | "since is later than until"
  bad_search_filter | "a filter is NAME=VALUE, for since, until, severity, host, app, sender, facility, has, lacks or last"
  bad_value         | "a value can't be empty, and has to be UTF-8"
  unclosed_quote    | "a quote isn't closed"
  text_after_quote  | "expected a space after the closing quote"
  bad_sender        | "a sender looks like 10.0.0.1 or 10.0.0.0/8"
  bad_facility      | "a facility is a name such as kern, auth or local0"
  bad_last          | "last=N is for a search, once, with N from 1 to 1000000"
  bad_field         | "expected host, app or sender after count"
}

// An age counts back from `now`.
pub fn parse_request(line: [u8], now: Moment) -> Request fails Refusal {
  (command, rest) = cut_word(line.trim_start())
  match command.utf8_lossy() {
    "history" => :history(parse_query(rest.words().list(), now))
    "discarded" => :discarded(parse_query(rest.words().list(), now))
    "search" => :search(parse_search(rest, now))
    "count" => parse_count(rest, now)
    "hosts" if rest.is_empty() => :hosts
    "status" if rest.is_empty() => :status
    else => fail :unknown_command
  }
}

fn parse_query(words: [[u8]], now: Moment) -> Query fails Refusal {
  host = words.first() else fail :bad_host
  var query = Query { host: host_name(host) else fail :bad_host }
  for word in words[1..] {
    (name, given) = word.cut('=')
    value = given else fail :bad_filter
    if not narrow(edit query.window, name, value, now) { fail :bad_filter }
  }

  if query.window.is_backward() { fail :backward_range }
  query
}

fn parse_search(bytes: [u8], now: Moment) -> Search fails Refusal {
  var wanted = Search {}, rest = bytes
  while not rest.is_empty() {
    edit filters = wanted.filters
    (name, after_name) = rest.cut('=')
    (value, after_value) = cut_value(after_name else fail :bad_search_filter)
    match name.utf8_lossy() {
      "host" => filters.hosts.push(parse_host_pattern(value))
      "app" => filters.apps.push(Pattern(value))
      "sender" => filters.senders.push(parse_network(value) else fail :bad_sender)
      "facility" => filters.facilities.push(Facility.from_name(value) else fail :bad_facility)
      "has" => filters.has.push(value.lower_ascii())
      "lacks" => filters.lacks.push(value.lower_ascii())
      "last" if wanted.last is not none => fail :bad_last
      "last" => wanted.last = some(parse_limit(value) else fail :bad_last)
      else => if not narrow(edit filters.window, name, value, now) { fail :bad_search_filter }
    }

    rest = after_value
  }

  if wanted.filters.window.is_backward() { fail :backward_range }
  wanted
}

fn parse_count(bytes: [u8], now: Moment) -> Request fails Refusal {
  (name, rest) = cut_word(bytes)
  field = Field.from_name(name.utf8_lossy()) else fail :bad_field
  Search { filters, last } = parse_search(rest, now)
  if last is not none { fail :bad_last }
  :count(field, filters)
}

// Returns the first word, and what follows the spaces after it.
fn cut_word(bytes: [u8]) -> ([u8], [u8]) {
  end = bytes.find_where(byte => byte.is_space()) else bytes.size
  (bytes[..end], bytes[end..].trim_start())
}

// The same for a filter's value, which may be in quotes.
fn cut_value(bytes: [u8]) -> (Text, [u8]) fails Refusal {
  (value, rest) = if bytes.strip_prefix(`"`) is some(inside) {
    cut_quoted(inside)
  } else {
    (word, after_word) = cut_word(bytes)
    (copy word, after_word)
  }

  if value.is_empty() { fail :bad_value }
  (value.into_text() else fail :bad_value, rest)
}

// `inside` is what follows the opening quote.
fn cut_quoted(inside: [u8]) -> (List<u8>, [u8]) fails Refusal {
  var value = List<u8>(), rest = inside
  loop {
    (part, after_quote) = rest.cut('"')
    value.extend(part)
    rest = after_quote else fail :unclosed_quote
    rest = rest.strip_prefix(`"`) else break
    value.push('"')
  }

  (attached, after_value) = cut_word(rest)
  if not attached.is_empty() { fail :text_after_quote }
  (value, after_value)
}

fn parse_limit(value: [u8]) -> Limit? { Limit.of(try value.parse_digits(10)) }

fn parse_host_pattern(value: Str) -> Pattern {
  if addr.parse(value) is some(address) { Pattern(address_text(address)) } else { Pattern(value) }
}

// One address is the same sender in IPv6 form, but an IPv6 network holds no IPv4 sender.
fn parse_network(value: Str) -> addr.Net? {
  address = addr.parse(value) else return addr.parse_net_masked(value)
  addr.parse_net(address_text(address))
}

// Returns false if `name` isn't one of a window's filters.
fn narrow(edit window: Window, name: [u8], value: [u8], now: Moment) -> Bool fails Refusal {
  match name.utf8_lossy() {
    "since" => window.since = parse_time(value, now) else fail :bad_time
    "until" => window.until = some(parse_time(value, now) else fail :bad_time)
    "severity" => window.severity = Severity.from_name(value.utf8_lossy()) else fail :bad_severity
    else => return false
  }

  true
}

// Reads a timestamp, or an age such as "15m".
fn parse_time(value: [u8], now: Moment) -> Moment? {
  unit = match try value.last() {
    's' => 1s
    'm' => 1m
    'h' => 1h
    'd' => 24h
    else => return time.parse(value)
  }

  now - unit * (try value[..value.size - 1].parse_size_clamped())
}
