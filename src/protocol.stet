// What readers may ask, and the lines that answer them. README.md describes both.
import time
import ./discards { Discard }
import ./message { host_name, Severity }
import ./runs { Run }
import ./state { Room, State }
import ./tally { Tally }
import ./window { Window }

pub data Query { host: Text, window: Window = Window {} }

pub type Request = history(Query) | discarded(Query) | search(Window) | hosts | status

pub table Refusal | text: Str {
  unknown_command | "unknown command"
  bad_host        | "expected a host's name or address"
  bad_filter      | "the filters are since=TIME, until=TIME and severity=NAME"
  bad_time        | "a time looks like 2027-01-06T12:00:00Z"
  bad_severity    | "the severities are emergency, alert, critical, error, warning, notice, info and debug"
  backward_range  | "since is later than until"
}

// An age counts back from `now`.
pub fn parse_request(line: [u8], now: Moment) -> Request fails Refusal {
  words = line.words().list()
  command = words.first() else fail :unknown_command
  match command.utf8_lossy() {
    "history" => :history(parse_query(words[1..], now))
    "discarded" => :discarded(parse_query(words[1..], now))
    "search" => :search(parse_window(words[1..], now))
    "hosts" if words.size == 1 => :hosts
    "status" if words.size == 1 => :status
    else => fail :unknown_command
  }
}

fn parse_query(words: [[u8]], now: Moment) -> Query fails Refusal {
  host = words.first() else fail :bad_host
  Query { host: host_name(host) else fail :bad_host, window: parse_window(words[1..], now) }
}

fn parse_window(words: [[u8]], now: Moment) -> Window fails Refusal {
  var window = Window {}
  for word in words {
    (name, given) = word.cut('=')
    value = given else fail :bad_filter
    if not narrow(edit window, name, value, now) { fail :bad_filter }
  }

  if window.is_backward() { fail :backward_range }
  window
}

// Returns false if `name` isn't one of a window's filters.
fn narrow(edit window: Window, name: [u8], value: [u8], now: Moment) -> Bool fails Refusal {
  match name.utf8_lossy() {
    "since" => window.since = parse_time(value, now) else fail :bad_time
    "until" => window.until = some(parse_time(value, now) else fail :bad_time)
    "severity" => window.severity = Severity.from_name(value.utf8_lossy()) else fail :bad_severity
    else => return false
  }

  true
}

// Reads a timestamp, or an age such as "15m".
fn parse_time(value: [u8], now: Moment) -> Moment? {
  unit = match try value.last() {
    's' => 1s
    'm' => 1m
    'h' => 1h
    'd' => 24h
    else => return time.parse(value)
  }

  now - unit * (try value[..value.size - 1].parse_size_clamped())
}

pub fn run_line(run: Run) -> Text { "run {run_fields(run)}\n" }

pub fn run_line_with_host(run: Run) -> Text { "run {run.message.host} {run_fields(run)}\n" }

fn run_fields(run: Run) -> Text {
  message = run.message
  fields = [message.app, message.process, message.message_id, message.structured_data].map(
    field => if field.is_empty() { "-" } else { field }
  )
  origin = "{message.facility.name} {message.sender} {fields.join(" ")}"
  ending = if message.is_truncated { `\...` } else { "" }
  "{tally_fields(run.tally)} {message.severity.name} {origin} {message.text}{ending}"
}

pub fn discard_line(label: Str, discard: Discard) -> Text {
  "{label} {tally_fields(discard.tally)} {discard.severity.name}\n"
}

pub fn status_lines(state: State, room: Room) -> Text {
  """
    received {state.received}
    runs {state.runs.rows.size()}
    bytes {state.runs.used_bytes} of {room.runs}

    """
}

fn tally_fields(tally: Tally) -> Text {
  "{time.format(tally.first)} {time.format(tally.last)} {tally.count}"
}
