// Reads the old style of message (RFC 3164). After its priority, that is:
//
//     Mmm dd hh:mm:ss HOST APP[PROCESS]: TEXT
//
// Devices leave out any of those parts. Cisco's routers put their host and counters first, and may
// name their time zone:
//
//     123: HOST: 000456: *Mmm dd yyyy hh:mm:ss ZONE: APP: TEXT
import addr
import time
import zone { Zone }
import ./dating { Stamp, year_just_ended }
import ./message { Event, host_name }
import ./printable { escape, is_printable }

const name_bytes = ascii_set_where(c => c is 'a'..='z' | 'A'..='Z' | '0'..='9' | '.' | '-' | '_')

spec fn usual_month(name: [u8]) -> time.Month? {
  claim if result is not none {
    name.size == 3 and every byte in name { byte.is_letter() }
  }

  names = ["Jan", "Feb", "Mar", "Apr", "May", "Jun", "Jul", "Aug", "Sep", "Oct", "Nov", "Dec"]
  (try names.find_where(each => name == each)) + 1
}

// Whether the first word is "UTC:" or "GMT:".
spec fn says_utc(bytes: [u8]) -> Bool {
  claim if bytes.starts_with("UTC: ") or bytes.starts_with("GMT: ") { result }

  rest = bytes[bytes.skip(0, " ")..]
  (rest.starts_with("UTC:") or rest.starts_with("GMT:")) and (rest.size == 4 or rest[4] == ' ')
}

// The timestamp, if `body` begins with one that's laid out as the RFC has it:
// "Dec 31 23:59:58 " or "Jan  1 23:59:58 ". It's in UTC if the next word says so.
spec fn unmarked_stamp(body: [u8]) -> Stamp? {
  if body.size < 16 or body[3] != ' ' or body[6] != ' ' or body[15] != ' ' { return none }
  month = try usual_month(body[..3])
  digits = if body[4] == ' ' { body[5..6] } else { body[4..6] }
  clock = body[7..15]
  if digits.has(' ') or clock.has(' ') or not clock[7].is_digit() { return none }
  day = try digits.parse_digits(10)
  if 1 <= day <= 31 {
    Stamp { month, day, time: try time.TimeOfDay.parse(clock), is_utc: says_utc(body[16..]) }
  } else {
    none
  }
}

// The same, but there may be a "*" before it.
pub spec fn usual_stamp(body: [u8]) -> Stamp? {
  if body.is_empty() or body[0] != '*' { return unmarked_stamp(body) }
  Stamp { ..try unmarked_stamp(body[1..]), is_clock_unset: true }
}

// The claims on dating would say nothing if no real timestamp had that layout.
pub proof fn usual_stamps_are_covered() {
  claim usual_stamp("Dec 31 23:59:58 gate up") is some(stamp)
    and (stamp.month, stamp.day) == (12, 31)
    and not stamp.is_utc
  claim usual_stamp("Dec  1 00:00:00 gate up") is some(stamp)
    and (stamp.month, stamp.day) == (12, 1)
  claim usual_stamp("Jan  6 09:00:00 UTC: up") is some(stamp) and stamp.is_utc
  claim usual_stamp("*Mar  1 00:00:41 gate up") is some(stamp) and stamp.is_clock_unset
}

// `event` starts with the time of arrival and the sender's address, which stand if `body` has no
// time or no host.
pub fn parse(body: [u8], take event: Event, local_zone: Zone) -> Event {
  claim if (old event).message.is_printable() { result.message.is_printable() }
  claim if usual_stamp(body) is some(stamp)
      and stamp.month == 12
      and year_just_ended(old event.time, local_zone) is some(year) {
    stamp.is_at(result.time, year, local_zone)
  }

  claim if usual_stamp(body) is some(stamp)
      and not stamp.is_dated_on_arrival(local_zone, old event.time)
      and stamp.utc_moment(local_zone, old event.time) is some(moment) {
    result.time == moment
  }

  claim if usual_stamp(body) is some(stamp)
      and stamp.is_dated_on_arrival(local_zone, old event.time) {
    result.time == old event.time
  }

  // Only a router's zone is noted. With no header, a word such as "CRON:" is likelier to be the
  // app.
  claim if cut_router_header(body).0 is none {
    result.message.structured_data == old event.message.structured_data
  }

  var rest = body
  (header, after_header) = cut_router_header(body)

  // With no timestamp, the first words are likelier to be text than a header or a host (RFC 3164,
  // 4.3.2).
  if cut_timestamp(after_header, event.time, local_zone) is some((stated, ending, after_stamp)) {
    event.time = stated
    rest = after_stamp
    if header is some(router) {
      if router.host is some(host) { event.message.host = host }
      if ending is :open and cut_zone_name(rest) is some((name, after_name)) {
        event.message.structured_data = escape(concat([`[clock zone="`, name, `"]`]))
        rest = after_name
      }
    } else if ending is not :utc and cut_host(rest) is some((host, after_host)) {
      event.message.host = host
      rest = after_host
    }
  }

  (tag, after_tag) = cut_word(rest)
  if parse_tag(tag) is some((app, process)) {
    event.message.app = escape(app)
    event.message.process = escape(process)
    rest = after_tag
  }

  event.message.text = escape(rest)
  event
}

// Dating a message on arrival changes nothing about it but its time.
pub proof fn mark_changes_only_the_time(body: [u8], event: Event, local_zone: Zone) {
  require usual_stamp(body) is some(stamp) and stamp.is_dated_on_arrival(local_zone, event.time)

  claim parse(body, event, local_zone).message == parse(body[1..], event, local_zone).message
}

// Returns the first word, and what follows the space after it.
fn cut_word(bytes: [u8]) -> ([u8], [u8]) {
  (word, rest) = bytes[bytes.skip(0, " ")..].cut(' ')
  (word, rest else bytes[..0])
}

// The counters aren't kept, since they change with each repeat.
data RouterHeader { host: Text? }

// If there's no header, this returns all of `bytes`. Only the first counter's colon has to be
// there. It's what tells a header from an app whose text begins with a date.
fn cut_router_header(bytes: [u8]) -> (RouterHeader?, [u8]) {
  claim if result.0 is some(header) and header.host is some(host) { is_printable(host) }
  claim if usual_stamp(bytes) is not none { result.0 is none and result.1 == bytes }

  var rest = strip_counter(bytes) else return (none, bytes)
  var header = RouterHeader { host: none }
  if cut_label(rest) is some((word, after_word)) and parse_host(word) is some(host) {
    header.host = host
    rest = after_word
  }

  (header, strip_counter(rest) else rest)
}

fn strip_counter(bytes: [u8]) -> [u8]? {
  (word, rest) = try cut_label(bytes)
  if is_all_digits(word) { rest } else { none }
}

// Returns the first word without its colon, if it ends with one, and what follows it.
fn cut_label(bytes: [u8]) -> ([u8], [u8])? {
  (word, rest) = cut_word(bytes)
  (try word.strip_suffix(":"), rest)
}

fn is_all_digits(word: [u8]) -> Bool { word.all(byte => byte.is_digit()) }

// How a timestamp ends, which limits what the next word can be.
type Ending =
  | open    // with the time of day, so a zone's name may follow
  | closed  // with a colon or an offset, so a word such as "OSPF:" after it is the app
  | utc     // with "UTC:" or "GMT:", which no host follows

fn cut_timestamp(bytes: [u8], now: Moment, local_zone: Zone) -> (Moment, Ending, [u8])? {
  if cut_stamp(bytes) is some((stamp, ending, rest)) {
    return (try stamp.moment(local_zone, now), ending, rest)
  }

  // Relays such as rsyslog put an RFC 3339 time in an old-style header.
  (first, rest) = cut_word(bytes)
  (try time.parse(first), :closed, rest)
}

fn cut_stamp(bytes: [u8]) -> (Stamp, Ending, [u8])? {
  claim if usual_stamp(bytes) is some(stamp) {
    result is some((found, ending, rest))
      and found == stamp
      and (ending, rest) == cut_utc(bytes[if stamp.is_clock_unset { 17 } else { 16 }..])
  }

  (leading_year, after_year) = cut_year(bytes)
  (marked_month, after_month) = cut_word(after_year)

  // A router writes "*" until its clock has been set, and "." if it has since lost its time server.
  month_name = marked_month.strip_prefix("*") else marked_month.strip_prefix(".") else marked_month
  month = try parse_month(month_name)
  (day, after_day) = cut_word(after_month)
  (middle_year, after_date) = cut_year(after_day)
  (clock, after_clock) = cut_word(after_date)

  // The claim finds each part by its position, and the code by cutting words. The prover can't
  // match them all at once, so these steps do it for the month, the day and the time in turn.
  spec plain = bytes.strip_prefix("*") else bytes
  prove if usual_stamp(bytes) is not none { month_name == plain[..3] and after_month == plain[4..] }
  prove if usual_stamp(bytes) is not none {
    day == (if plain[4] == ' ' { plain[5..6] } else { plain[4..6] }) and after_day == plain[7..]
  }

  prove if usual_stamp(bytes) is not none { clock == plain[7..15] and after_clock == plain[16..] }

  (ending, rest) = if clock.ends_with(":") {
    (Ending.closed, after_clock)
  } else {
    cut_utc(after_clock)
  }

  stamp = Stamp {
    year: leading_year else middle_year,
    month,
    day: try day.parse_digits(10),
    time: try time.TimeOfDay.parse(clock.strip_suffix(":") else clock),
    is_utc: ending is :utc,
    is_clock_unset: marked_month.starts_with("*"),
  }

  (stamp, ending, rest)
}

fn parse_month(word: [u8]) -> time.Month? {
  claim if usual_month(word) is some(month) { result == month }

  (try time.month_names.find_where(name => word.equals_no_case_ascii(name[..3]))) + 1
}

// If the first word isn't a year, this returns all of `bytes`. Other numbers may be counters.
fn cut_year(bytes: [u8]) -> (Int?, [u8]) {
  (word, rest) = cut_word(bytes)
  if word.size == 4 and word.parse_digits(10) is some(year) and 1970 <= year <= 2099 {
    (year, rest)
  } else {
    (none, bytes)
  }
}

// If the first word isn't "UTC:" or "GMT:", this returns all of `bytes`.
fn cut_utc(bytes: [u8]) -> (Ending, [u8]) {
  claim (result.0 is :utc) == says_utc(bytes)

  (word, rest) = cut_label(bytes) else return (:open, bytes)
  if word == "UTC" or word == "GMT" { (:utc, rest) } else { (:open, bytes) }
}

fn cut_zone_name(bytes: [u8]) -> ([u8], [u8])? {
  (word, rest) = try cut_label(bytes)
  if 2 <= word.size <= 7 and word.all(byte => byte is 'A'..='Z') { (word, rest) } else { none }
}

fn cut_host(bytes: [u8]) -> (Text, [u8])? {
  (word, rest) = cut_word(bytes)
  (try parse_host(word), rest)
}

// The host may be missing, so this takes only a word that looks like a usual name or an address.
fn parse_host(word: [u8]) -> Text? {
  if is_all_digits(word) { return none }  // Some devices put the year here.
  is_usual = word.all(byte => name_bytes.has(byte)) or addr.parse(word) is not none
  if is_usual { host_name(word) } else { none }
}

// Reads "app:" or "app[process]:".
fn parse_tag(word: [u8]) -> ([u8], [u8])? {
  (app, bracketed) = (try word.strip_suffix(":")).cut('[')
  if app.is_empty() { return none }
  process = bracketed else return (app, app[..0])
  (app, try process.strip_suffix("]"))
}
