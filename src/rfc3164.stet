// Reads the old style of message (RFC 3164). After its priority, that is:
//
//     Mmm dd hh:mm:ss HOST APP[PROCESS]: TEXT
//
// Devices leave out any of those parts. Cisco's routers put their host and counters first, and may
// name their time zone:
//
//     123: HOST: 000456: *Mmm dd yyyy hh:mm:ss ZONE: APP: TEXT
import addr
import time
import zone { Zone }
import ./dating { Stamp, year_just_ended, ZoneName }
import ./message { Event, host_name }
import ./printable { escape, is_printable }

const name_bytes = ascii_set_where(c => c is 'a'..='z' | 'A'..='Z' | '0'..='9' | '.' | '-' | '_')

spec fn usual_month(name: [u8]) -> time.Month? {
  claim if result is not none {
    name.size == 3 and every byte in name { byte.is_letter() }
  }

  names = ["Jan", "Feb", "Mar", "Apr", "May", "Jun", "Jul", "Aug", "Sep", "Oct", "Nov", "Dec"]
  (try names.find_where(each => name == each)) + 1
}

// Whether the first word is "UTC:" or "GMT:".
spec fn says_utc(bytes: [u8]) -> Bool {
  claim if bytes.starts_with("UTC: ") or bytes.starts_with("GMT: ") { result }

  rest = bytes[bytes.skip(0, " ")..]
  (rest.starts_with("UTC:") or rest.starts_with("GMT:")) and (rest.size == 4 or rest[4] == ' ')
}

// The timestamp, if `body` begins with one that's laid out as the RFC has it:
// "Dec 31 23:59:58 " or "Jan  1 23:59:58 ". It's in UTC if the next word says so.
spec fn unmarked_stamp(body: [u8]) -> Stamp? {
  if body.size < 16 or body[3] != ' ' or body[6] != ' ' or body[15] != ' ' { return none }
  month = try usual_month(body[..3])
  digits = if body[4] == ' ' { body[5..6] } else { body[4..6] }
  clock = body[7..15]
  if digits.has(' ') or clock.has(' ') or not clock[7].is_digit() { return none }
  day = try digits.parse_digits(10)
  zone_name: ZoneName = if says_utc(body[16..]) { :utc } else { :absent }
  if 1 <= day <= 31 {
    Stamp { month, day, time: try time.TimeOfDay.parse(clock), zone_name }
  } else {
    none
  }
}

// The same, but there may be a "*" before it.
pub spec fn usual_stamp(body: [u8]) -> Stamp? {
  if body.is_empty() or body[0] != '*' { return unmarked_stamp(body) }
  Stamp { ..try unmarked_stamp(body[1..]), is_clock_unset: true }
}

// The claims on dating would say nothing if no real timestamp had that layout.
pub proof fn usual_stamps_are_covered() {
  claim usual_stamp("Dec 31 23:59:58 gate up") is some(stamp)
    and (stamp.month, stamp.day) == (12, 31)
    and stamp.zone_name is :absent
  claim usual_stamp("Dec  1 00:00:00 gate up") is some(stamp)
    and (stamp.month, stamp.day) == (12, 1)
  claim usual_stamp("Jan  6 09:00:00 UTC: up") is some(stamp) and stamp.zone_name is :utc
  claim usual_stamp("*Mar  1 00:00:41 gate up") is some(stamp) and stamp.is_clock_unset
}

// `event` starts with the time of arrival and the sender's address, which stand if `body` has no
// time or no host.
pub fn parse(body: [u8], take event: Event, local_zone: Zone) -> Event {
  claim if (old event).message.is_printable() { result.message.is_printable() }
  claim if usual_stamp(body) is some(stamp)
      and stamp.month == 12
      and year_just_ended(old event.time, local_zone) is some(year) {
    stamp.is_at(result.time, year, local_zone)
  }

  claim if usual_stamp(body) is some(stamp)
      and stamp.utc_moment(local_zone, old event.time) is some(moment) {
    result.time == moment
  }

  claim if usual_stamp(body) is some(stamp)
      and stamp.is_dated_on_arrival(local_zone, old event.time) {
    result.time == old event.time
  }

  var rest = body

  // With no timestamp, the first word is likelier to be text than a host (RFC 3164, 4.3.2).
  if cut_timestamp(rest, event.time, local_zone) is some((stated, zone_name, after_stamp)) {
    event.time = stated
    (word, after_word) = cut_word(after_stamp)
    if zone_name is :absent and parse_host(word) is some(host) {
      event.message.host = host
      rest = after_word
    } else {
      rest = after_stamp
    }
  } else if cut_router_header(rest) is some((router, after_header))
      and cut_timestamp(after_header, event.time, local_zone, is_behind_header: true)
        is some((stated, zone_name, after_stamp)) {
    event.time = stated
    if router is some(host) { event.message.host = host }
    if zone_name is :ambiguous(name) {
      event.message.structured_data = escape(concat([`[clock zone="`, name, `"]`]))
    }

    rest = after_stamp
  }

  (tag, after_tag) = cut_word(rest)
  if parse_tag(tag) is some((app, process)) {
    event.message.app = escape(app)
    event.message.process = escape(process)
    rest = after_tag
  }

  event.message.text = escape(rest)
  event
}

// Dating a message on arrival changes nothing about it but its time.
pub proof fn mark_changes_only_the_time(body: [u8], event: Event, local_zone: Zone) {
  require usual_stamp(body) is some(stamp) and stamp.is_dated_on_arrival(local_zone, event.time)

  claim parse(body, event, local_zone).message == parse(body[1..], event, local_zone).message
}

// Returns the first word, and what follows the space after it.
fn cut_word(bytes: [u8]) -> ([u8], [u8]) {
  (word, rest) = bytes[bytes.skip(0, " ")..].cut(' ')
  (word, rest else bytes[..0])
}

// Returns the router's name, if it gives one, and what follows the header. The counters aren't part
// of the message, since they change with each repeat.
//
// Only the first counter's colon has to be there. It's what tells this from an app whose text
// begins with a date.
fn cut_router_header(bytes: [u8]) -> (Text?, [u8])? {
  claim if result is some((some(host), _)) { is_printable(host) }

  var rest = try strip_counter(bytes), router: Text? = none
  if cut_label(rest) is some((word, after_word)) and parse_host(word) is some(host) {
    router = host
    rest = after_word
  }

  (router, strip_counter(rest) else rest)
}

fn strip_counter(bytes: [u8]) -> [u8]? {
  (word, rest) = try cut_label(bytes)
  if is_all_digits(word) { rest } else { none }
}

// Returns the first word without its colon, if it ends with one, and what follows it.
fn cut_label(bytes: [u8]) -> ([u8], [u8])? {
  (word, rest) = cut_word(bytes)
  (try word.strip_suffix(":"), rest)
}

fn is_all_digits(word: [u8]) -> Bool { word.all(byte => byte.is_digit()) }

fn cut_timestamp(
  bytes: [u8],
  now: Moment,
  local_zone: Zone,
  is_behind_header: Bool = false,
) -> (Moment, ZoneName, [u8])? {
  if cut_stamp(bytes, is_behind_header) is some((stamp, rest)) {
    return (try stamp.moment(local_zone, now), stamp.zone_name, rest)
  }

  // Relays such as rsyslog put an RFC 3339 time in an old-style header.
  (first, rest) = cut_word(bytes)
  (try time.parse(first), :absent, rest)
}

fn cut_stamp(bytes: [u8], is_behind_header: Bool) -> (Stamp, [u8])? {
  claim if not is_behind_header and usual_stamp(bytes) is some(stamp) {
    result is some((found, rest))
      and found == stamp
      and (stamp.zone_name is :utc or rest == bytes[if stamp.is_clock_unset { 17 } else { 16 }..])
  }

  (leading_year, after_year) = cut_year(bytes)
  (marked_month, after_month) = cut_word(after_year)

  // A router writes "*" until its clock has been set, and "." if it has since lost its time server.
  month_name = marked_month.strip_prefix("*") else marked_month.strip_prefix(".") else marked_month
  month = try parse_month(month_name)
  (day, after_day) = cut_word(after_month)
  (middle_year, after_date) = cut_year(after_day)
  (clock, after_clock) = cut_word(after_date)
  spec plain = bytes.strip_prefix("*") else bytes
  prove if usual_stamp(bytes) is not none { month_name == plain[..3] and after_month == plain[4..] }
  prove if usual_stamp(bytes) is not none {
    day == (if plain[4] == ' ' { plain[5..6] } else { plain[4..6] }) and after_day == plain[7..]
  }

  prove if usual_stamp(bytes) is not none { clock == plain[7..15] and after_clock == plain[16..] }

  // A colon ends the timestamp, so a word such as "OSPF:" after it is the app.
  (zone_name, rest) = if clock.ends_with(":") {
    (ZoneName.absent, after_clock)
  } else {
    cut_zone_name(after_clock, is_behind_header)
  }

  stamp = Stamp {
    year: leading_year else middle_year,
    month,
    day: try day.parse_digits(10),
    time: try time.TimeOfDay.parse(clock.strip_suffix(":") else clock),
    zone_name,
    is_clock_unset: marked_month.starts_with("*"),
  }

  (stamp, rest)
}

fn parse_month(word: [u8]) -> time.Month? {
  claim if usual_month(word) is some(month) { result == month }

  (try time.month_names.find_where(name => word.equals_no_case_ascii(name[..3]))) + 1
}

// If the first word isn't a year, this returns all of `bytes`. Other numbers may be counters.
fn cut_year(bytes: [u8]) -> (Int?, [u8]) {
  (word, rest) = cut_word(bytes)
  if word.size == 4 and word.parse_digits(10) is some(year) and 1970 <= year <= 2099 {
    (year, rest)
  } else {
    (none, bytes)
  }
}

// If the first word isn't a zone's name, this returns all of `bytes`. With no router's header, a
// word such as "CRON:" is likelier to be the app.
fn cut_zone_name(bytes: [u8], is_behind_header: Bool) -> (ZoneName, [u8]) {
  claim (result.0 is :utc) == says_utc(bytes)
  claim is_behind_header or result.0 is not :ambiguous(_)

  (word, rest) = cut_label(bytes) else return (:absent, bytes)
  if word == "UTC" or word == "GMT" { return (:utc, rest) }
  if is_behind_header and 2 <= word.size <= 7 and word.all(byte => byte is 'A'..='Z') {
    (:ambiguous(word), rest)
  } else {
    (:absent, bytes)
  }
}

// The host may be missing, so this takes only a word that looks like a usual name or an address.
fn parse_host(word: [u8]) -> Text? {
  if is_all_digits(word) { return none }  // Some devices put the year here.
  is_usual = word.all(byte => name_bytes.has(byte)) or addr.parse(word) is not none
  if is_usual { host_name(word) } else { none }
}

// Reads "app:" or "app[process]:".
fn parse_tag(word: [u8]) -> ([u8], [u8])? {
  (app, bracketed) = (try word.strip_suffix(":")).cut('[')
  if app.is_empty() { return none }
  process = bracketed else return (app, app[..0])
  (app, try process.strip_suffix("]"))
}
