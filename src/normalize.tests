import sim
import ./samples { moment, received }

const now = "2027-01-06T12:00:00Z"

fn read(frame: [u8]) -> Event { received(frame, moment(now)) }

fn zone_of(rule: Str) -> Zone { zone.parse_posix(rule) else panic("not a zone") }

test "a new-style message gives every field, and its time in UTC" {
  event =
    read(`<165>1 2003-08-24T05:14:15.000003-07:00 Web.Example.com shop 8710 ID47 [a b="c"] up`)
  expect event.time == moment("2003-08-24T12:14:15.000003Z")
  expect event.message == Message {
    host: "web.example.com",
    sender: "10.0.0.9",
    facility: :local4,
    severity: :notice,
    app: "shop",
    process: "8710",
    message_id: "ID47",
    structured_data: `[a b="c"]`,
    text: "up",
  }
}

test "nil fields fall back on how the message arrived" {
  expect read("<0>1 - - - - - -") == Event {
    time: moment(now),
    message: Message {
      host: "10.0.0.9",
      sender: "10.0.0.9",
      facility: :kern,
      severity: :emergency,
    },
  }
}

test "structured data ends at its last bracket outside quotes" {
  message = read(`<191>1 - h - - - [a b="x\"] y" c="\\"][d] [not data]`).message
  expect (message.facility, message.severity) == (:local7, :debug)
  expect message.structured_data == `[a b="x\\"] y" c="\\\\"][d]`
  expect message.text == "[not data]"
}

test "broken structured data is kept as text" {
  message = read(`<14>1 - h - - - [a b="oops] on`).message
  expect message.host == "h" and message.structured_data == ""
  expect message.text == `[a b="oops] on`
}

test "a byte order mark and line endings aren't part of the text" {
  expect read("<14>1 - h - - - - \u{feff}one\ntwo\r\n\0").message.text == `one\x0atwo`

  arrival = Arrival { sender: "10.0.0.9", time: moment(now) }
  expect event_of(each("", "\r\n", "\0"), arrival, Zone.new_utc()) is none
}

test "an address has one spelling" {
  expect read("<14>1 - 2001:DB8:0::01 - - - -").message.host == "2001:db8::1"
  expect read("<14>1 - ::ffff:10.0.0.1 - - - -").message.host == "10.0.0.1"
}

test "a message with no valid priority is kept whole, as user.notice" {
  line = each("paper jam", "<192>x", "<>x", "<-1>x", "<0013>x", "<13")
  message = read(line).message
  expect (message.facility, message.severity) == (:user, :notice)
  expect message.text == line
}

test "a broken header keeps its severity, and the rest as text" {
  for body in ["1 yesterday h - - - - x", "1 - h", "1 - {"h".repeat(256)} - - - - x"] {
    event = read("<11>{body}")
    expect event.time == moment(now) and event.message.host == "10.0.0.9"
    expect event.message.severity == :error and event.message.text == body
  }
}

// ## The old style

test "an old-style message comes out the same as its new-style twin" {
  expect read("<34>Jan  6 11:59:58 Gate su[7]: it failed")
    == read("<34>1 2027-01-06T11:59:58Z gate su 7 - - it failed")
}

test "each part of an old-style header may be missing" {
  for (body, host, app, text) in [
    ("Jan 6 12:00:00 gate su: no", "gate", "su", "no"),
    ("Jan 06 12:00:00 gate link  down", "gate", "", "link  down"),
    ("Jan  6 12:00:00 su[7]: no", "10.0.0.9", "su", "no"),
    ("Jan  6 12:00:00.000: %LINK-3-UPDOWN: down", "10.0.0.9", "%LINK-3-UPDOWN", "down"),
    ("Jan  6 12:00:00 fe80::1 su: no", "fe80::1", "su", "no"),
    ("Jan  6 12:00:00 2027 gate up", "10.0.0.9", "", "2027 gate up"),
    ("Jan  6 12:00:00", "10.0.0.9", "", ""),
    ("2027-01-06T13:00:00+01:00 gate su: no", "gate", "su", "no"),
    ("printer: paper jam", "10.0.0.9", "printer", "paper jam"),
    ("paper jam", "10.0.0.9", "", "paper jam"),
  ] {
    event = read("<34>{body}")
    expect event.time == moment(now)
    expect event.message.host == host and event.message.app == app and event.message.text == text
  }
}

fn dated(stamp: Str, arrived: Str, zone_rule: Str = "UTC0") -> Text {
  event = received("<13>{stamp} gate up", moment(arrived), zone_of(zone_rule))
  zone.format("%F %T", event.time)
}

const berlin = "CET-1CEST,M3.5.0,M10.5.0/3"
const zone_rules = ["UTC0", berlin, "<+14>-14", "<-12>12", "NZST-12NZDT,M9.5.0,M4.1.0/3"]

test "a December message received in January is dated to the year just ended" {
  day = each(1..=31).zero_pad(2)
  arrived = each("2027-01-01T00:00:00Z", "2027-01-31T23:59:59Z")
  expect dated("Dec {day} 23:59:59", arrived) == "2026-12-{day} 23:59:59"
}

test "December is in the year just ended, even if it isn't laid out as the RFC has it" {
  stamp = each("DEC 1 08:00:00", "dec 01 08:00", " Dec  1 08:00:00:", "Dec  1 08:00:00.000:")
  expect dated(stamp, "2027-01-06T12:00:00Z") == "2026-12-01 08:00:00"
}

type SecondsIntoCentury = Int where 0 <= it <= 100 * 365 * 86_400
type SecondsLate = Int where -27 * 86_400 <= it <= 300 * 86_400

test "a message from the last 300 days, or the next 27, gets its own date and time back" (
  since_2000: SecondsIntoCentury,
  delay: SecondsLate,
) {
  sent = moment("2000-01-01T00:00:00Z") + 1s * since_2000
  for rule in zone_rules {
    local_zone = zone_of(rule)
    frame = local_zone.format("<13>%b %e %T gate up", sent)
    event = received(frame, sent + 1s * delay, local_zone)

    // The hour that happens twice looks the same both times, so this compares what the clocks
    // showed.
    expect local_zone.to_local(event.time) == local_zone.to_local(sent)
    expect event.message.host == "gate"
  }
}

// What routers put before a timestamp, with the host that it gives.
const router_headers = [
  ("", "10.0.0.9"),
  (": ", "10.0.0.9"),
  ("123: ", "10.0.0.9"),
  ("123: 000456: ", "10.0.0.9"),
  ("123: Core-1: ", "core-1"),
  ("123: 10.1.1.1: 000456: ", "10.1.1.1"),
]

const layouts = [
  "%b %e %T", "%b %e %T.000", ".%b %d %T", "%b %e %Y %T", "%Y %b %e %T", "*%b %e %T.000",
  "*%b %e %Y %T", "%Y *%b %e %T",
]

// The time that a message is filed under, if it has what the clocks of `stated_zone` showed.
fn expected_time(
  layout: Str,
  sent: Moment,
  stated_zone: Zone,
  arrived: Moment,
  local_zone: Zone,
) -> Moment {
  is_december_rule = not layout.contains("%Y")
    and stated_zone.format("%b", sent) == "Dec"
    and local_zone.format("%b", arrived) == "Jan"
  if layout.has('*') and not is_december_rule { arrived } else { sent }
}

test "behind any header, and in any layout, a message gets its own time back unless it has a *" (
  since_2000: SecondsIntoCentury,
  delay: SecondsLate,
) {
  sent = moment("2000-01-01T00:00:00Z") + 1s * since_2000
  arrived = sent + 1s * delay
  for (header, host) in router_headers {
    for layout in layouts {
      frame = "<187>{header}{zone.format(layout, sent)}: %LINK-3-UPDOWN: down"
      event = received(frame, arrived)
      expect event.time == expected_time(layout, sent, Zone.new_utc(), arrived, Zone.new_utc())
      expect event.message.host == host and event.message.message_id == ""
      expect event.message.app == "%LINK-3-UPDOWN" and event.message.text == "down"
    }
  }
}

test "a year before the time is believed, and the time is still local" {
  stamp = each("Dec 31 2019 12:00:00", "2019 Dec 31 12:00:00")
  expect dated(stamp, now, berlin) == "2019-12-31 11:00:00"
}

test "text that only resembles a router's header keeps its time of arrival and its words" {
  for (body, app, text) in [
    ("backup: Dec 31 23:59:58 was the last", "backup", "Dec 31 23:59:58 was the last"),
    ("7: due on Dec 31 23:59:58", "7", "due on Dec 31 23:59:58"),
    ("7: a: b: Dec 31 23:59:58 x", "7", "a: b: Dec 31 23:59:58 x"),
    ("7: gate: up", "7", "gate: up"),
    ("4711 Dec 31 23:59:58 x", "", "4711 Dec 31 23:59:58 x"),
    ("Feb 29 2027 08:00:00 x", "", "Feb 29 2027 08:00:00 x"),
    ("7: Feb 29 08:00:00 UTC: x", "7", "Feb 29 08:00:00 UTC: x"),
  ] {
    event = read("<13>{body}")
    expect event.time == moment(now) and event.message.host == "10.0.0.9"
    expect event.message.app == app and event.message.text == text
  }
}

test "a time with a zone's name comes out the same as its new-style twin, in any local zone" (
  since_2000: SecondsIntoCentury,
  delay: SecondsLate,
) {
  sent = moment("2000-01-01T00:00:00Z") + 1s * since_2000
  arrived = sent + 1s * delay
  for rule in zone_rules {
    local_zone = zone_of(rule)
    for (header, host) in router_headers {
      layout = sim.one_of(layouts)
      (ending, app) = sim.one_of([("link down", "-"), ("ospf: link down", "ospf")])
      in_utc = "<187>{header}{zone.format(layout, sent)} {sim.one_of(["UTC", "GMT"])}: {ending}"
      filed = expected_time(layout, sent, Zone.new_utc(), arrived, local_zone)
      expect received(in_utc, arrived, local_zone)
        == read("<187>1 {filed} {host} {app} - - - link down")

      if header.is_empty() { continue }
      name = sim.one_of(["PT", "CET", "UTCX", "EASTERN"])
      local = "<187>{header}{local_zone.format(layout, sent)} {name}: {ending}"
      event = received(local, arrived, local_zone)
      expected = expected_time(layout, sent, local_zone, arrived, local_zone)
      expect local_zone.to_local(event.time) == local_zone.to_local(expected)
      expect event.message
        == read("<187>1 - {host} {app} - - [clock zone=\"{name}\"] link down").message
    }
  }
}

test "a word that only resembles a zone's name stays, and the time is local" {
  local_zone = zone_of(berlin)
  for (body, twin) in [
    ("Jan  6 09:00:00: UTC: x", "- UTC - - - x"),
    ("Jan  6 09:00:00 gate GMT: x", "gate GMT - - - x"),
    ("Jan  6 09:00:00 2027 UTC: x", "- - - - - 2027 UTC: x"),
    ("Jan  6 09:00:00 UTC x", "utc - - - - x"),
    ("Jan  6 09:00:00 UTC:x", "- - - - - UTC:x"),
    ("Jan  6 09:00:00 CET: x", "- CET - - - x"),
    ("2027-01-06T09:00:00+01:00 UTC: x", "- UTC - - - x"),
    ("7: 2027-01-06T09:00:00+01:00 CET: x", "- CET - - - x"),
    ("7: Jan  6 09:00:00: UTC: x", "- UTC - - - x"),
    ("7: Jan  6 09:00:00 utc: x", "- utc - - - x"),
    ("7: Jan  6 09:00:00 UTC1: x", "- UTC1 - - - x"),
    ("7: Jan  6 09:00:00 CET x", "- - - - - CET x"),
    ("7: Jan  6 09:00:00 Z: x", "- Z - - - x"),
    ("7: Jan  6 09:00:00 MOUNTAIN: x", "- MOUNTAIN - - - x"),
    ("7: Jan  6 09:00:00 CET: UTC: x", `- UTC - - [clock zone="CET"] x`),
  ] {
    expect received("<13>{body}", moment(now), local_zone)
      == read("<13>1 2027-01-06T08:00:00Z {twin}")
  }
}

test "with a zone's name too, December is in the year just ended, wherever January has begun" {
  arrived = each("2026-12-31T10:00:00Z", "2027-01-01T00:00:00Z", "2027-02-01T11:59:59Z")
  day = each("01", "31")
  for rule in zone_rules {
    expect dated("Dec {day} 23:59:59 UTC:", arrived, rule) == "2026-12-{day} 23:59:59"
    expect dated("7: Dec {day} 00:00:00 GMT:", arrived, rule) == "2026-12-{day} 00:00:00"
  }

  expect dated("7: Dec {day} 23:59:59 EST:", arrived, berlin) == "2026-12-{day} 22:59:59"
}

test "a clock that reaches New Year early is dated to the year about to begin" {
  expect dated("Jan  1 00:00:05", "2026-12-31T23:59:58Z") == "2027-01-01 00:00:05"
}

test "the time and the month of arrival are both taken in the local zone" {
  expect dated("Dec 31 23:59:59", "2026-12-31T23:00:01Z", berlin) == "2026-12-31 22:59:59"
  expect dated("Feb  1 12:00:00", "2026-12-31T23:00:01Z", berlin) == "2027-02-01 11:00:00"
}

test "a time in UTC gets its year from the local month of arrival too" {
  expect dated("Feb  1 12:00:00 UTC:", "2026-12-31T23:00:01Z", berlin) == "2027-02-01 12:00:00"
}

test "in the hour that happens twice, a message is dated to the nearer one" {
  expect dated("Oct 25 02:30:00", "2026-10-25T00:30:01Z", berlin) == "2026-10-25 00:30:00"
  expect dated("Oct 25 02:30:00", "2026-10-25T01:30:01Z", berlin) == "2026-10-25 01:30:00"
}

test "a device that missed the start of summer time is still dated right" {
  expect dated("Mar 28 02:30:00", "2027-03-28T01:30:01Z", berlin) == "2027-03-28 01:30:00"
}

test "a date that doesn't exist is kept as text, at the time of arrival" {
  expect dated("Feb 29 08:00:00", "2028-03-01T00:00:00Z") == "2028-02-29 08:00:00"

  body = each("Feb 29 08:00:00 gate up", "Jan 32 08:00:00 gate up", "Jan  6 24:00:00 gate up")
  event = read("<13>{body}")
  expect event.time == moment(now) and event.message.text == body
}

test "a damaged message still has a host, and no field can break a line" (at: u8, junk: List<u8>) {
  for line in [`<34>1 2027-01-06T11:59:58Z h a 1 m [a b="c"] x`, "<34>Jan  6 11:59:58 h a[1]: x"] {
    cut = Int(at) % line.size
    message = read(concat([line[..cut], junk, line[cut..]])).message
    words = [message.host, message.app, message.process, message.message_id].join("")
    expect not message.host.is_empty() and not words.has(' ')

    everything = "{words}{message.structured_data}{message.text}"
    expect not everything.char_list().any(char => char.is_unsafe_to_print())
  }
}

// ## A clock that isn't set

test "a * before the month dates a message on arrival, whatever time it gives" {
  stamp = each(
    "*Mar  1 00:00:41",
    "*Jan  6 11:59:59",
    "*Feb  1 00:00:00",
    "*Feb 29 2024 08:00:00",
    "1993 *Mar  1 00:00:41",
    "7: *Mar  1 2099 00:00:41 CET:",
    "*Dec 31 2026 23:59:58",
  )
  for rule in zone_rules { expect dated(stamp, now, rule) == "2027-01-06 12:00:00" }
}

test "a * outranks UTC or GMT, but December in January stays, and is in UTC" {
  name = each("UTC", "GMT")
  expect dated("*Mar  1 00:00:41 {name}:", now, berlin) == "2027-01-06 12:00:00"
  expect dated("7: *Mar  1 1993 00:00:41 {name}:", now, berlin) == "2027-01-06 12:00:00"
  expect dated("*Dec 31 2026 23:59:58 {name}:", now, berlin) == "2027-01-06 12:00:00"
  expect dated("*Dec 31 23:59:58 {name}:", now, berlin) == "2026-12-31 23:59:58"

  // After a colon, the word is the app.
  expect dated("*Mar  1 00:00:41: {name}:", now, berlin) == "2027-01-06 12:00:00"
}

test "with a * too, December is in the year just ended, but only while it's January in the zone" {
  for (arrived, expected) in [
    ("2026-12-31T22:59:59Z", "2026-12-31 22:59:59"),
    ("2026-12-31T23:00:00Z", "2026-12-01 07:00:00"),
    ("2027-01-31T22:59:59Z", "2026-12-01 07:00:00"),
    ("2027-01-31T23:00:00Z", "2027-01-31 23:00:00"),
  ] {
    expect dated("*Dec  1 08:00:00", arrived, berlin) == expected
  }
}

test "a * doesn't make a timestamp readable" {
  stamp = each(
    "*Feb 29 08:00:00",
    "*Feb 29 1993 08:00:00",
    "*Jan 32 08:00:00",
    "*Jan  0 08:00:00",
    "*Mar  1 25:00:41",
    "**Mar  1 00:00:41",
    "*.Mar  1 00:00:41",
    ".*Mar  1 00:00:41",
    "* Mar  1 00:00:41",
    "*1993 Mar  1 00:00:41",
    "*1993-03-01T00:00:41Z",
  )
  expect read("<13>{stamp} gate up") == read("<13>1 - - - - - - {stamp} gate up")
  expect read("<13>7: gate: {stamp}: up") == read("<13>1 - - 7 - - - gate: {stamp}: up")
}

test "a * changes nothing about a message but its time" (ending: List<u8>) {
  for (header, _) in router_headers {
    stamp = sim.one_of(["Mar  1 00:00:41", "Mar  1 1993 00:00:41.123", "Dec 31 23:59:58"])
    for words in [" ", ": ", " sw1 stp[4]: ", ": %SYS-5-RESTART: ", " CET: ", " UTC: ", " *Mar "] {
      marked = read(concat(["<189>{header}*{stamp}{words}", ending]))
      expect marked.message == read(concat(["<189>{header}{stamp}{words}", ending])).message
    }
  }
}
