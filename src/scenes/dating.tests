// Which time a message is filed under.
import time
import server/scenarios
import ../asking { ask }
import ./running { history, send, set_clock, with_server }

with scenarios

// Sends one message when the server's clock shows `now`. The clock can only be set to within a
// millisecond, so this returns the exact time of arrival, as an answer has it.
fn send_at(now: Str, device: Str, line: Str) -> Text {
  set_clock(now)
  if device == "udp" {
    arrival = Clock.now()
    send(device, line)
    return time.format(arrival)
  }

  // TCP isn't read at once, so a message with no timestamp goes along to show when it arrived.
  // Those fold, and the latest is the run's last time.
  send(device, "{line}\n<15>1 - witness - - - -\n")
  ask("history witness")[0].split(' ').list()[2]
}

test "a December message that arrives in January is found in the year just ended" {
  device = each("udp", "tcp")
  with_server("--zone America/New_York", () => {
    set_clock("2028-01-31T12:00:00Z")
    send(device, "<11>Dec  1 08:00:00 gate jam\n")
    expect ask("history gate since=2027-12-01T00:00:00Z until=2027-12-31T23:59:59Z") == [
      "run 2027-12-01T13:00:00.000Z 2027-12-01T13:00:00.000Z 1 error user 127.0.0.1 - - - - jam",
    ]
  })
}

test "a router's December time is in the year just ended, behind a counter or with that year" {
  header = each("123: *Dec 31 23:59:58.000:", "Dec 31 2026 23:59:58:")
  with_server(() => {
    set_clock("2027-01-06T12:00:00Z")
    send("udp", "<187>{header} %LINK-3-UPDOWN: down")
    expect history("127.0.0.1 since=2026-12-31T23:59:58Z until=2026-12-31T23:59:58Z") == ["1 down"]
  })
}

test "a time that says UTC or GMT is stored in UTC, and a router's other zone is only noted" {
  with_server("--zone Europe/Berlin", () => {
    set_clock("2027-01-06T12:00:00Z")
    send("udp", "<189>53: rtr2: Jan  1 00:30:00.000 UTC: %SYS-5-CONFIG_I: Configured")
    send("udp", "<189>52: rtr2: Dec 31 23:59:58.123 GMT: %SYS-5-CONFIG_I: Configured")
    expect ask("history rtr2") == [
      "run 2026-12-31T23:59:58.123Z 2027-01-01T00:30:00.000Z 2 notice local7 127.0.0.1 %SYS-5-CONFIG_I - - - Configured",
    ]

    send("udp", "<189>5: rtr3: Jan  6 09:00:00.000 CET: %SYS-5-CONFIG_I: Configured")
    send("udp", "<191>6: rtr3: Jan  6 09:00:01.000: OSPF: Rcv hello")
    expect ask("history rtr3") == [
      `run 2027-01-06T08:00:00.000Z 2027-01-06T08:00:00.000Z 1 notice local7 127.0.0.1 %SYS-5-CONFIG_I - - [clock zone="CET"] Configured`,
      "run 2027-01-06T08:00:01.000Z 2027-01-06T08:00:01.000Z 1 debug local7 127.0.0.1 OSPF - - - Rcv hello",
    ]

    send("udp", "<11>Dec 31 23:59:58 UTC: link down")
    send("udp", "<189>: 2027 Jan  6 07:00:00 UTC: %ETHPORT-5-IF_DOWN: down")
    send("udp", "<14>Jan  6 09:00:00 CRON: done")
    expect ask("history 127.0.0.1") == [
      "run 2026-12-31T23:59:58.000Z 2026-12-31T23:59:58.000Z 1 error user 127.0.0.1 - - - - link down",
      "run 2027-01-06T07:00:00.000Z 2027-01-06T07:00:00.000Z 1 notice local7 127.0.0.1 %ETHPORT-5-IF_DOWN - - - down",
      "run 2027-01-06T08:00:00.000Z 2027-01-06T08:00:00.000Z 1 info user 127.0.0.1 CRON - - - done",
    ]

    send("udp", "<14>Jan  6 09:00:00 web1 UTC: x")
    expect ask("history web1")
      == ["run 2027-01-06T08:00:00.000Z 2027-01-06T08:00:00.000Z 1 info user 127.0.0.1 UTC - - - x"]
  })
}

test "a time in UTC stands if it has no *, or is from the December just ended" {
  with_server("--zone Europe/Berlin", () => {
    set_clock("2027-01-07T12:00:00Z")
    send("udp", "<189>1: rtr2: *Dec 31 23:59:58 UTC: %SYS-5-CONFIG_I: Configured")
    send("udp", "<189>1: rtr3: .Jan  5 09:00:00 UTC: %SYS-5-CONFIG_I: Configured")
    send("udp", "<189>1: rtr4: Mar  1 00:00:41 UTC: %SYS-5-CONFIG_I: Configured")
    rest = "1 notice local7 127.0.0.1 %SYS-5-CONFIG_I - - - Configured"
    expect ask("search") == [
      "run rtr4 2026-03-01T00:00:41.000Z 2026-03-01T00:00:41.000Z {rest}",
      "run rtr2 2026-12-31T23:59:58.000Z 2026-12-31T23:59:58.000Z {rest}",
      "run rtr3 2027-01-05T09:00:00.000Z 2027-01-05T09:00:00.000Z {rest}",
    ]
  })
}

test "a message whose time has no zone is kept whole, under its sender and its time of arrival" {
  with_server(() => {
    at = send_at("2027-01-06T12:00:00Z", "udp", "<11>1 2027-01-05T08:00:00 gate - - - - fire")
    expect ask("hosts") == ["host 127.0.0.1"]
    expect ask("search") == [
      "run 127.0.0.1 {at} {at} 1 error user 127.0.0.1 - - - - 1 2027-01-05T08:00:00 gate - - - - fire",
    ]
  })
}

// ## A clock that isn't set

const restart = "%SYS-5-RESTART: System restarted"

test "a rebooted router's message is dated on arrival, so a search for recent ones finds it" {
  with_server("--zone Europe/Berlin", () => {
    at = send_at("2027-01-06T12:00:00Z", "udp", "<189>1: rtr1: *Mar  1 00:00:41.123: {restart}")
    expect ask("search since=15m")
      == ["run rtr1 {at} {at} 1 notice local7 127.0.0.1 %SYS-5-RESTART - - - System restarted"]
    expect ask("history rtr1 until=2027-01-01T00:00:00Z").is_empty()
  })
}

test "a router's repeats fold from before its clock is set until after" {
  with_server("--zone Europe/Berlin", () => {
    down = "%LINK-3-UPDOWN: Gi0/1 down"
    first = send_at("2027-01-06T12:00:04Z", "tcp", "<187>2: rtr1: *Mar  1 00:00:45.000: {down}")
    _ = send_at("2027-01-06T12:01:04Z", "tcp", "<187>3: rtr1: *Mar  1 00:01:45.000: {down}")
    _ = send_at("2027-01-06T12:02:30Z", "tcp", "<187>4: rtr1: Jan  6 13:02:04.000: {down}")
    expect ask("history rtr1 severity=error") == [
      "run {first} 2027-01-06T12:02:04.000Z 3 error local7 127.0.0.1 %LINK-3-UPDOWN - - - Gi0/1 down",
    ]
  })
}

test "a * outranks a stated year, and the zone's name is still noted" {
  with_server("--zone Europe/Berlin", () => {
    header = "<189>1: rtr2: 000001: *Mar  1 1993 01:00:41.123 CET:"
    at = send_at("2027-01-06T12:03:00Z", "udp", "{header} {restart}")
    expect ask("history rtr2") == [
      "run {at} {at} 1 notice local7 127.0.0.1 %SYS-5-RESTART - - [clock zone=\"CET\"] System restarted",
    ]
  })
}

test "a * dates a message on arrival with no router's header too" {
  with_server("--zone Europe/Berlin", () => {
    line = "<189>*Jan  1 00:00:09 sw1 stp[4]: port 3 forwarding"
    at = send_at("2027-01-06T12:04:00Z", "udp", line)
    expect ask("history sw1")
      == ["run {at} {at} 1 notice local7 127.0.0.1 stp 4 - - port 3 forwarding"]
  })
}

test "a time is believed if it has a . before it, or if the only * is in the text" {
  with_server("--zone Europe/Berlin", () => {
    set_clock("2027-01-06T12:05:00Z")
    send("udp", "<189>5: rtr3: .Jan  5 09:00:00.000: %SYS-5-CONFIG_I: Configured")
    send("udp", "<14>Jan  5 09:00:00 web1 cron[2]: *Mar  1 00:00:41 was seen")
    expect ask("search until=2027-01-06T00:00:00Z") == [
      "run rtr3 2027-01-05T08:00:00.000Z 2027-01-05T08:00:00.000Z 1 notice local7 127.0.0.1 %SYS-5-CONFIG_I - - - Configured",
      "run web1 2027-01-05T08:00:00.000Z 2027-01-05T08:00:00.000Z 1 info user 127.0.0.1 cron 2 - - *Mar  1 00:00:41 was seen",
    ]
  })
}

test "a router's header stays in the text if its time can't be read, even with a *" {
  with_server("--zone Europe/Berlin", () => {
    at = send_at("2027-01-06T12:06:00Z", "udp", "<189>6: rtr4: *Mar  1 25:00:41: {restart}")
    expect ask("history rtr4").is_empty()
    expect ask("history 127.0.0.1")
      == ["run {at} {at} 1 notice local7 127.0.0.1 6 - - - rtr4: *Mar  1 25:00:41: {restart}"]
  })
}

test "a rebooted router is found by a search for recent messages, though it says UTC or GMT" {
  with_server("--zone Europe/Berlin", () => {
    first =
      send_at("2027-01-07T12:00:00Z", "udp", "<189>1: rtr1: *Mar  1 00:00:41.123 UTC: {restart}")
    last =
      send_at("2027-01-07T12:01:00Z", "tcp", "<189>2: rtr1: *Dec 31 1993 00:01:41 GMT: {restart}")
    expect ask("search since=15m severity=notice")
      == ["run rtr1 {first} {last} 2 notice local7 127.0.0.1 %SYS-5-RESTART - - - System restarted"]
  })
}
