// Which time a message is filed under.
import time
import server/scenarios { move_clock }
import ../asking { ask }
import ../samples { moment }
import ./running { history, send, with_server }

with scenarios

test "a December message that arrives in January is found in the year just ended" {
  device = each("udp", "tcp")
  with_server("--zone America/New_York", () => {
    move_clock(moment("2028-01-31T12:00:00Z") - Clock.now())
    send(device, "<11>Dec  1 08:00:00 gate jam\n")
    expect ask("history gate since=2027-12-01T00:00:00Z until=2027-12-31T23:59:59Z") == [
      "run 2027-12-01T13:00:00.000Z 2027-12-01T13:00:00.000Z 1 error user 127.0.0.1 - - - - jam",
    ]
  })
}

test "so is a router's, whose timestamp follows a counter or has a year" {
  header = each("123: *Dec 31 23:59:58.000:", "Dec 31 2026 23:59:58:")
  with_server(() => {
    move_clock(moment("2027-01-06T12:00:00Z") - Clock.now())
    send("udp", "<187>{header} %LINK-3-UPDOWN: down")
    expect history("127.0.0.1 since=2026-12-31T23:59:58Z until=2026-12-31T23:59:58Z") == ["1 down"]
  })
}

test "a time that says UTC or GMT is stored in UTC, and a router's other zone is only noted" {
  with_server("--zone Europe/Berlin", () => {
    move_clock(moment("2027-01-06T12:00:00Z") - Clock.now())
    send("udp", "<189>53: rtr2: Jan  1 00:30:00.000 UTC: %SYS-5-CONFIG_I: Configured")
    send("udp", "<189>52: rtr2: Dec 31 23:59:58.123 GMT: %SYS-5-CONFIG_I: Configured")
    expect ask("history rtr2") == [
      "run 2026-12-31T23:59:58.123Z 2027-01-01T00:30:00.000Z 2 notice local7 127.0.0.1 %SYS-5-CONFIG_I - - - Configured",
    ]

    send("udp", "<189>5: rtr3: Jan  6 09:00:00.000 CET: %SYS-5-CONFIG_I: Configured")
    send("udp", "<191>6: rtr3: Jan  6 09:00:01.000: OSPF: Rcv hello")
    expect ask("history rtr3") == [
      `run 2027-01-06T08:00:00.000Z 2027-01-06T08:00:00.000Z 1 notice local7 127.0.0.1 %SYS-5-CONFIG_I - - [clock zone="CET"] Configured`,
      "run 2027-01-06T08:00:01.000Z 2027-01-06T08:00:01.000Z 1 debug local7 127.0.0.1 OSPF - - - Rcv hello",
    ]

    send("udp", "<11>Dec 31 23:59:58 UTC: link down")
    send("udp", "<189>: 2027 Jan  6 07:00:00 UTC: %ETHPORT-5-IF_DOWN: down")
    send("udp", "<14>Jan  6 09:00:00 CRON: done")
    expect ask("history 127.0.0.1") == [
      "run 2026-12-31T23:59:58.000Z 2026-12-31T23:59:58.000Z 1 error user 127.0.0.1 - - - - link down",
      "run 2027-01-06T07:00:00.000Z 2027-01-06T07:00:00.000Z 1 notice local7 127.0.0.1 %ETHPORT-5-IF_DOWN - - - down",
      "run 2027-01-06T08:00:00.000Z 2027-01-06T08:00:00.000Z 1 info user 127.0.0.1 CRON - - - done",
    ]

    send("udp", "<14>Jan  6 09:00:00 web1 UTC: x")
    expect ask("history web1")
      == ["run 2027-01-06T08:00:00.000Z 2027-01-06T08:00:00.000Z 1 info user 127.0.0.1 UTC - - - x"]
  })
}

test "a time in UTC stands if it has no *, or is from the December just ended" {
  with_server("--zone Europe/Berlin", () => {
    move_clock(moment("2027-01-07T12:00:00Z") - Clock.now())
    send("udp", "<189>1: rtr2: *Dec 31 23:59:58 UTC: %SYS-5-CONFIG_I: Configured")
    send("udp", "<189>1: rtr3: .Jan  5 09:00:00 UTC: %SYS-5-CONFIG_I: Configured")
    send("udp", "<189>1: rtr4: Mar  1 00:00:41 UTC: %SYS-5-CONFIG_I: Configured")
    rest = "1 notice local7 127.0.0.1 %SYS-5-CONFIG_I - - - Configured"
    expect ask("search") == [
      "run rtr4 2026-03-01T00:00:41.000Z 2026-03-01T00:00:41.000Z {rest}",
      "run rtr2 2026-12-31T23:59:58.000Z 2026-12-31T23:59:58.000Z {rest}",
      "run rtr3 2027-01-05T09:00:00.000Z 2027-01-05T09:00:00.000Z {rest}",
    ]
  })
}

test "a message whose time has no zone is kept whole, under its sender and its time of arrival" {
  with_server(() => {
    at = send_at("12:00:00", "udp", "<11>1 2027-01-05T08:00:00 gate - - - - fire")
    expect ask("hosts") == ["host 127.0.0.1"]
    expect ask("search") == [
      "run 127.0.0.1 {at} {at} 1 error user 127.0.0.1 - - - - 1 2027-01-05T08:00:00 gate - - - - fire",
    ]
  })
}

// ## A clock that isn't set

// Sends at that time on 6 January 2027. The clock can only be set to within a millisecond, so this
// returns the exact time, as an answer has it.
fn send_at(clock: Str, device: Str, bytes: [u8]) -> Text {
  move_clock(moment("2027-01-06T{clock}Z") - Clock.now())
  arrival = Clock.now()
  send(device, bytes)
  time.format(arrival)
}

test "a message is dated on arrival while its router's clock isn't set" {
  with_server("--zone Europe/Berlin", () => {
    restart = "%SYS-5-RESTART: System restarted"
    var at = send_at("12:00:00", "udp", "<189>1: rtr1: *Mar  1 00:00:41.123: {restart}")
    expect ask("search since=15m")
      == ["run rtr1 {at} {at} 1 notice local7 127.0.0.1 %SYS-5-RESTART - - - System restarted"]
    expect ask("history rtr1 until=2027-01-01T00:00:00Z").is_empty()

    // TCP isn't read at once, so a message with no timestamp goes along to show when it arrived.
    down = "%LINK-3-UPDOWN: Gi0/1 down\n"
    witness = "<15>1 - witness - - - -\n"
    _ = send_at("12:00:04", "tcp", "<187>2: rtr1: *Mar  1 00:00:45.000: {down}{witness}")
    at = ask("history witness")[0].split(' ').list()[1]
    _ = send_at("12:01:04", "tcp", "<187>3: rtr1: *Mar  1 00:01:45.000: {down}")
    _ = send_at("12:02:30", "tcp", "<187>4: rtr1: Jan  6 13:02:04.000: {down}")
    expect ask("history rtr1 severity=error") == [
      "run {at} 2027-01-06T12:02:04.000Z 3 error local7 127.0.0.1 %LINK-3-UPDOWN - - - Gi0/1 down",
    ]

    at = send_at(
      "12:03:00",
      "udp",
      "<189>1: rtr2: 000001: *Mar  1 1993 01:00:41.123 CET: {restart}",
    )
    expect ask("history rtr2") == [
      "run {at} {at} 1 notice local7 127.0.0.1 %SYS-5-RESTART - - [clock zone=\"CET\"] System restarted",
    ]

    at = send_at("12:04:00", "udp", "<189>*Jan  1 00:00:09 sw1 stp[4]: port 3 forwarding")
    expect ask("history sw1")
      == ["run {at} {at} 1 notice local7 127.0.0.1 stp 4 - - port 3 forwarding"]

    _ = send_at(
      "12:05:00",
      "udp",
      "<189>5: rtr3: .Jan  5 09:00:00.000: %SYS-5-CONFIG_I: Configured",
    )
    _ = send_at("12:05:00", "udp", "<14>Jan  5 09:00:00 web1 cron[2]: *Mar  1 00:00:41 was seen")
    expect ask("search until=2027-01-06T00:00:00Z") == [
      "run rtr3 2027-01-05T08:00:00.000Z 2027-01-05T08:00:00.000Z 1 notice local7 127.0.0.1 %SYS-5-CONFIG_I - - - Configured",
      "run web1 2027-01-05T08:00:00.000Z 2027-01-05T08:00:00.000Z 1 info user 127.0.0.1 cron 2 - - *Mar  1 00:00:41 was seen",
    ]

    at = send_at("12:06:00", "udp", "<189>6: rtr4: *Mar  1 25:00:41: {restart}")
    expect ask("history rtr4").is_empty()
    expect ask("history 127.0.0.1")
      == ["run {at} {at} 1 notice local7 127.0.0.1 6 - - - rtr4: *Mar  1 25:00:41: {restart}"]
  })
}

test "a rebooted router is found by a search for recent messages, though it says UTC or GMT" {
  with_server("--zone Europe/Berlin", () => {
    restart = "%SYS-5-RESTART: System restarted"
    move_clock(moment("2027-01-07T12:00:00Z") - Clock.now())
    first = time.format(Clock.now())
    send("udp", "<189>1: rtr1: *Mar  1 00:00:41.123 UTC: {restart}")

    // TCP isn't read at once, so a message with no timestamp goes along to show when it arrived.
    move_clock(moment("2027-01-07T12:01:00Z") - Clock.now())
    send("tcp", "<189>2: rtr1: *Dec 31 1993 00:01:41 GMT: {restart}\n<15>1 - witness - - - -\n")
    last = ask("history witness")[0].split(' ').list()[1]
    expect ask("search since=15m severity=notice")
      == ["run rtr1 {first} {last} 2 notice local7 127.0.0.1 %SYS-5-RESTART - - - System restarted"]
  })
}
