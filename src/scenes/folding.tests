// Which messages fold into one run.
import tasks
import zone
import server/scenarios { connect_to, send_sigterm, start }
import ../asking { ask }
import ../model
import ../samples { moment }
import ./running { history, send, set_clock, with_server }

with scenarios

test "both styles fold into one run, which spans New Year in the given zone" {
  with_server("--zone Europe/Berlin", () => {
    set_clock("2027-01-01T00:00:00Z")
    send("udp", "<27>Dec 31 23:59:58 Gate ospf[7]: link down")
    send("udp", "<27>1 2027-01-01T00:00:00Z gate ospf 7 - - link down")
    expect ask("history gate") == [
      "run 2026-12-31T22:59:58.000Z 2027-01-01T00:00:00.000Z 2 error daemon 127.0.0.1 ospf 7 - - link down",
    ]
  })
}

test "a sender's own note of repeats is an ordinary message" {
  with_server(() => {
    send("udp", "<11>1 2027-01-05T08:00:00Z gate - - - - fire")
    send("udp", "<11>2027-01-05T08:00:30Z gate last message repeated 5 times")
    send("udp", "<11>1 2027-01-05T08:01:00Z gate - - - - fire")
    expect ask("count host") == ["count gate 3 3 0"]
  })
}

test "devices that send at once are all counted, while a reader watches" {
  with_server(() => {
    simulate(only: [], () => tasks.each_index(4, i => {
      if i == 0 {
        expect history("a").size <= 1
      } else {
        connect_to("device-{i}", 5514)
        send("device-{i}", "<11>1 - a - - - - jam\n<11>1 - own-{i} - - - - up\n".repeat(2))
      }
    }))

    expect history("a") == ["6 jam"]
    for i in 1..4 { expect history("own-{i}") == ["2 up"] }
  })
}

// ## A router's counters

test "a router's repeats fold, whether its counters rise, skip or start again" {
  with_server("--zone Europe/Berlin", () => {
    set_clock("2027-01-06T12:00:00Z")
    send("udp", "<187>7: rtr1: Jan  6 09:00:00.000: %LINK-3-UPDOWN: Gi0/1 down")
    send("udp", "<187>9: rtr1: 000456: Jan  6 09:00:05.000: %LINK-3-UPDOWN: Gi0/1 down")
    send("udp", "<187>1: rtr1: .Jan  6 09:00:09.000: %LINK-3-UPDOWN: Gi0/1 down")
    origin = "error local7 127.0.0.1 %LINK-3-UPDOWN - - -"
    expect ask("history rtr1")
      == ["run 2027-01-06T08:00:00.000Z 2027-01-06T08:00:09.000Z 3 {origin} Gi0/1 down"]

    send_sigterm()
    start([])
    send("udp", "<187>2: rtr1: Jan  6 08:00:20.000 UTC: %LINK-3-UPDOWN: Gi0/1 down")
    send("udp", "<187>3: rtr1: Jan  6 09:00:30.000: %LINK-3-UPDOWN: Gi0/2 down")
    expect ask("history rtr1") == [
      "run 2027-01-06T08:00:00.000Z 2027-01-06T08:00:20.000Z 4 {origin} Gi0/1 down",
      "run 2027-01-06T08:00:30.000Z 2027-01-06T08:00:30.000Z 1 {origin} Gi0/2 down",
    ]
  })
}

table Layout     | pattern: Str {
  usual          | "%b %e %T.000:"
  unsynchronized | ".%b %e %T:"
  unset          | "*%b %e %T:"
  with_year      | "%Y %b %e %T:"
  rfc3339        | "%FT%TZ"
}

// A router's report of a link. Only `is_up` makes one differ from another.
data Flap { is_up: Bool, counter: u32?, second_counter: u32?, layout: Layout, seconds_ago: u16 }

test "whatever a router's counters are, only a change of message begins a run" (flaps: List<Flap>) {
  now = "2027-01-01T06:00:00Z"
  with_server(() => {
    set_clock(now)
    var filed = List<(Bool, Moment)>()
    for flap in flaps {
      first = flap.counter.map(number => "{number}") else ""
      second = flap.second_counter.map(number => "{Int(number).zero_pad(6)}: ") else ""
      stated = moment(now) - 1s * flap.seconds_ago
      stamp = zone.format(flap.layout.pattern, stated)

      // It's January, so a time in December stands even if the clock isn't set.
      is_dated_on_arrival = flap.layout is :unset and not stamp.contains("Dec")
      filed.push((flap.is_up, if is_dated_on_arrival { Clock.now() } else { stated }))
      send("udp", "<187>{first}: rtr1: {second}{stamp} %LINK: up={flap.is_up}")
    }

    expected = filed
      .chunks_by(((is_up, _)) => is_up)
      .map(run => (run[0].0, run.map(((_, at)) => at)))
      .sorted_by(((_, times)) => model.latest(times))
      .map(((is_up, times)) => {
        "run {model.summary(:error, times)} local7 127.0.0.1 %LINK - - - up={is_up}"
      })

    expect ask("history rtr1") == expected
  })
}

test "a leading number with no timestamp after it is kept, and keeps messages apart" {
  with_server(() => {
    send("udp", "<10>404: request failed")
    send("udp", "<10>500: request failed")
    lines = ask("history 127.0.0.1 severity=critical")
    expect lines.map(line => line.split(' ').list()[3..].join(" ")) == [
      "1 critical user 127.0.0.1 404 - - - request failed",
      "1 critical user 127.0.0.1 500 - - - request failed",
    ]
  })
}
