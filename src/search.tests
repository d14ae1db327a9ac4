// These tests search and count over a simulated network.
import runtime
import server/scenarios { move_clock, wait, write_bytes }
import ./asking { ask }
import ./budget
import ./message { Event, Message }
import ./samples { event, moment, plenty, received }
import ./saved_server { with_saved }
import ./state { Room }

with scenarios

fn today() -> Moment { moment("2027-01-06T12:00:00Z") }

fn sent_by(sender: Str, frame: [u8]) -> Event { received(frame, today(), sender: sender) }

const a = "run db1 2027-01-04T23:00:00.000Z 2027-01-04T23:00:00.000Z 1 debug daemon 127.0.0.1 pg 3 - - checkpoint"
const b = "run db1 2027-01-05T08:00:00.000Z 2027-01-05T08:00:00.000Z 1 debug daemon 127.0.0.1 pg 3 - - vacuum"
const c = `run web1 2027-01-05T09:00:05.000Z 2027-01-05T09:00:05.000Z 1 info daemon 127.0.1.1 - - - [auth user="Bob"] saved C:\\tmp`
const d = "run web2 2027-01-05T09:00:10.000Z 2027-01-05T09:00:10.000Z 1 warning auth 127.0.1.2 sshd 7 - - Failed password for root"
const e = "run web1 2027-01-05T09:00:10.000Z 2027-01-05T09:00:10.000Z 1 warning auth 127.0.1.1 sshd 9 - - Failed password for bob"
const f = "run rtr1 2027-01-05T09:00:00.000Z 2027-01-05T09:00:20.000Z 2 error local7 127.0.0.1 %LINK-3-UPDOWN - - - Gi0/1 down"

// Saves the runs `a` to `f`, and then `more`, in the smallest budget.
fn with_office(more: List<Event> = [], scenario: fn()) {
  office: List<Event> = [
    sent_by("127.0.0.1", "<187>7: rtr1: Jan  5 09:00:00.000: %LINK-3-UPDOWN: Gi0/1 down"),
    sent_by("127.0.0.1", "<187>8: rtr1: Jan  5 09:00:20.000: %LINK-3-UPDOWN: Gi0/1 down"),
    sent_by("127.0.1.2", "<36>Jan  5 09:00:10 web2 sshd[7]: Failed password for root"),
    sent_by("127.0.1.1", "<36>Jan  5 09:00:10 web1 sshd[9]: Failed password for bob"),
    sent_by("127.0.1.1", `<30>1 2027-01-05T09:00:05Z web1 - - - [auth user="Bob"] saved C:\tmp`),
    sent_by("127.0.0.1", "<31>Jan  4 23:00:00 db1 pg[3]: checkpoint"),
    sent_by("127.0.0.1", "<31>Jan  5 08:00:00 db1 pg[3]: vacuum"),
  ]

  with_saved([office, more], budget.room_in(32 << 20), () => {
    move_clock(today() - Clock.now())
    scenario()
  })
}

test "a search has every host's runs, by last time and then in the order that they began" {
  with_office(() => {
    expect ask("search") == [a, b, c, d, e, f]
    expect ask("search since=2027-01-05T09:00:06Z until=2027-01-05T09:00:09Z") == [f]
    expect ask("search severity=warning since=3d") == [d, e, f]
    expect ask("search since=1h").is_empty() and ask("history rtr1 since=1h").is_empty()
  })
}

// Returns each run's text, which has to be one word.
fn texts(filters: Str) -> List<Text> {
  ask("search {filters}").map(line => "{line.cut_last(' ').1 else line}")
}

test "neither a run's host nor its severity breaks a tie" {
  events = [event("b", :error, "1"), event("c", :debug, "2"), event("a", :info, "3")]
  with_saved([events], plenty, () => { expect texts("") == ["1", "2", "3"] })
}

test "a run has to meet each kind of filter, by any one of its values" {
  with_office(() => {
    expect ask("search host=WEB* host=rtr1 facility=auth facility=local7") == [d, e, f]
    expect ask("search app=%link*down") == [f]
    expect ask("search app=-") == [c]
    expect ask("search app=*") == [a, b, c, d, e, f]
    expect ask("search app=pg app=sshd host=*1") == [a, b, e]
    expect ask("search sender=127.0.1.9/24") == [c, d, e]
    expect ask("search host=web").is_empty() and ask("search sender=::/0").is_empty()
  })
}

test "an address is found however it's spelled, but only in a network of its own kind" {
  events = [sent_by("10.0.0.1", "four"), sent_by("2001:db8::1", "six")]
  with_saved([events], plenty, () => {
    for field in ["host", "sender"] {
      expect texts("{field}=::FFFF:10.0.0.1") == ["four"] and texts("{field}=10.0.0.1") == ["four"]
      expect texts("{field}=2001:DB8:0:0:0:0:0:0001") == ["six"]
    }

    expect texts("host=10.*") == ["four"] and texts("sender=9.9.9.9/0") == ["four"]
    expect texts("sender=::/0") == ["six"] and texts("sender=2001:db8::ff/120") == ["six"]
    expect texts("sender=::ffff:10.0.0.1/128 sender=::ffff:0:0/96 sender=10.0.0.2/31").is_empty()
  })
}

test "a run has to have every `has` text within a field, and no `lacks` text" {
  with_office(() => {
    expect ask(`search has="failed PASSWORD"`) == [d, e]
    expect ask("search has=bob") == [c, e]
    expect ask("search has=failed has=for lacks=root") == [e]
    expect ask("search lacks=SSHD lacks=pg") == [c, f]
    expect ask(`search has="user=""bob"""`) == [c] and ask(`search has=C:\\tmp`) == [c]
    expect ask("search has=-") == [f]
    expect ask(`search has="sshd 7"`).is_empty() and ask("search has=sshd7").is_empty()
  })
}

test "a text is looked for in five fields, as they're printed" {
  whole = sent_by("10.0.0.9", "<13>1 - gate App Pid Mid [Sd] É\u{1b}a*b?")
  cut = Event { ..whole, message: Message { ..whole.message, is_truncated: true } }
  with_saved([[cut]], plenty, () => {
    for text in ["aPP", "pID", "mID", "[sD]", "É", `\X1B`, "a*b?"] {
      expect ask("search has={text}").size == 1 and ask("search lacks={text}").is_empty()
    }

    for text in ["gate", "10.0", "user", "notice", "2027", "é", "\u{1b}", "a*p", `\.`, "..."] {
      expect ask("search has={text}").is_empty() and ask("search lacks={text}").size == 1
    }
  })
}

test "a search for a line of HTTP isn't taken for a browser's request" {
  with_saved([[event("a", :info, "GET / HTTP/1.1")]], plenty, () => {
    expect texts("has=HTTP/1.1") == ["HTTP/1.1"] and texts(`has="GET / HTTP/1.1"`) == ["HTTP/1.1"]
  })
}

test "`last` keeps the latest of the matching runs, and counts the others" {
  with_office(() => {
    expect ask("search last=2") == ["omitted 4 4", e, f]
    expect ask("search host=db1 last=2") == [a, b]
    expect ask("search severity=warning last=1") == ["omitted 2 2", f]
  })
}

test "an omitted run counts with all of its messages" {
  events = [event("a", :error, "x"), event("a", :error, "x"), event("a", :debug, "y")]
  with_saved([events], plenty, () => { expect ask("search last=1")[0] == "omitted 1 2" })
}

test "a search sums just the tallies that match, of every host and day" {
  events = [
    event("a", :error, "x", 30),
    event("a", :debug, "x", 10),
    event("a", :debug, "y", 86_400),
    event("b", :debug, "x", 20),
  ]

  with_saved([events], Room { ..plenty, runs: 0 }, () => {
    error = "discarded 1970-01-01T00:00:30.000Z 1970-01-01T00:00:30.000Z 1 error"
    expect ask("search")
      == ["discarded 1970-01-01T00:00:10.000Z 1970-01-02T00:00:00.000Z 3 debug", error]
    expect ask("search since=1970-01-01T00:00:11Z until=1970-01-01T01:00:00Z")
      == ["discarded 1970-01-01T00:00:20.000Z 1970-01-01T00:00:20.000Z 1 debug", error]
    expect ask("search severity=info") == [error]
    expect ask("search host=B app=nope sender=::1 facility=mail has=nope lacks=x")
      == ["discarded 1970-01-01T00:00:20.000Z 1970-01-01T00:00:20.000Z 1 debug"]
  })
}

test "a count has a line for each value, the largest first and then in byte order" {
  with_office(() => {
    expect ask("count host")
      == ["count db1 2 2 0", "count rtr1 1 2 0", "count web1 2 2 0", "count web2 1 1 0"]
    expect ask("count app severity=info")
      == ["count %LINK-3-UPDOWN 1 2 -", "count sshd 2 2 -", "count - 1 1 -"]
    expect ask("count sender host=web*") == ["count 127.0.1.1 2 2 -", "count 127.0.1.2 1 1 -"]
  })
}

test "apps are counted as they're printed, so case tells them apart" {
  events =
    ["cron: x", "é: x", "CRON: x", "%a: x", "no app", "-: x"].map(text => sent_by("::1", text))
  with_saved([events], plenty, () => {
    ties = ["%a", "CRON", "cron", "é"].map(app => "count {app} 1 1 -")
    expect ask("count app") == ["count - 2 2 -"] + ties
    expect ask("count app app=Cron") == ties[1..3]
  })
}

test "searches and counts show what a flood has discarded" {
  bulk = List.filled_by(100, i => {
    text = "{(i + 1).zero_pad(3)}{"x".repeat(59_997)}"
    sent_by("127.0.0.1", "<14>1 2027-01-05T10:00:00Z bulk - - - - {text}")
  })

  with_office(bulk, () => {
    discarded: List<Text> = [
      "discarded 2027-01-04T23:00:00.000Z 2027-01-05T08:00:00.000Z 2 debug",
      "discarded 2027-01-05T09:00:05.000Z 2027-01-05T10:00:00.000Z 4 info",
    ]

    expect ask("search has=failed") == discarded + [d, e]
    expect ask("search host=db1 app=nope since=2027-01-05T00:00:00Z")
      == ["discarded 2027-01-05T08:00:00.000Z 2027-01-05T08:00:00.000Z 1 debug"]
    expect ask("search severity=warning last=1") == ["omitted 2 2", f]
    expect ask("count host")
      == discarded + [
        "count bulk 97 97 3",
        "count db1 0 0 2",
        "count rtr1 1 2 0",
        "count web1 1 1 1",
        "count web2 1 1 0",
      ]
  })
}

test "a bad request gets one error line, and the connection stays open" {
  with_office(() => {
    for request in [
      "search has=",
      `search has="a b`,
      `search has="a"b`,
      "search last=0",
      "search last=1 last=2",
      "search sender=127.0.0.1/33",
      "search facility=nope",
      "search since=1h until=2h",
      "search web1",
      "count",
      "count text",
      "count host last=1",
      "history web1 has=bob",
    ] {
      reply = write_bytes("reader", "{request}\n", 1s)
      lines = reply.bytes().utf8_lossy()
      expect lines.starts_with("error ") and lines.lines().size == 1 and not reply.is_closed()
    }

    expect ask("search app=-") == [c]
  })
}

test "while memory is short, a large answer is cut off and a small one isn't" {
  (large, small) = each(("search", "search last=1"), ("count host", "count sender"))
  events = List.filled_by(9_000, i => event("h{i}", :info, "x"))
  with_saved([events], plenty, () => {
    expected = ask(small)
    _ = write_bytes("stalled", "{large}\n", 0s)
    wait(1s)
    runtime.simulate_memory_shortage(true)

    late = write_bytes("late", "{large}\n", 1s)
    expect late.is_closed() and late.bytes().is_empty()
    stalled = write_bytes("stalled", "", 1s)
    expect stalled.is_closed() and not stalled.bytes().ends_with("end\n")
    expect ask(small) == expected
  })
}
