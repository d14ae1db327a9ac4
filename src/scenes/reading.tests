// What readers may ask, and what becomes of their connections.
import server/scenarios { close, wait, write_bytes }
import ../asking { ask }
import ./running { history, send, with_server }

with scenarios

test "a history is one host's, in time order, by time and severity" {
  with_server(() => {
    send("udp", "<11>1 2027-01-03T00:00:00Z a - - - - third")
    send("udp", "<10>1 2027-01-01T00:00:00Z a - - - - first")
    send("udp", "<15>1 2027-01-01T00:00:00Z a - - - - second")
    send("udp", "<11>1 2027-01-02T00:00:00Z ab - - - - other")
    expect history("a") == ["1 first", "1 second", "1 third"]
    expect history("a severity=error") == ["1 first", "1 third"]
    expect history("a since=2027-01-03T00:00:00Z") == ["1 third"]
    expect history("a until=2027-01-01T00:00:00Z") == ["1 first", "1 second"]
    expect history("nobody").is_empty()
  })
}

test "a time may be an age, however great" {
  with_server(() => {
    send("udp", "<11>1 0000-01-01T00:00:00Z a - - - - ancient")
    send("udp", "<11>1 - a - - - - earlier")
    wait(20m)
    send("udp", "<11>1 - a - - - - recent")
    expect history("a since=15m") == ["1 recent"]
    expect history("a since=1h until=15m") == ["1 earlier"]

    age = each("1000000d", "{"9".repeat(30)}d")
    expect history("a since={age}") == ["1 ancient", "1 earlier", "1 recent"]
    expect history("a until={age}").is_empty()
  })
}

test "the last of a repeated time or severity counts, and only a search takes quotes" {
  with_server(() => {
    send("udp", "<11>1 2027-01-05T08:00:00Z gate - - - - fire")
    send("udp", "<15>1 2027-01-05T09:00:00Z gate - - - - hello")
    fire = "2027-01-05T08:00:00.000Z 2027-01-05T08:00:00.000Z 1 error user 127.0.0.1 - - - - fire"
    hello = "2027-01-05T09:00:00.000Z 2027-01-05T09:00:00.000Z 1 debug user 127.0.0.1 - - - - hello"
    expect ask("history gate severity=debug severity=error") == ["run {fire}"]
    expect ask(`search severity="error"`) == ["run gate {fire}"]
    expect ask("search since=2027-01-06T00:00:00Z since=2027-01-05T08:30:00Z")
      == ["run gate {hello}"]
    expect write_bytes("reader", "history gate severity=\"error\"\n", 1s).bytes()
      == "error the severities are emergency, alert, critical, error, warning, notice, info and debug\n"
  })
}

test "a message can't forge a line of an answer" {
  with_server(() => {
    send("udp", "<11>1 - a - - - - x\nend\nrun")
    expect history("a") == [`1 x\x0aend\x0arun`]
  })
}

// ## Refusals

test "a bad filter is explained, and an unknown command also closes the connection" {
  with_server(() => {
    reply = write_bytes("reader", "history a since=now\nhello\nhistory a\n", 1s)
    expect reply.bytes() == "error a time looks like 2027-01-06T12:00:00Z\nerror unknown command\n"
    expect reply.is_closed()
  })
}

test "a word after `status` closes the connection, but a count's `last` leaves it open" {
  with_server(() => {
    closed = write_bytes("first", "status now\nhosts\n", 1s)
    expect closed.bytes() == "error unknown command\n" and closed.is_closed()

    open = write_bytes("second", "count host last=1\nhosts\n", 1s)
    expect open.bytes() == "error last=N is for a search, once, with N from 1 to 1000000\nend\n"
    expect not open.is_closed()
  })
}

test "a request that's too long is explained, and the next one is answered" {
  with_server(() => {
    expect write_bytes("reader", "history {"a".repeat(5_000)}\nhosts\n", 1s).bytes()
      == "error the request is too long\nend\n"
  })
}

test "a 65th reader gets no answer, until one of the 64 has left" {
  with_server(() => {
    for i in 0..64 {
      expect write_bytes("reader-{i}", "hosts\n", 1s).bytes() == "end\n"
    }

    refused = write_bytes("extra", "hosts\n", 10s)
    expect refused.is_closed() and refused.bytes().is_empty()
    for i in 0..64 {
      expect write_bytes("reader-{i}", "hosts\n", 1s).bytes() == "end\n"
    }

    close("reader-0")
    wait(200ms)
    expect ask("hosts").is_empty()
  })
}
