// Where each message ends on a TCP connection.
import server/scenarios { wait, write_bytes }
import ../asking { ask }
import ./running { history, send, send_and_close, with_server }

with scenarios

test "TCP takes both framings, and its messages fold with those from UDP" {
  with_server(() => {
    send("tcp", "<11>1 - a - - - - jam\r\n21 <11>1 - a - ")
    send("tcp", "- - - jam")
    send("udp", "<11>1 - a - - - - jam")
    expect history("a") == ["3 jam"]
  })
}

test "a line that only resembles a length doesn't swallow the errors after it" {
  with_server(() => {
    send("tcp", "404 <html>not found</html>\n<11>1 - db - - - - disk failed\n")
    expect history("db severity=error") == ["1 disk failed"]
    expect history("127.0.0.1") == ["1 404 <html>not found</html>"]
  })
}

test "TCP messages with no length and no ending are joined, and a zero byte ends a line" {
  with_server(() => {
    send("tcp", "<15>1 2027-01-05T08:00:00Z gate - - - - hello")
    fire = "<11>1 2027-01-05T08:00:01Z gate - - - - fire"
    send("tcp", "{fire}\0<11>1 2027-01-05T08:00:02Z gate - - - - smoke\n")
    expect ask("history gate") == [
      "run 2027-01-05T08:00:00.000Z 2027-01-05T08:00:00.000Z 1 debug user 127.0.0.1 - - - - hello<11>1 2027-01-05T08:00:01Z gate - - - - fire",
      "run 2027-01-05T08:00:02.000Z 2027-01-05T08:00:02.000Z 1 error user 127.0.0.1 - - - - smoke",
    ]
  })
}

test "a device that's silent for a day keeps its connection" {
  with_server(() => {
    send("tcp", "<11>1 - a - - - - jam\n")
    wait(24h, jumps: 10)
    expect not write_bytes("tcp", "<11>1 - a - - - - jam\n", 1s).is_closed()
    expect history("a") == ["2 jam"]
  })
}

test "a message that stalls is kept as far as it came" {
  with_server(() => {
    send("tcp", "<11>1 - a - - - - ja")
    wait(2m)
    expect history("a") == [`1 ja\...`]
  })
}

test "a last line needs no ending if the device closes, but a counted message needs all its bytes" {
  with_server(() => {
    send_and_close("<11>1 - a - - - - jam")
    send_and_close("22 <11>1 - a - - - - jam")
    expect history("a") == ["1 jam", `1 jam\...`]
  })
}
