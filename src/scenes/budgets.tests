// What's discarded when the budget is full, and what readers see of that.
import server/scenarios { send_sigterm, start, wait, write_bytes, write_bytes_until }
import ../asking { ask }
import ./running { arguments, history, send, with_server }

with scenarios

// Sends a hundred different messages, of which 97 fit in the smallest budget.
fn flood(priority: Int, host: Str) {
  for i in 100..200 {
    send("tcp", "<{priority}>1 2027-01-01T00:00:00.{i}Z {host} - - - - {"{i}".repeat(20_000)}\n")
  }
}

test "a flood of debug messages spares an error, and readers see what was discarded" {
  with_server("--budget 32M", () => {
    send("udp", "<11>1 - gate - - - - fire")
    send("udp", "<15>1 - quiet - - - - hello")
    flood(15, "chatty")
    expect history("gate") == ["1 fire"]

    discarded = "discarded 2027-01-01T00:00:00.100Z 2027-01-01T00:00:00.102Z 3 debug"
    expect ask("discarded chatty") == [discarded]
    expect ask("history chatty until=2027-01-01T00:00:00.102Z") == [discarded]
    expect ask("discarded chatty since=2027-01-01T00:00:00.103Z").is_empty()
    expect ask("discarded chatty severity=info").is_empty()
    expect ask("hosts") == ["host chatty", "host gate", "host quiet"]
    expect ask("status") == ["received 102", "runs 98", "bytes 5840874 of 5872026"]
  })
}

test "a search and a count cover every host, before and after a restart" {
  with_server("--budget 32M", () => {
    send("udp", "<11>1 2027-01-02T00:00:00Z gate - - - - fire")
    flood(15, "chatty")
    discarded = "discarded 2027-01-01T00:00:00.100Z 2027-01-01T00:00:00.102Z 3 debug"
    fire = "run gate 2027-01-02T00:00:00.000Z 2027-01-02T00:00:00.000Z 1 error user 127.0.0.1 - - - - fire"
    for _ in 0..2 {
      expect ask("search last=1") == [discarded, "omitted 97 97", fire]
      expect ask("count host") == [discarded, "count chatty 97 97 3", "count gate 1 1 0"]
      send_sigterm()
      start([])
    }
  })
}

test "a slow reader gets one snapshot, though its runs are discarded before it reads them" {
  request = each("history a", "search")
  with_server("--budget 32M", () => {
    flood(15, "a")
    before = ask(request)

    start_of_answer = write_bytes("slow", "{request}\n", 0s).bytes()
    expect not start_of_answer.ends_with("end\n")
    flood(11, "b")
    expect ask("history a")
      == ["discarded 2027-01-01T00:00:00.100Z 2027-01-01T00:00:00.199Z 100 debug"]

    rest = write_bytes_until("slow", "", 10s, so_far => so_far.bytes().ends_with("end\n")).bytes()
    expect start_of_answer + rest == "{before.join("\n")}\nend\n"
  })
}

// ## A restart with a smaller budget

fn restart_with_budget(budget: Str) {
  send_sigterm()
  start("{arguments} --budget {budget}".words().map(word => "{word}"))
  wait(1s)  // It shrinks to fit just after it starts.
}

test "a smaller budget takes effect at the next start, least severe first" {
  with_server("--budget 64M", () => {
    flood(11, "gate")
    send("tcp", "<15>1 2027-01-02T00:00:00Z gate - - - - hello\n")
    expect ask("discarded gate").is_empty()

    restart_with_budget("32M")
    expect ask("discarded gate") == [
      "discarded 2027-01-01T00:00:00.100Z 2027-01-01T00:00:00.102Z 3 error",
      "discarded 2027-01-02T00:00:00.000Z 2027-01-02T00:00:00.000Z 1 debug",
    ]
  })
}

test "a cut that takes many changes discards no more than it has to" {
  with_server("--budget 128M", () => {
    flood(14, "chatty")
    flood(15, "noisy")
    expect ask("status")[1] == "runs 200"

    restart_with_budget("32M")
    expect ask("history noisy")
      == ["discarded 2027-01-01T00:00:00.100Z 2027-01-01T00:00:00.199Z 100 debug"]
    expect ask("discarded chatty")
      == ["discarded 2027-01-01T00:00:00.100Z 2027-01-01T00:00:00.102Z 3 info"]
    expect ask("status")[1] == "runs 97"
  })
}

test "a smaller budget shrinks the record of discards too, and keeps its counts and times" {
  with_server("--budget 64M", () => {
    flood(11, "gate")
    flood(11, "door")

    // These are all discarded. At 32M, the record only has room for 2,389 of their tallies.
    hosts = List.filled_by(3_000, i => i.zero_pad(255))
    send("tcp", hosts.map(host => "<15>1 2027-01-02T00:00:00Z {host} - - - - x\n").join(""))
    wait(1s)
    expect ask("discarded nobody").is_empty()

    restart_with_budget("32M")
    times = "2027-01-02T00:00:00.000Z 2027-01-02T00:00:00.000Z"
    total = "unattributed {times} 611 debug"
    expect ask("history {hosts[610]}") == [total]
    expect ask("history {hosts[611]}") == [total, "discarded {times} 1 debug"]
  })
}
