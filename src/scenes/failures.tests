// What's kept when the power, the disk or the network fails.
import random
import server/scenarios { power_loss, set_disk_fault, start, wait, write_bytes }
import ../asking { ask }
import ../model { Host, Model, Sent }
import ./running { history, send, send_and_close, with_server }

with scenarios

test "a run survives a power failure, and goes on" {
  with_server(() => {
    send("udp", "<11>1 - a - - - - jam")
    expect history("a") == ["1 jam"]
    power_loss()
    start([])
    send("udp", "<11>1 - a - - - - jam")
    expect history("a") == ["2 jam"]
  })
}

test "messages wait for a full disk, and are then saved once" {
  with_server(() => {
    set_disk_fault(:full)
    for _ in 0..3 { send("udp", "<11>1 - a - - - - jam") }
    expect history("a").is_empty()

    set_disk_fault(:ok)
    wait(30s)
    expect history("a") == ["3 jam"]
  })
}

test "a batch whose sync fails is counted once" {
  with_server(() => {
    send("udp", "<11>1 - a - - - - jam")
    set_disk_fault(:error)
    send("udp", "<11>1 - a - - - - jam")
    set_disk_fault(:ok)
    wait(30s)
    expect history("a") == ["2 jam"]
  })
}

test "whatever fails, what a reader saw is kept, and nothing is counted twice" {
  with_server(() => {
    send("udp", "<11>1 - a - - - - jam")
    expect history("a") == ["1 jam"]

    // A late copy of a datagram is left out, since no receiver could tell it from a real repeat.
    seen = simulate(except: [:late_request], () => {
      send("udp", "<11>1 - a - - - - fire")
      write_bytes("watcher", "history a\n", 1s).bytes()
    })

    wait(30s)
    kept = history("a")
    expect kept == ["1 jam", "1 fire"] or (kept == ["1 jam"] and not seen.contains("fire"))

    send("tcp", "<11>1 - b - - - - recovered\n")
    expect history("b") == ["1 recovered"]
  })
}

// ## Against the plain model

test "whichever way each message comes, and across power failures, the runs are the model's" (
  seed: u64,
) {
  var rng = random.new(seed), plain = Model {}
  with_server(() => {
    for _ in 0..24 {
      var sent = model.draw(edit rng)
      if rng.below(2) == 0 and plain.runs.last() is some(previous) {
        sent = Sent { ..previous.sent, when: sent.when }
      }

      send_drawn(sent, edit rng)
      plain.record([sent], Int.max_value(), 0)
      if rng.below(8) == 0 {
        expect ask("status")[0] == "received {plain.runs.sum(run => run.times.size)}"
        power_loss()
        start([])
      }
    }

    for host in Host.all {
      runs =
        plain.runs.filter(run => run.sent.host == host).sorted_by(run => model.latest(run.times))
      expect ask("history {host.name}") == runs.map(run => run.line("127.0.0.1"))
    }
  })
}

fn send_drawn(sent: Sent, edit rng: random.Rng) {
  priority = 8 + Int(sent.event().message.severity)
  line = if rng.below(2) == 0 {
    "<{priority}>1 {sent.when.moment()} {sent.host.name} - - - - {sent.text()}"
  } else {
    "<{priority}>{sent.when.moment()} {sent.host.name} {sent.text()}"
  }

  if sent.body is :truncated { return send_and_close("{line.size + 1} {line}") }
  match rng.below(3) {
    0 => send("udp", line)
    1 => send_and_close("{line}\n")
    else => send_and_close("{line.size} {line}")
  }
}
