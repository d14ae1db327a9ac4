// What's saved when messages come faster than the disk takes them.
import tasks
import server/scenarios {
  becomes_true, checkpoint, connect_to, send_sigterm, set_disk_fault, start, wait, write_bytes,
}
import ../asking { ask }
import ./running { history, send, with_server }

with scenarios

// ## A crowd of TCP senders

const crowd_size = 100

// Together these devices send more than the inbox takes by TCP, though the network holds all that
// each one sends. Each stops partway through its second message.
fn send_from_crowd() {
  for i in 0..crowd_size {
    header = "<11>1 - own-{i} - - - -"
    connect_to("device-{i}", 5514)
    send("device-{i}", "{header} {"x".repeat(50_000)}\n{header} ja")
  }
}

test "a crowd that's held back by a full disk is saved in full, and costs no datagram" {
  with_server(() => {
    set_disk_fault(:full)
    send_from_crowd()
    send("udp", "<11>1 - gate - - - - fire")
    wait(2m)
    set_disk_fault(:ok)
    wait(2m)
    expect history("gate") == ["1 fire"]
    for i in 0..crowd_size {
      expect history("own-{i}") == ["1 {"x".repeat(50_000)}", `1 ja\...`]
    }
  })
}

test "a shutdown that cuts off a crowd's messages waits for a slow disk to make room for them" {
  with_server(() => {
    for i in 0..crowd_size {
      connect_to("device-{i}", 5514)
      send("device-{i}", "<11>1 - own-{i} - - - - {"x".repeat(50_000)}")
    }

    // They're cut off after 15 seconds, and only the first save is slow.
    set_disk_fault(:slow(10s))
    since = checkpoint()
    _ = tasks.all(
      () => send_sigterm(),
      () => {
        _ = tasks.sleep(20s)
        set_disk_fault(:ok)
      },
    )

    expect since.exit_codes() == [0]
    start([])
    expect ask("status")[0] == "received {crowd_size}"
  })
}

test "a shutdown that can't save ends, though senders are waiting for room" {
  with_server(() => {
    set_disk_fault(:full)
    send_from_crowd()
    since = checkpoint()
    send_sigterm()
    expect since.exit_codes() == [1] and since.was_logged("can't save messages")
  })
}

// ## A flood of datagrams

// The simulated network takes about 40 of these a second.
fn send_large_datagrams(count: Int) {
  datagram = "<15>1 - noisy - - - - {"x".repeat(60_000)}"
  for _ in 0..count { _ = write_bytes("udp", datagram, 0s) }
}

test "a larger budget has room for the datagrams of a longer stop" {
  with_server("--budget 4G", () => {
    set_disk_fault(:full)
    send_large_datagrams(1_000)
    set_disk_fault(:ok)
    wait(30s)
    expect ask("count host") == ["count noisy 1 1000 0"]
  })
}

test "however many datagrams are waiting, TCP is served during their flood and at a shutdown" {
  (budget, waiting) = each(("32M", 100), ("32M", 600), ("16G", 1_000))
  with_server("--budget {budget}", () => {
    set_disk_fault(:full)
    send_large_datagrams(waiting)
    set_disk_fault(:slow(250ms))  // That saves about half as many as the flood brings.
    _ = tasks.all(
      () => {
        send("tcp", "<11>1 - gate - - - - fire\n")
        expect becomes_true(15s, () => history("gate") == ["1 fire"])
        send("tcp", "<11>1 - gate - - - - fire\n")
        send_sigterm()
      },
      () => {
        send_large_datagrams(1_000)
        set_disk_fault(:ok)
      },
    )

    start([])
    expect history("gate") == ["2 fire"]
  })
}
