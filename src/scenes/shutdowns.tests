// What a clean shutdown saves. floods.tests has the shutdowns during a flood.
import tasks
import server/scenarios { checkpoint, send_sigterm, set_disk_fault, start, write_bytes }
import ./running { history, send, with_server }

with scenarios

test "a shutdown saves what has arrived" {
  with_server(() => {
    set_disk_fault(:slow(2s))
    for _ in 0..3 { send("udp", "<11>1 - a - - - - jam") }
    since = checkpoint()
    send_sigterm()
    expect since.exit_codes() == [0]

    set_disk_fault(:ok)
    start([])
    expect history("a") == ["3 jam"]
  })
}

test "a datagram is saved whenever it comes, for as long as a shutdown waits for TCP" {
  delay = each(0s, 1ms, 1s, 14s)
  with_server(() => {
    send("tcp", "<11>1 - slow - - - - ja")
    _ = tasks.all(
      () => send_sigterm(),
      () => {
        _ = tasks.sleep(delay)
        _ = write_bytes("udp", "<11>1 - a - - - - fire", 200ms)
      },
    )

    start([])
    expect history("a") == ["1 fire"] and history("slow") == [`1 ja\...`]
  })
}

test "a shutdown that can't save says so" {
  with_server(() => {
    set_disk_fault(:full)
    send("udp", "<11>1 - a - - - - jam")
    since = checkpoint()
    send_sigterm()
    expect since.exit_codes() == [1] and since.was_logged("can't save messages")
  })
}
