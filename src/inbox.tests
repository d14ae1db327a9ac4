import ./samples { event }

const datagram_room = 32 << 20

test "a receiver waits while the inbox is full, and nothing is lost or reordered"
    with Inbox = new(datagram_room) {
  transport = each(Transport.all)
  text = "x".repeat(60_000)
  count = 2 * (if transport is :tcp { share_of_line } else { datagram_room }) / text.size
  var seconds = List<Int>()
  _ = tasks.all(
    () => {
      _ = tasks.sleep(1s)
      expect not Inbox.offer(event("a", :info, text), transport, false) and not Inbox.is_closed()
      while next_batch() is some(batch) {
        expect batch.size <= 5
        seconds.extend(batch.map(one => one.time.seconds()))
      }
    },
    () => {
      for second in 0..count { put(event("a", :info, text, second), transport) }
      Inbox.close()
    },
  )
  expect seconds == List.filled_by(count, second => second)
}

test "when TCP has filled its room, there's still room for a datagram"
    with Inbox = new(datagram_room) {
  largest = event("a", :info, "x".repeat(4 << 16))
  while Inbox.offer(largest, :tcp, false) {}
  expect Inbox.offer(largest, :udp, false)
}

// Saves a thousand batches while TCP has an endless backlog, and datagrams come at this percentage
// of the rate of saving. Returns the percentage that TCP got, and how many datagrams were dropped.
fn compete(udp_percent: Int, is_stopping: Bool = false) -> (Int, Int) {
  by_tcp = event("tcp", :debug, "x".repeat(2_430))
  by_udp = event("udp", :error, "x".repeat(2_430))
  var waiting = new(datagram_room), saved_by_tcp = 0, dropped = 0
  for _ in 0..1_000 {
    while waiting.offer(by_tcp, :tcp, is_stopping) {}
    for _ in 0..udp_percent {
      if not waiting.offer(by_udp, :udp, is_stopping) { dropped += 1 }
    }

    batch = waiting.take_batch()
    expect batch.size == 100
    saved_by_tcp += batch.count(one => one == by_tcp)
  }

  (saved_by_tcp / 1_000, dropped)
}

test "a backlog by TCP gets only what datagrams leave, until they take nearly all" {
  udp_percent = each(0, 30, 60, 90, 94)
  (tcp_percent, dropped) = compete(udp_percent)
  expect dropped == 0 and 0 <= tcp_percent + udp_percent - 99 <= 4
}

test "in a flood TCP still gets a little, and at a shutdown it gets half" {
  expect 5 <= compete(200).0 <= 8
  expect 49 <= compete(200, is_stopping: true).0 <= 51
}
