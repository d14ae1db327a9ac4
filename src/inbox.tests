import ./samples { event }

test "a receiver waits while the inbox is full, and nothing is lost or reordered"
    with Inbox = new() {
  transport = each(Transport.all)
  text = "x".repeat(60_000)
  count = 2 * transport.max_waiting_bytes / text.size
  var seconds = List<Int>()
  _ = tasks.all(
    () => {
      _ = tasks.sleep(1s)
      expect not Inbox.offer(event("a", :info, text), transport) and not Inbox.is_closed()
      while next_batch() is some(batch) {
        expect batch.size <= 5
        seconds.extend(batch.map(one => one.time.seconds()))
      }
    },
    () => {
      for second in 0..count { put(event("a", :info, text, second), transport) }
      Inbox.close()
    },
  )
  expect seconds == List.filled_by(count, second => second)
}

test "when TCP has filled its room, there's still room for a datagram" with Inbox = new() {
  largest = event("a", :info, "x".repeat(4 << 16))
  while Inbox.offer(largest, :tcp) {}
  expect Inbox.offer(largest, :udp)
}
