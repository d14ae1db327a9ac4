import ./samples { event }

test "a receiver waits while the inbox is full, and nothing is lost or reordered"
    with Inbox = new() {
  transport = each(Transport.all)
  text = "x".repeat(60_000)
  count = 2 * transport.max_waiting_bytes / text.size
  var seconds = List<Int>()
  _ = tasks.all(
    () => {
      _ = tasks.sleep(1s)
      expect not Inbox.has_room(transport) and not Inbox.is_closed()
      if transport is :tcp { expect Inbox.has_room(:udp) }
      while next_batch() is some(batch) {
        expect batch.size <= 5
        seconds.extend(batch.map(one => one.time.seconds()))
      }
    },
    () => {
      for second in 0..count {
        expect wait_for_room(transport)
        Inbox.put(event("a", :info, text, second))
      }

      Inbox.close()
    },
  )
  expect seconds == List.filled_by(count, second => second)
}
