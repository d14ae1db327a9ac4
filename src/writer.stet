// The one task that saves messages. It takes them in batches, so that many share a sync.
import backoff
import server/rules
import ./inbox { Inbox }
import ./message { Event }
import ./state { database, Room }

// Runs until the inbox is closed and empty.
pub fn run(room: Room) {
  while inbox.next_batch() is some(batch) { save(batch, room) }
}

// Syslog has no way to tell a sender that a save failed, so this tries until the server stops.
fn save(batch: [Event], room: Room) {
  position = database.state().received
  var retries = backoff.Backoff.new(max_attempts: Int.max_value(), max_delay: 5s)
  loop {
    is_last_try = Inbox.is_closed()
    database.change(rules.no_caller(), (state, _) => state.record(position, batch, room)) catch e {
      Log.line("can't save messages: {e}")
      if is_last_try or not retries.wait() { fail e }
      continue
    }

    return
  }
}
