// Receives syslog over TCP. Nothing is ever sent back.
import addr
import net
import zone { Zone }
import server/listener { Connection }
import ./framing { Frame, Framer }
import ./inbox { Inbox }
import ./message { address_text }
import ./normalize { Arrival, max_message_size }

const bytes_per_read = 16 << 10

// A device may be silent for days, and loses its next message if the connection was closed
// meanwhile. So an idle one is closed only to make room for another.
pub const options: listener.Options = listener.Options {
  idle_timeout: forever,
  read_timeout: 60s,
  evict_when_full: :any_idle,
  drain_timeout: 15s,  // Senders that were held back may have a long backlog at a shutdown.
  files_per_connection: 0,
  memory_per_connection: 2 * max_message_size,
  queues_new_callers: false,  // Otherwise a long search would keep new senders waiting, or out.
}

pub fn handle_connection(edit connection: Connection, local_zone: Zone) {
  sender = connection.address() else return  // The connection has gone already.
  var framer = Framer(max_message_size)
  loop {
    bytes = read_more(edit connection, framer) catch reason {
      accept(framer.finish(was_closed: reason is :closed), sender, local_zone)
      fail reason
    }

    for frame in framer.feed(bytes) { accept(frame, sender, local_zone) }
  }
}

pub fn send_goodbye(_socket: net.Conn, _reason: listener.EndReason) {}

// While the inbox is full this reads nothing, which slows the sender down.
fn read_more(edit connection: Connection, framer: Framer) -> List<u8> {
  if not inbox.wait_for_room(:tcp) { fail listener.EndReason.aborted }
  if framer.is_between_frames() { connection.mark_idle() }
  connection.read_some(bytes_per_read)
}

fn accept(frame: Frame, sender: addr.Addr, local_zone: Zone) {
  arrival = Arrival {
    sender: address_text(sender),
    time: Clock.now(),
    is_truncated: frame.is_truncated,
  }

  if normalize.event_of(frame.bytes, arrival, local_zone) is some(event) { Inbox.put(event) }
}
