// Receives syslog over TCP. Nothing is ever sent back.
import addr
import net
import semaphore
import tasks
import zone { Zone }
import server/listener { Connection }
import ./framing { Frame, Framer }
import ./inbox
import ./message { address_text }
import ./normalize { Arrival, max_message_size }

// A parsed message can take a hundred times the memory of its bytes. So connections take turns to
// parse what they've read and put it in the inbox, and those that are waiting hold only bytes.
pub shared port Turns = semaphore.Semaphore

const bytes_per_turn = 2 << 10

// A device may be silent for days, and loses its next message if the connection was closed
// meanwhile. So an idle one is closed only to make room for another.
pub const options: listener.Options = listener.Options {
  idle_timeout: forever,
  read_timeout: 60s,
  evict_when_full: :any_idle,
  drain_timeout: 15s,  // Senders that were held back may have a long backlog at a shutdown.
  files_per_connection: 0,
  memory_per_connection: 2 * max_message_size,
  queues_new_callers: false,  // Otherwise a long search would keep new senders waiting, or out.
}

pub fn handle_connection(edit connection: Connection, local_zone: Zone) {
  sender = connection.address() else return  // The connection has gone already.
  var framer = Framer(max_message_size)
  loop {
    bytes = read_more(edit connection, framer) catch reason {
      if not framer.is_between_frames() {
        accept_in_turn(sender, local_zone, () => [framer.finish(was_closed: reason is :closed)])
      }

      fail reason
    }

    accept_in_turn(sender, local_zone, () => framer.feed(bytes))
  }
}

pub fn send_goodbye(_socket: net.Conn, _reason: listener.EndReason) {}

fn read_more(edit connection: Connection, framer: Framer) -> List<u8> {
  if framer.is_between_frames() { connection.mark_idle() }
  connection.read_some(bytes_per_turn)
}

// A connection reads nothing while it waits here, which slows its sender down. It keeps its place
// even if it's canceled, since it holds bytes that have been read.
fn accept_in_turn(sender: addr.Addr, local_zone: Zone, frames: fn() -> List<Frame>) {
  time = Clock.now()
  tasks.uncanceled(forever, () => semaphore.with_permit(Turns, () => {
    for frame in frames() { accept(frame, sender, time, local_zone) }
  })) catch _ {
    panic("nothing ends this wait early")
  }
}

fn accept(frame: Frame, sender: addr.Addr, time: Moment, local_zone: Zone) {
  arrival = Arrival { sender: address_text(sender), time, is_truncated: frame.is_truncated }
  event = normalize.event_of(frame.bytes, arrival, local_zone) else return
  inbox.put(event, :tcp)
}
