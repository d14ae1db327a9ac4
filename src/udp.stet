// Receives syslog over UDP (RFC 5426), where each datagram is one message and gets no reply.
import error
import net
import zone { Zone }
import ./inbox
import ./message { address_text }
import ./normalize { Arrival, max_message_size }

// Receives until the task is canceled, and then what has already arrived.
pub fn receive(socket: net.Socket, local_zone: Zone) {
  var datagram = List<u8>()
  datagram.reserve(2 * max_message_size)  // Spare capacity makes a receive faster.
  loop {
    datagram.clear()
    match Udp.receive(socket, edit datagram, max_message_size) {
      :ok(_, peer) => {
        accept(datagram, peer, local_zone)

        // `Udp.receive` soon lets the other tasks run, and on a busy core it alone falls behind.
        receive_queued(socket, edit datagram, local_zone)
      }
      :refused | :timed_out => {}
      :canceled => return receive_queued(socket, edit datagram, local_zone)
      :closed | :malformed => fail error.other("the UDP socket failed")
    }
  }
}

// The socket asks for a buffer of 1 MiB, which Linux doubles, and where even an empty datagram
// takes some room.
const max_queued_bytes = 4 << 20
const queued_overhead = 256

// Receives what has already arrived, without waiting for more. A flood can't keep it going.
fn receive_queued(socket: net.Socket, edit datagram: List<u8>, local_zone: Zone) {
  var bytes_read = 0
  while bytes_read < max_queued_bytes {
    datagram.clear()
    match Udp.receive_now(socket, edit datagram, max_message_size) {
      :ok(_, peer) => accept(datagram, peer, local_zone)
      else => return
    }

    bytes_read += queued_overhead + datagram.size
  }
}

fn accept(datagram: [u8], peer: net.Peer, local_zone: Zone) {
  endpoint = peer.endpoint() else panic("main refuses a Unix socket")
  arrival = Arrival { sender: address_text(endpoint.address), time: Clock.now() }
  if normalize.event_of(datagram, arrival, local_zone) is some(event) { inbox.put(event, :udp) }
}
