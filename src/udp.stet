// Receives syslog over UDP (RFC 5426), where each datagram is one message and gets no reply.
import error
import net
import zone { Zone }
import server/rules
import ./normalize { Arrival }
import ./state { database }

const max_datagram_size = 65_536

// Receives until the task is canceled.
pub fn receive(socket: net.Socket, local_zone: Zone) {
  loop {
    var datagram = List<u8>()
    match Udp.receive(socket, edit datagram, max_datagram_size) {
      :ok(_, peer) => {
        endpoint = peer.endpoint() else fail error.other("the UDP socket has no IP address")
        arrival = Arrival { sender: "{endpoint.address.unmapped()}", time: Clock.now() }
        event = normalize.event_of(datagram, arrival, local_zone) else continue
        database.change(rules.no_caller(), (state, _) => state.record(event))
      }
      :refused | :timed_out => {}
      :canceled => return
      :closed | :malformed => fail error.other("the UDP socket failed")
    }
  }
}
