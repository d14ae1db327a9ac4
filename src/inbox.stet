// The messages that have arrived and aren't saved yet. It's bounded in bytes, since one message
// can be a thousand times the size of another.
import tasks
import ./message { Event }

// A TCP sender can be made to wait, but a datagram that isn't read in time is lost. So most of the
// inbox is kept for datagrams.
pub table Transport | max_waiting_bytes: Int {
  tcp               | 4 << 20
  udp               | 32 << 20
}

const max_batch_bytes = 256 << 10

pub shared port Inbox = Waiting { offer, take_batch, close, has_events, is_closed }

pub type Waiting { events: Deque<Event> = Deque(), bytes: Int = 0, closed: Bool = false }
  claim @bytes == @events.items().sum(event => event.message.stored_size())
  // However many senders there are, what waits stays within its room.
  claim @bytes <= Transport.udp.max_waiting_bytes

pub fn new() -> Waiting { Waiting {} }

const filled = tasks.Notify.new()
const emptied = tasks.Notify.new()

// Returns false if there's no room for the event.
pub fn Waiting.offer(edit self, event: Event, transport: Transport) -> Bool {
  claim @events.items() == (old @events).items() + if result { [event] } else { [] }

  size = event.message.stored_size()
  if @bytes + size > transport.max_waiting_bytes { return false }
  @bytes += size
  @events.push_back(event)
  filled.wake_all()
  true
}

pub fn Waiting.take_batch(edit self) -> List<Event> {
  // It takes the oldest events, and none is lost, repeated or moved.
  claim result + @events.items() == (old @events).items()
  claim result.is_empty() == (old @events).is_empty()

  var batch = List<Event>(), batch_bytes = 0
  while batch_bytes < max_batch_bytes {
    event = @events.pop_front() else break
    batch_bytes += event.message.stored_size()
    batch.push(event)
  }

  @bytes -= batch_bytes
  emptied.wake_all()
  batch
}

pub fn Waiting.close(edit self) {
  claim @events.items() == (old @events).items()

  @closed = true
  filled.wake_all()
  emptied.wake_all()
}

pub fn Waiting.has_events(self) -> Bool { not @events.is_empty() }
pub fn Waiting.is_closed(self) -> Bool { @closed }

// Waits for room, even if the task is canceled, so that a shutdown drops nothing that has been
// read. It only gives up if the inbox is closed under it, when the writer has failed.
pub fn put(event: Event, transport: Transport) {
  _ = tasks.uncanceled(forever, () => {
    emptied.wait_until(() => Inbox.offer(event, transport) or Inbox.is_closed())
  })
}

// Waits for the oldest events. Returns none once the inbox is empty, and either it's closed or the
// task is canceled.
pub fn next_batch() -> List<Event>? {
  claim Inbox.take_batch.calls.size <= 1
  claim every Inbox.take_batch() returned batch { result == batch }

  _ = filled.wait_until(() => Inbox.has_events() or Inbox.is_closed())
  if Inbox.has_events() { Inbox.take_batch() } else { none }
}
