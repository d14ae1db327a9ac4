// The messages that have arrived and aren't saved yet. It's bounded in bytes, since one message
// can be a thousand times the size of another.
//
// Messages are saved from one *line*, in which TCP and UDP each have a share that the other can't
// take. A TCP sender can be made to wait, but a datagram that isn't read in time is lost. So
// datagrams also have an *overflow*, from which they join the line as it moves up.
import tasks
import server/listener
import ./message { Event }

pub type Transport = tcp | udp

const share_of_line = 4 << 20

// While datagrams are in the overflow, TCP gives way to them, but it's never shut out.
const least_tcp_share = share_of_line / 16

const max_batch_bytes = 256 << 10

pub shared port Inbox = Waiting { offer, take_batch, close, has_events, is_closed }

data Entry { event: Event, transport: Transport }

spec fn bytes_by(entries: [Entry], transport: Transport) -> Int {
  entries.sum(entry => if entry.transport == transport {
    entry.event.message.stored_size()
  } else {
    0
  })
}

pub type Waiting {
  datagram_room: Size,
  line: Deque<Entry> = Deque(),
  overflow: Deque<Box<Event>> = Deque(),  // boxed, since a Deque keeps the most that it has held
  tcp_bytes: Int = 0,
  udp_bytes: Int = 0,  // in the line
  overflow_bytes: Int = 0,
  closed: Bool = false,
}
  claim @tcp_bytes == bytes_by(@line.items(), :tcp)
  claim @udp_bytes == bytes_by(@line.items(), :udp)
  claim @overflow_bytes == @overflow.items().sum(event => event.message.stored_size())
  // However many senders there are, what waits stays within its room.
  claim @tcp_bytes <= share_of_line and @udp_bytes + @overflow_bytes <= @datagram_room
  // Messages keep the order that they came in, until datagrams have filled their share.
  claim @overflow.is_empty() or @udp_bytes >= share_of_line

pub fn new(datagram_room: Size) -> Waiting { Waiting { datagram_room } }

spec fn Waiting.in_line(self) -> [Event] { @line.items().map(entry => entry.event) }
spec fn Waiting.in_overflow(self) -> [Event] { @overflow.items().map(event => event.value) }
spec fn Waiting.events(self) -> [Event] { @in_line() + @in_overflow() }

const filled = tasks.Notify.new()
const emptied = tasks.Notify.new()

// Returns false if there's no room for the event. A shutdown only waits so long for TCP, which
// therefore stops giving way.
pub fn Waiting.offer(edit self, event: Event, transport: Transport, is_stopping: Bool) -> Bool {
  claim @events()
    == if not result {
      (old self).events()
    } else if transport is :tcp {
      (old self).in_line() + [event] + (old self).in_overflow()
    } else {
      (old self).events() + [event]
    }

  // Only other datagrams can take a datagram's room.
  claim if transport is :udp {
    result == (old @udp_bytes + old @overflow_bytes + event.message.stored_size() <= @datagram_room)
  }

  // No number of datagrams shuts TCP out.
  claim if transport is :tcp and old @tcp_bytes == 0 and event.message.stored_size() <= 1 << 20 {
    result
  }

  size = event.message.stored_size()
  if transport is :tcp {
    gives_way = not @overflow.is_empty() and not is_stopping and @tcp_bytes >= least_tcp_share
    if gives_way or @tcp_bytes + size > share_of_line { return false }
    @tcp_bytes += size
    @line.push_back(Entry { event, transport })
  } else if @udp_bytes + @overflow_bytes + size > @datagram_room {
    return false
  } else if @udp_bytes < share_of_line {
    @udp_bytes += size
    @line.push_back(Entry { event, transport })
  } else {
    @overflow_bytes += size
    @overflow.push_back(Box.of(event))
  }

  filled.wake_all()
  true
}

pub fn Waiting.take_batch(edit self) -> List<Event> {
  // It takes the foremost events, and none is lost, repeated or moved.
  claim result + @events() == (old self).events()
  claim result.is_empty() == (old self).events().is_empty()

  var batch = List<Event>(), batch_bytes = 0
  while batch_bytes < max_batch_bytes {
    Entry { event, transport } = @line.pop_front() else break
    size = event.message.stored_size()
    if transport is :tcp { @tcp_bytes -= size } else { @udp_bytes -= size }
    batch_bytes += size
    batch.push(event)
  }

  while @udp_bytes < share_of_line {
    boxed = @overflow.pop_front() else break
    size = boxed.message.stored_size()
    @overflow_bytes -= size
    @udp_bytes += size
    @line.push_back(Entry { event: take boxed.value, transport: :udp })
  }

  emptied.wake_all()
  batch
}

pub fn Waiting.close(edit self) {
  claim @events() == (old self).events()

  @closed = true
  filled.wake_all()
  emptied.wake_all()
}

pub fn Waiting.has_events(self) -> Bool {
  claim result == not @events().is_empty()

  not @line.is_empty()
}

pub fn Waiting.is_closed(self) -> Bool { @closed }

// Waits for room, even if the task is canceled, so that a shutdown drops nothing that has been
// read. It only gives up if the inbox is closed under it, when the writer has failed.
pub fn put(event: Event, transport: Transport) {
  _ = tasks.uncanceled(forever, () => emptied.wait_until(() => {
    Inbox.offer(event, transport, listener.is_stopping()) or Inbox.is_closed()
  }))
}

// Waits for the foremost events. Returns none once the inbox is empty, and either it's closed or
// the task is canceled.
pub fn next_batch() -> List<Event>? {
  claim Inbox.take_batch.calls.size <= 1
  claim every Inbox.take_batch() returned batch { result == batch }

  _ = filled.wait_until(() => Inbox.has_events() or Inbox.is_closed())
  if Inbox.has_events() { Inbox.take_batch() } else { none }
}
