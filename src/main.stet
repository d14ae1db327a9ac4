// A central syslog receiver. README.md says how to run it.
import cli
import net
import runtime
import semaphore
import serving
import system
import tasks
import tzdata
import zone { Zone }
import server/listener
import server/saved_state
import ./budget { Budget }
import ./inbox { Inbox }
import ./readers
import ./state { database, Room }
import ./tcp
import ./udp
import ./writer

const program: Literal = "syslog-receiver"

// Nothing that a sender writes can end a line of an answer, or control a terminal.
claim before Inbox.offer(event, _, _) { event.message.is_printable() }

data Options is cli.Cli {
  listen: net.Address,  // where devices send syslog, by UDP or TCP
  read_port: net.Port,  // where readers connect, on this machine
  data: cli.File,       // the folder that holds the messages
  budget: Text = "1G",  // the most disk space that the folder may take
  zone: Text = "UTC",   // the time zone of old-style timestamps
}

// The options, once they've been checked.
data Config {
  listen: net.Address,
  read_port: net.Port,
  folder: Path,
  disk_budget: Budget,
  local_zone: Zone,
}

fn main() {
  system.private_file_modes()  // so that this machine's other users can't read what it saves
  config = read_config()
  with saved_state.Store = database.open_in(config.folder) {
    database.upkeep().run(() => serve(config))
  }
}

fn read_config() -> Config {
  options = cli.read<Options>(program)
  if net.is_socket(options.listen.host) { fail cli.invalid(program, "--listen must be HOST:PORT") }
  local_zone = tzdata.load(options.zone)
    else fail cli.invalid(program, "--zone must be a name such as Europe/Berlin")
  disk_budget = budget.parse(options.budget)
    else fail cli.invalid(program, "--budget must be a size of at least 32M")

  memory_needed = budget.memory_needed(disk_budget)
  if runtime.read(:memory_limit) is some(memory) and memory < memory_needed {
    fail cli.invalid(program, "this --budget needs {memory_needed.ceil_div(1 << 20)} MiB of memory")
  }

  folder = options.data.path()
  Config { listen: options.listen, read_port: options.read_port, folder, disk_budget, local_zone }
}

fn serve(config: Config) {
  _serving = serving.begin()
  socket = net.listen_udp(config.listen.host, config.listen.port)
  with Inbox = inbox.new(budget.datagram_room(config.disk_budget)),
      tcp.Turns = semaphore.Semaphore.new(1) {
    _ = tasks.all(
      () => writer.run(config.folder, config.disk_budget),
      () => {
        _ = tasks.all(
          () => serve_readers(config.read_port, budget.room_in(config.disk_budget)),
          () => serve_senders(socket, config),
        )
        Inbox.close()  // The writer saves what's left, and then ends.
      },
    )
  }
}

// A datagram can't be refused, so they're read until the last TCP connection has ended.
fn serve_senders(socket: net.Socket, config: Config) {
  tasks.cancel_when(
    () => udp.receive(socket, config.local_zone),
    () => serve_tcp(config.listen, config.local_zone),
  )
}

fn serve_tcp(address: net.Address, local_zone: Zone) {
  has_listened = listener.serve(
    address.host,
    address.port,
    tcp.options,
    port => Console.line("receiving syslog on {address.line_with_port(port)}"),
    connection => tcp.handle_connection(edit connection, local_zone),
    tcp.send_goodbye,
  )
  if not has_listened { tasks.quit(1) }
}

// Readers don't sign in, so only this machine may reach them.
fn serve_readers(port: net.Port, room: Room) {
  has_listened = listener.serve(
    "127.0.0.1",
    port,
    readers.options,
    number => Console.line("answering readers on 127.0.0.1:{number}"),
    connection => readers.handle_connection(edit connection, room),
    readers.send_goodbye,
  )
  if not has_listened { tasks.quit(1) }
}
