// A central syslog receiver. README.md says how to run it.
import cli
import net
import serving
import system
import tasks
import server/saved_state
import ./state { database }
import ./udp

data Options is cli.Cli {
  listen: net.Address,  // where devices send syslog
  data: cli.File,       // the folder that holds the messages
}

fn main() {
  system.private_file_modes()  // so that this machine's other users can't read what it saves
  options = cli.read<Options>("syslog-receiver")
  with saved_state.Store = database.open_in(options.data.path()) {
    database.upkeep().run(() => serve(options))
  }
}

fn serve(options: Options) {
  _serving = serving.begin()
  socket = net.listen_udp(options.listen.host, options.listen.port)
  tasks.cancel_when(() => udp.receive(socket), () => { _ = Signal.wait_for_term() })
}
