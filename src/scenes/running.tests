// Runs the real main on a simulated network, disk and clock, for the tests in this folder.
import server/scenarios { close, connect_to, move_clock, udp_connect_to, wait, write_bytes }
import ../asking { ask }
import ../main
import ../samples { moment }

pub const arguments = "--listen 127.0.0.1:5514 --read-port 8090 --data data"

pub fn with_server(more_arguments: Str = "", scenario: fn()) {
  line = "{arguments} {more_arguments}"
  scenarios.run(main.main, settings: line.words().list(), () => {
    udp_connect_to("udp", 5514)
    connect_to("tcp", 5514)
    scenario()
  })
}

pub fn set_clock(now: Str) { move_clock(moment(now) - Clock.now()) }

// Sends syslog, which never gets a reply.
pub fn send(device: Str, bytes: [u8]) {
  expect write_bytes(device, bytes, 200ms).bytes().is_empty()
}

pub fn send_and_close(bytes: [u8]) {
  send("tcp", bytes)
  close("tcp")
  wait(200ms)
}

// Returns each run's count and text.
pub fn history(query: Str) -> List<Text> {
  ask("history {query}").map(line => {
    words = line.split(' ').list()
    "{words[3]} {words[11..].join(" ")}"
  })
}
