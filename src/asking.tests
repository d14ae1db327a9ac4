// A reader, for the tests that run a server on a simulated network.
import server/scenarios { close, write_bytes_until }

// Returns the lines of a complete answer, apart from its "end".
pub fn ask(request: Str) -> List<Text> {
  reply =
    write_bytes_until("reader", "{request}\n", 10s, so_far => so_far.bytes().ends_with("end\n"))
  close("reader")
  var lines: List<Text> = reply.bytes().utf8_lossy().lines().map(line => "{line}")
  expect lines.pop() == "end"
  lines
}
