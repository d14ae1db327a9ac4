// Keeps a reader's long work from taking the time or the memory that others need.
//
// This is where an answer is cut off. A reader can ask again, but a sender can't, so an answer
// gives up what it holds before memory runs out: its snapshot, and whatever it has gathered.
import net
import runtime
import tasks
import server/listener
import ./state { database }

const memory_check_interval = 50ms

// An answer may gather this much whatever else is going on, as part of its connection's allowance.
const free_bytes = 256 << 10

// Lets the other tasks run if this one has had its turn. Fails if the answer has been cut off.
pub fn give_way() {
  if not tasks.yield_now() { fail listener.EndReason.aborted }
}

// Call this before an answer gathers more. It waits for the answers that are being sent to be cut
// off before it gives up, or else stalled readers could keep every later one from its answer.
pub fn wait_for_memory(gathered_bytes: Int) {
  if not has_gathered_too_much(gathered_bytes) { return }
  if tasks.sleep(4 * memory_check_interval) is not :woke or has_gathered_too_much(gathered_bytes) {
    fail listener.EndReason.aborted
  }
}

// Cuts off `answer` if the memory that its snapshot holds is needed.
pub fn holding_snapshot(received_in_snapshot: Int, answer: fn() fails listener.EndReason) {
  cut_off_when(() => is_snapshot_too_costly(received_in_snapshot), answer)
}

// Cuts off `send` if the memory that its answer has gathered is needed.
pub fn holding_gathered(gathered_bytes: Int, send: fn() fails listener.EndReason) {
  cut_off_when(() => has_gathered_too_much(gathered_bytes), send)
}

fn cut_off_when(is_due: concurrent fn() -> Bool, work: fn() fails listener.EndReason) {
  tasks.cancel_when(work, () => {
    while tasks.sleep(memory_check_interval) is :woke {
      if is_due() { return }
    }
  })
}

// An outdated snapshot keeps rows that the store has since dropped. Rows are long-lived memory.
fn is_snapshot_too_costly(received_in_snapshot: Int) -> Bool {
  database.state().received != received_in_snapshot and is_over_half(:memory_long_lived)
}

// What's gathered belongs to a connection, so it only shows in the figure for all memory.
fn has_gathered_too_much(gathered_bytes: Int) -> Bool {
  gathered_bytes > free_bytes and (is_over_half(:memory_long_lived) or is_over_half(:memory))
}

// The store begins to refuse messages at three quarters of the limit, so this leaves time to act.
fn is_over_half(memory: net.Metric) -> Bool {
  runtime.read(:memory_limit) is some(limit)
    and runtime.read(memory) is some(used)
    and used > limit / 2
}
